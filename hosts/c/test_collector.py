"""Sends real datagrams to the built collector, whose path is in COLLECTOR."""

import os
import shutil
import socket
import subprocess
import sys
import unittest
from datetime import datetime, timedelta, timezone

COLLECTOR = os.environ["COLLECTOR"]

NAMELESS = b"<166>2027-01-05T23:59:01Z: %ASA-6-302013: Built"
NAMED = '<166>1 2027-01-05T23:59:01Z {} %ASA-6-302013 - - [inferred@32473 parts="sender"] Built'


def collect(packets, limit=480, offset=0):
    """Returns the lines and the notices. A packet is bytes, or a function that sends to a port."""
    arguments = [COLLECTOR, "0", str(limit), str(offset), str(len(packets))]
    with subprocess.Popen(arguments, stdout=subprocess.PIPE, stderr=subprocess.PIPE) as collector:
        try:
            port = int(collector.stderr.readline().split()[-1])
            with socket.socket(socket.AF_INET, socket.SOCK_DGRAM) as sender:
                for packet in packets:
                    packet(port) if callable(packet) else sender.sendto(packet, ("127.0.0.1", port))
            out, notices = collector.communicate(timeout=30)
        finally:
            collector.kill()

    assert collector.returncode == 0
    # This decoding is strict, and splitlines knows all of Unicode's line breaks.
    return out.decode().splitlines(), notices.decode().splitlines()


class CollectorTest(unittest.TestCase):
    def test_year_and_offset_are_inferred(self):
        sent = datetime.now(timezone(timedelta(minutes=330))) - timedelta(days=150)
        lines, _ = collect([f"<34>{sent:%b %d %H:%M:%S} gate su: hi".encode()], offset=330)
        stamp = sent.isoformat(timespec="seconds")
        self.assertEqual(lines, [f'<34>1 {stamp} gate su - - [inferred@32473 parts="year,offset"] hi'])

    def test_sender_is_named_by_its_address(self):
        lines, _ = collect([NAMELESS], offset=60)
        self.assertEqual(lines, [NAMED.format("127.0.0.1")])

    @unittest.skipUnless(sys.platform == "linux", "other systems may have only one loopback address")
    def test_each_datagram_gets_its_own_address(self):
        def send_from(address):
            def send(port):
                with socket.socket(socket.AF_INET, socket.SOCK_DGRAM) as sender:
                    sender.bind((address, 0))
                    sender.sendto(NAMELESS, ("127.0.0.1", port))

            return send

        addresses = ["127.100.200.254", "127.0.0.2"]
        lines, _ = collect([send_from(address) for address in addresses])
        self.assertCountEqual(lines, [NAMED.format(address) for address in addresses])

    def test_no_line_break_makes_a_second_line(self):
        text = "a\nb\rc\vd\fe\x1cf\x85g\u2028h\u2029i".encode()
        packets = [text, b"<1>Oct 11 22:14:15 " + text, b'<1>1 - - - - - [a b="' + text + b'"]', b"\r\n"]
        lines, notices = collect(packets)
        self.assertEqual((len(lines), notices), (3, []))

    def test_largest_datagram_is_shortened(self):
        lines, notices = collect([b"<1>1 - - - - - - " + "é\n".encode() * 21830])
        self.assertEqual(lines, ["<1>1 - - - - - - " + "é#012" * 77])
        self.assertEqual(notices, ["shortened a message's text"])

    def test_collector_goes_on_after_a_message_that_cannot_fit(self):
        lines, notices = collect([b"<1>1 - long-name - - - -", b'<1>1 - - - - - [id a="b"]'], limit=20)
        self.assertEqual(lines, ["<1>1 - - - - - [id]"])
        self.assertEqual(
            notices,
            ["dropped a message: its header needs 24 bytes", "dropped a message's text and some fields"],
        )

    @unittest.skipUnless(shutil.which("logger"), "util-linux's logger isn't installed")
    def test_both_styles_from_logger(self):
        def logger(*options):
            command = ["logger", "-d", "-n", "127.0.0.1", "-t", "app", "--id=7", *options]
            return lambda port: subprocess.run([*command, "-P", str(port), "a\nb"], check=True)

        fields = ["--sd-id", "x@1", "--sd-param", r'k="\]"']
        (old, new), _ = collect([logger("--rfc3164"), logger("--rfc5424=notq", *fields)])
        self.assertRegex(old, r'^<13>1 \S+ \S+ app 7 - \[inferred@32473 parts="year,offset"\] a#012b$')
        self.assertRegex(new, r'^<13>1 \S+ \S+ app 7 - \[x@1 k="\\\]"\] a#012b$')

    def test_bad_arguments_are_refused(self):
        for arguments in [[], ["0", "0", "0"], ["0", "480", "1440"], ["x", "480", "0"]]:
            done = subprocess.run([COLLECTOR, *arguments], capture_output=True, timeout=30)
            self.assertEqual(done.returncode, 2)
