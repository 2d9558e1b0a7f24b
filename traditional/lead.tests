test lead_of {
  "7: "              => "|counter=7"
  "0000000007: "     => "|counter=0000000007"
  "7: 9999999999: "  => "|counter=7|sequence=9999999999"
  "  7:   h:  8:  "  => "h|counter=7|sequence=8"
  "7: : 8: "         => "|counter=7|sequence=8"
  ": 8: "            => "|sequence=8"
  "7: h: 8: ."       => "h|arrived=2027-01-06T00:00:00Z|counter=7|sequence=8"
  "192.0.2.1: "      => "192.0.2.1"
  "fe80::1%eth0: "   => "fe80::1%eth0"
  "2001:db8::: "     => "2001:db8::"
  ".h: "             => ".h"
  "7:h: "            => "7:h"
  "2001:db8:: "      => none
  ":: "              => none
  "-: "              => none
  "%h: "             => none
  "a/b: "            => "a/b"
  "a,b: "            => none
  "%a/b: "           => none
  "h "               => none
  "7:"               => none
  "h:"               => none
  ":"                => none
  "7:\t"             => none
  "h: 12345678901: " => none
  "7: 8: 9: "        => none
  "7: 8: h: "        => none
  "h: g: "           => none
  ": h: "            => none
  "*7: "             => none
}

test "a host before the time may be as long as RFC 5424 allows, and no longer" {
  host = "h".repeat(255)
  expect lead_of("{host}: ") == host
  expect lead_of("{host}h: ") is none
}

test "a word that begins a time isn't a host, even if another time follows" {
  (counter, flag) = (each("", "7: "), each("", ".", "*"))
  found = parse_timed(13, "{counter}{flag}2003-10-11T22:14:15Z: Jan 5 23:59:01 hi", today)
  expect found?.time?.date.year == 2003 and found?.host == "Jan"
  expect found?.inferred.clock == (flag != "")
}
