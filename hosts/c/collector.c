// Receives syslog datagrams on the loopback address, and prints each as one line of RFC 5424.
// A message that needs a host gets the address that it came from.
#include <arpa/inet.h>
#include <errno.h>
#include <inttypes.h>
#include <stdio.h>
#include <stdlib.h>
#include <string.h>
#include <sys/socket.h>
#include <time.h>
#include "mixlog.h"

enum { MAX_DATAGRAM = 65535 };

static const char USAGE[] =
    "usage: collector PORT LIMIT OFFSET [COUNT]\n"
    "  PORT    the UDP port to listen on, or 0 for any free one\n"
    "  LIMIT   the most bytes in a line, not counting its newline\n"
    "  OFFSET  how many minutes the senders' clocks are ahead of UTC\n"
    "  COUNT   stop after this many datagrams\n";

static _Noreturn void usage(void) {
  fputs(USAGE, stderr);
  exit(2);
}

static _Noreturn void die(const char *what) {
  perror(what);
  exit(1);
}

static int64_t number(const char *text, int64_t low, int64_t high) {
  char *end;
  errno = 0;
  int64_t value = strtoll(text, &end, 10);
  if (errno || end == text || *end || value < low || value > high) usage();
  return value;
}

static int listen_on(uint16_t port) {
  struct sockaddr_in address = {
      .sin_family = AF_INET, .sin_port = htons(port), .sin_addr.s_addr = htonl(INADDR_LOOPBACK)};
  socklen_t size = sizeof address;
  int fd = socket(AF_INET, SOCK_DGRAM, 0);
  if (fd < 0) die("socket");
  if (bind(fd, (struct sockaddr *)&address, size)) die("bind");
  if (getsockname(fd, (struct sockaddr *)&address, &size)) die("getsockname");
  fprintf(stderr, "listening on port %d\n", ntohs(address.sin_port));
  return fd;
}

static int64_t now_micros(void) {
  struct timespec now;
  if (clock_gettime(CLOCK_REALTIME, &now)) die("clock_gettime");
  return (int64_t)now.tv_sec * 1000000 + now.tv_nsec / 1000;
}

static void report(mixlog_Problem problem) {
  switch (problem.kind) {
    case mixlog_Problem_empty:
      break;  // Some senders keep a route open with these.
    case mixlog_Problem_bad_arrival_time:
      fputs("dropped a message: this machine's clock is out of range\n", stderr);
      break;
    case mixlog_Problem_bad_offset:
      fputs("dropped a message: the offset is out of range\n", stderr);
      break;
    case mixlog_Problem_no_room:
      fprintf(stderr, "dropped a message: its header needs %" PRId64 " bytes\n", problem.no_room);
      break;
  }
}

static void relay(mixlog_Bytes packet, struct in_addr from, int64_t offset, mixlog_MutableBytes line) {
  char name[INET_ADDRSTRLEN];
  if (!inet_ntop(AF_INET, &from, name, sizeof name)) die("inet_ntop");
  mixlog_Bytes sender = {(const uint8_t *)name, strlen(name)};

  mixlog_WrittenOrProblem result = mixlog_rewrite_from(packet, now_micros(), offset, sender, line);
  if (result.kind == mixlog_WrittenOrProblem_failed) {
    report(result.failed);
    return;
  }

  size_t size = (size_t)result.ok.size;
  if (fwrite(line.data, 1, size, stdout) != size || putchar('\n') == EOF || fflush(stdout)) die("write");
  if (result.ok.loss == mixlog_Loss_text) fputs("shortened a message's text\n", stderr);
  if (result.ok.loss == mixlog_Loss_fields) fputs("dropped a message's text and some fields\n", stderr);
}

int main(int argc, char **argv) {
  if (argc != 4 && argc != 5) usage();
  uint16_t port = (uint16_t)number(argv[1], 0, UINT16_MAX);
  size_t limit = (size_t)number(argv[2], 1, PTRDIFF_MAX);
  int64_t offset = number(argv[3], -1439, 1439);
  int64_t count = argc == 5 ? number(argv[4], 0, INT64_MAX) : INT64_MAX;

  mixlog_MutableBytes line = {malloc(limit), limit};
  if (!line.data) die("malloc");

  int fd = listen_on(port);
  for (; count > 0; count--) {
    static uint8_t packet[MAX_DATAGRAM];
    struct sockaddr_in from;
    socklen_t from_size = sizeof from;
    ssize_t size = recvfrom(fd, packet, sizeof packet, 0, (struct sockaddr *)&from, &from_size);
    if (size < 0) die("recvfrom");
    relay((mixlog_Bytes){packet, (size_t)size}, from.sin_addr, offset, line);
  }

  free(line.data);
}
