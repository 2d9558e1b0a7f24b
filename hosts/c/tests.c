// Calls the library as a C program does.
#include <pthread.h>
#include <stdio.h>
#include <stdlib.h>
#include <string.h>
#include "mixlog.h"

#define EXPECT(condition) \
  ((condition) ? (void)0 : (printf("tests.c:%d: failed: %s\n", __LINE__, #condition), exit(1)))
#define EQUALS(view, text) ((view).size == strlen(text) && !memcmp((view).data, text, (view).size))

// This is two seconds into 2027, in UTC.
static const int64_t NEW_YEAR = 1798761602000000;

static const char OLD[] = "<34>Dec 31 23:59:58 gate su[77]: café\nclosed";
static const char OLD_REWRITTEN[] =
    "<34>1 2026-12-31T23:59:58Z gate su 77 - [inferred@32473 parts=\"year,offset\"] café#012closed";

static mixlog_Bytes bytes(const char *text) {
  return (mixlog_Bytes){(const uint8_t *)text, strlen(text)};
}

static void test_traditional_parts(void) {
  mixlog_MessageOrProblem result = mixlog_parse(bytes(OLD), NEW_YEAR, 0);
  EXPECT(result.kind == mixlog_MessageOrProblem_ok);
  mixlog_Message *message = &result.ok;
  EXPECT(message->style == mixlog_Style_traditional);
  EXPECT(message->facility == 4 && message->severity == 2);
  EXPECT(EQUALS(message->host, "gate") && EQUALS(message->program, "su"));
  EXPECT(EQUALS(message->text, "café\nclosed"));
  EXPECT(message->inferred.year && !message->inferred.host);
  EXPECT(message->time.is_some);
  EXPECT(mixlog_Stamp_unix_micros(&message->time.value) == NEW_YEAR - 4000000);
  mixlog_drop_Message(message);
}

static void test_structured_fields(void) {
  mixlog_MessageOrProblem result =
      mixlog_parse(bytes("<14>1 - h app - - [login@1 user=\"a\\\"b\" ok=\"no\"]"), NEW_YEAR, 0);
  EXPECT(result.kind == mixlog_MessageOrProblem_ok);
  EXPECT(result.ok.style == mixlog_Style_rfc5424 && result.ok.elements.size == 1);
  mixlog_Element *login = &result.ok.elements.data[0];
  EXPECT(EQUALS(login->id, "login@1") && login->fields.size == 2);
  EXPECT(EQUALS(login->fields.data[0].name, "user") && EQUALS(login->fields.data[0].value, "a\"b"));
  mixlog_drop_Message(&result.ok);
}

static void test_device_fields(void) {
  mixlog_MessageOrProblem result = mixlog_parse(
      bytes("<189>124: core1: 000456: *Jan  5 23:59:01 UTC: %SYS-5-CONFIG_I: Configured"), NEW_YEAR, 60);
  EXPECT(result.kind == mixlog_MessageOrProblem_ok);
  EXPECT(EQUALS(result.ok.host, "core1") && EQUALS(result.ok.program, "%SYS-5-CONFIG_I"));
  EXPECT(result.ok.inferred.clock && result.ok.elements.size == 1);
  mixlog_Element *device = &result.ok.elements.data[0];
  EXPECT(EQUALS(device->id, "device@32473") && device->fields.size == 3);
  mixlog_Field *fields = device->fields.data;
  EXPECT(EQUALS(fields[0].name, "arrived") && EQUALS(fields[0].value, "2027-01-01T00:00:02Z"));
  EXPECT(EQUALS(fields[1].name, "counter") && EQUALS(fields[1].value, "124"));
  EXPECT(EQUALS(fields[2].name, "sequence") && EQUALS(fields[2].value, "000456"));
  mixlog_drop_Message(&result.ok);
}

// Expects this host from both calls, with the sender mark unless it's empty.
static void expect_host(mixlog_Bytes name, const char *host) {
  mixlog_Bytes packet = bytes("<166>2027-01-05T23:59:01Z: %ASA-6-302013: Built");
  mixlog_MessageOrProblem parsed = mixlog_parse_from(packet, NEW_YEAR, 60, name);
  EXPECT(parsed.kind == mixlog_MessageOrProblem_ok);
  EXPECT(EQUALS(parsed.ok.host, host) && parsed.ok.inferred.sender == (*host != 0));
  mixlog_drop_Message(&parsed.ok);

  char expected[480];
  snprintf(expected, sizeof expected, "<166>1 2027-01-05T23:59:01Z %s %%ASA-6-302013 - - %s Built",
           *host ? host : "-", *host ? "[inferred@32473 parts=\"sender\"]" : "-");
  uint8_t buffer[480];
  mixlog_WrittenOrProblem written =
      mixlog_rewrite_from(packet, NEW_YEAR, 60, name, (mixlog_MutableBytes){buffer, sizeof buffer});
  EXPECT(written.kind == mixlog_WrittenOrProblem_ok);
  mixlog_Bytes line = {buffer, (size_t)written.ok.size};
  EXPECT(EQUALS(line, expected));
}

static void test_sender_names(void) {
  expect_host(bytes("192.0.2.7"), "192.0.2.7");
  expect_host((mixlog_Bytes){NULL, 0}, "");
  expect_host(bytes("b\xfcro"), "");  // A name that isn't UTF-8 mustn't stop the program.

  enum { SIZE = 16 << 20 };
  uint8_t *huge = malloc(SIZE);
  EXPECT(huge);
  memset(huge, 'h', SIZE);
  expect_host((mixlog_Bytes){huge, SIZE}, "");
  free(huge);
}

// Each limit gives a start of the same line, and leaves the rest of the buffer alone.
static void *test_every_limit(void *unused) {
  size_t whole = strlen(OLD_REWRITTEN), needed = (size_t)(strchr(OLD_REWRITTEN, ']') + 1 - OLD_REWRITTEN);
  for (size_t limit = 0; limit < 120; limit++) {
    uint8_t buffer[128];
    memset(buffer, 0xff, sizeof buffer);
    mixlog_WrittenOrProblem result =
        mixlog_rewrite(bytes(OLD), NEW_YEAR, 0, (mixlog_MutableBytes){buffer, limit});

    size_t size = 0;
    if (limit < needed) {
      EXPECT(result.kind == mixlog_WrittenOrProblem_failed);
      EXPECT(result.failed.kind == mixlog_Problem_no_room && result.failed.no_room == (int64_t)needed);
    } else {
      EXPECT(result.kind == mixlog_WrittenOrProblem_ok);
      size = (size_t)result.ok.size;
      EXPECT(needed <= size && size <= limit && !memcmp(buffer, OLD_REWRITTEN, size));
      EXPECT(result.ok.loss == (limit < whole ? mixlog_Loss_text : mixlog_Loss_nothing));
      EXPECT((size == whole) == (limit >= whole));
    }

    for (size_t at = size; at < sizeof buffer; at++) EXPECT(buffer[at] == 0xff);
  }

  return unused;
}

static void test_threads(void) {
  pthread_t threads[8];
  for (int i = 0; i < 8; i++) EXPECT(!pthread_create(&threads[i], NULL, test_every_limit, NULL));
  for (int i = 0; i < 8; i++) EXPECT(!pthread_join(threads[i], NULL));
}

static bool is_refused(mixlog_Bytes packet, int64_t arrival, int64_t offset, uint8_t problem) {
  mixlog_WrittenOrProblem result = mixlog_rewrite(packet, arrival, offset, (mixlog_MutableBytes){NULL, 0});
  return result.kind == mixlog_WrittenOrProblem_failed && result.failed.kind == problem;
}

static void test_refusals(void) {
  EXPECT(is_refused((mixlog_Bytes){NULL, 0}, NEW_YEAR, 0, mixlog_Problem_empty));
  EXPECT(is_refused(bytes(OLD), INT64_MIN, 0, mixlog_Problem_bad_arrival_time));
  EXPECT(is_refused(bytes(OLD), NEW_YEAR, 3600, mixlog_Problem_bad_offset));
  EXPECT(is_refused(bytes(OLD), NEW_YEAR, 0, mixlog_Problem_no_room));
}

// Makes a message of 16 MB, far more than a datagram holds, by repeating `piece`.
static void test_huge(const char *start, const char *piece, const char *end, mixlog_Loss loss) {
  enum { SIZE = 16 << 20 };
  char *packet = malloc(SIZE + 100);
  EXPECT(packet);
  char *at = stpcpy(packet, start);
  while (at < packet + SIZE) at = stpcpy(at, piece);
  strcpy(at, end);

  uint8_t buffer[2048];
  mixlog_WrittenOrProblem result =
      mixlog_rewrite(bytes(packet), NEW_YEAR, 0, (mixlog_MutableBytes){buffer, sizeof buffer});
  EXPECT(result.kind == mixlog_WrittenOrProblem_ok && result.ok.loss == loss);
  EXPECT(!memchr(buffer, '\n', (size_t)result.ok.size));

  result = mixlog_rewrite_from(bytes(packet), NEW_YEAR, 0, bytes("fw1"),
                               (mixlog_MutableBytes){buffer, sizeof buffer});
  EXPECT(result.kind == mixlog_WrittenOrProblem_ok && result.ok.loss == loss);
  EXPECT(!memchr(buffer, '\n', (size_t)result.ok.size));
  free(packet);
}

int main(void) {
  test_traditional_parts();
  test_structured_fields();
  test_device_fields();
  test_sender_names();
  test_every_limit(NULL);
  test_threads();
  test_refusals();
  test_huge("<14>", "\n", "!", mixlog_Loss_text);
  test_huge("<14>Jan", " ", "!", mixlog_Loss_text);
  test_huge("<14>Jan 5 23:59:01 UTC", " ", "2025: hi", mixlog_Loss_nothing);
  test_huge("<14>Jan 5 23:59:01 2025 UTC", " ", "+8: hi", mixlog_Loss_nothing);
  test_huge("<14>Jan 5 23:59:01 UTC +", "0", "8: hi", mixlog_Loss_text);
  test_huge("<14>Jan 5 23:59:01 ", "2025", "", mixlog_Loss_text);
  test_huge("<14>1 2027-01-05T23:59:01.", "9", " h p - - - hi", mixlog_Loss_nothing);
  test_huge("<14>1 - - - - - ", "[a]", " hi", mixlog_Loss_fields);
  test_huge("<14>1 - - - - - [a", " b=\"c\"", "] hi", mixlog_Loss_fields);
  test_huge("<14>1 - - - - - [a b=\"", "\\\\", "\"] hi", mixlog_Loss_fields);
  test_huge("<14>1 - - - - - [a b=\"", "\\x", "", mixlog_Loss_text);
  test_huge("<14>1 - - - - - [inferred@32473 parts=\"", "year,", "\"][", mixlog_Loss_text);
  test_huge("<14>1 - - - - - ", "[a][inferred@32473 parts=\"year\"]", " hi", mixlog_Loss_fields);
  test_huge("<14>", "7", ": Jan 5 23:59:01 hi", mixlog_Loss_text);
  test_huge("<14>", "7: ", "Jan 5 23:59:01 hi", mixlog_Loss_text);
  test_huge("<14>7: ", "h:", " Jan 5 23:59:01 hi", mixlog_Loss_text);
  test_huge("<14>7: h:", " ", "8: *Jan 5 23:59:01 hi", mixlog_Loss_nothing);
  test_huge("<14>: 2027", " ", "Jan 5 23:59:01 hi", mixlog_Loss_nothing);
  test_huge("<14>.2027-01-05T23:59:01.", "9", "Z: hi", mixlog_Loss_nothing);
  test_huge("<14>Jan 5 23:59:01 h :", " ", "%A: hi", mixlog_Loss_nothing);
  test_huge("<14>Jan 5 23:59:01 a/b :", " ", "%A: hi", mixlog_Loss_nothing);
  test_huge("<14>Jan 5 23:59:01 ", "a/", " su: hi", mixlog_Loss_text);
  test_huge("<14>Jan 5 23:59:01 ", "f:", "f%eth0 su: hi", mixlog_Loss_text);
  test_huge("<14>7:", " ", "%A: hi", mixlog_Loss_nothing);
  test_huge("<14>su[", "1", "]: hi", mixlog_Loss_text);
  puts("The C tests passed.");
}
