import ./stamp

fn arriving(at: Str) -> Arrival {
  moment = time.parse(at) else panic("a test's time is invalid")
  Arrival { time: moment.micros(), offset: 0 }
}

fn year_for(at: Str, offset: Offset, month: time.Month, day: time.Day, clock: Str) -> Int? {
  (wall, _) = stamp.read_wall_time(clock) else panic("a test's time is invalid")
  arriving(at).nearest(Yearless { month, day, wall, offset })?.date.year
}

test year_for {
  "2027-06-01T12:00:00Z", 0, 6, 1, "11:59:59"        => 2027
  // A message is late across New Year's Eve, or its sender's clock is early.
  "2027-01-01T00:00:02Z", 0, 12, 31, "23:59:58"      => 2026
  "2026-12-31T23:59:58Z", 0, 1, 1, "00:00:02"        => 2027
  // It's already, or still, another year where the sender is.
  "2026-12-31T11:00:00Z", 780, 1, 1, "00:00:00"      => 2027
  "2027-01-01T07:00:00Z", -480, 12, 31, "23:00:00"   => 2026
  // Half a year away there's a tie, which a microsecond or the offset breaks.
  "2026-07-02T12:00:00Z", 0, 1, 1, "00:00:00"        => 2026
  "2026-07-02T12:00:00.000001Z", 0, 1, 1, "00:00:00" => 2027
  "2026-07-02T12:00:00Z", 1, 1, 1, "00:00:00"        => 2027
  // Only leap years have February 29, and 2100 isn't one.
  "2027-01-06T00:00:00Z", 0, 2, 29, "12:00:00"       => 2028
  "2025-03-01T00:00:00Z", 0, 2, 29, "12:00:00"       => 2024
  "2100-01-01T00:00:00Z", 0, 2, 29, "12:00:00"       => 2096
  "2100-06-01T00:00:00Z", 0, 2, 29, "12:00:00"       => 2104
  "2027-01-06T00:00:00Z", 0, 2, 30, "12:00:00"       => none
  "2027-01-06T00:00:00Z", 0, 4, 31, "12:00:00"       => none
  // These are the ends of the range of arrival times.
  "1970-01-01T00:00:00Z", 0, 12, 31, "23:59:59"      => 1969
  "9999-12-31T23:59:59Z", 0, 1, 1, "00:00:00"        => 9999
}

test "the arrival time becomes the same instant in UTC" (arrival: Arrival) {
  var written = ""
  arrival.stamp().add_to(edit written)
  expect time.parse(written)?.micros() == arrival.time
  expect written.ends_with("Z")
}
