import time

fn written(stamp: Stamp) -> Text {
  var out = ""
  stamp.add_to(edit out)
  out
}

fn rewritten(word: Str) -> Text? { written((try read_rfc3339(word, 60)).0) }

test rewritten {
  "1985-04-12T23:20:50.52Z"             => "1985-04-12T23:20:50.520Z"
  "2003-08-24T05:14:15.000003-07:00"    => "2003-08-24T05:14:15.000003-07:00"
  "2003-08-24T05:14:15.123456789+05:45" => "2003-08-24T05:14:15.123456+05:45"
  "2003-08-24t05:14:15.000z"            => "2003-08-24T05:14:15Z"
  "2003-08-24T05:14:15+00:00"           => "2003-08-24T05:14:15Z"
  "2003-08-24T05:14:15"                 => "2003-08-24T05:14:15+01:00"
  "0000-01-01T00:00:00+23:59"           => "0000-01-01T00:00:00+23:59"
  "2024-02-29T00:00:00-00:30"           => "2024-02-29T00:00:00-00:30"
  "2024-02-29T00:00:00-2359"            => "2024-02-29T00:00:00-23:59"
}

test "a time that's incomplete or doesn't exist isn't read" {
  word = each(
    "",
    "2003-08-24",
    "2003-08-24T05:14",
    "2003-08-24T05:14:15.",
    "2003-08-24T05:14:15:",
    "2003-08-24T05:14:15+01",
    "2023-02-29T05:14:15",
    "2016-12-31T23:59:60",
    "2003-08-24T05:14:15.Z",
    "2023-02-29T05:14:15Z",
    "2003-08-24T24:00:00Z",
    "2003-08-24T05:60:15Z",
    "2016-12-31T23:59:60Z",
    "2003-08-24T05:14:15+24:00",
    "2003-08-24T05:14:15+01:60",
    "2003-08-24T05:14:15+2400",
    "2003-08-24T05:14:15+0160",
    "2003-08-24T05:14:15+100",
    "2003-08-24T05:14:15+1:00",
    "2003-08-24T05:14:15+01000",
    "2003-08-24T05:14:15Zx",
    "2003-08-24T+5:14:15Z",
  )
  expect read_rfc3339(word, 60) is none
}

test "a written time reads back the same" (stamp: Stamp) {
  expect read_rfc3339(written(stamp), 60) == (stamp, false)
}

test "the standard library finds the same instant in a written time" (stamp: Stamp) {
  if 0 < stamp.date.year < 9999 {
    expect time.parse(written(stamp))?.micros() == stamp.unix_micros()
  }
}
