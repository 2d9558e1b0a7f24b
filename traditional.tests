// Tests of one part are in traditional/, beside it, and use the helpers here.

// This is 2027-01-06T00:00:00Z, from a sender that's an hour ahead of UTC.
const today = Arrival { time: 1_799_193_600_000_000, offset: 60 }

// A host that's marked as a guess gets a question mark.
fn parts_of(text: Str) -> Text? {
  found = try parse_timed(13, "Oct 11 22:14:15{text}", today)
  mark = if found.inferred.host { "?" } else { "" }
  "{found.host}{mark}|{found.program}|{found.process_id}|{found.text.utf8_lossy()}"
}

// Gives the host and the device's fields.
fn lead_of(text: Str) -> Text? {
  found = try parse_timed(13, "{text}Oct 11 22:14:15 su: hi", today)
  if not found.inferred.year { return none }
  fields = found.elements.flat_map(
    group => group.fields.map(field => "|{field.name}={field.value.utf8_lossy()}")
  )
  found.host + fields.join("")
}

test parts_of {
  " mymachine su: 'su root' failed" => "mymachine|su||'su root' failed"
  " mail postfix/smtpd[77]: a: b"   => "mail|postfix/smtpd|77|a: b"
  " h  cron[1]:tight"               => "h|cron|1|tight"
  " h kernel:   indented"           => "h|kernel||  indented"
  " h su:"                          => "h|su||"
  " su: no host"                    => "|su||no host"
  " su[77]: error: no host"         => "|su|77|error: no host"
  " 192.0.2.1 su: hi"               => "192.0.2.1|su||hi"
  " fe80::1%eth0 su: hi"            => "fe80::1%eth0|su||hi"
  " 2001:db8:: su: hi"              => "2001:db8::|su||hi"
  " h last message repeated"        => "h?|||last message repeated"
  " h http://example.com"           => "h?|||http://example.com"
  " h list[3] is bad"               => "h?|||list[3] is bad"
  " - su[-]: hi"                    => "|su||hi"
  " - 5 degrees"                    => "|||- 5 degrees"
  " -: hi"                          => "|||-: hi"
  " h -[77]: hi"                    => "h?|||-[77]: hi"
  " -h -sh[-1]: hi"                 => "-h|-sh|-1|hi"
  " *** restart ***"                => "|||*** restart ***"
  " a\nb su: hi"                    => "|||a\nb su: hi"
  ""                                => "|||"
}

test "a name that's too long for RFC 5424 stays in the text" {
  (host, program, id) = ("h".repeat(255), "p".repeat(48), "1".repeat(128))
  expect parts_of(" {host} {program}[{id}]: hi") == "{host}|{program}|{id}|hi"
  expect parts_of(" {host}h su: hi") == "|||{host}h su: hi"
  expect parts_of(" h {program}p: hi") == "h?|||{program}p: hi"
  expect parts_of(" {program}p: hi") == "|||{program}p: hi"
  expect parts_of(" h su[{id}1]: hi") == "h?|||su[{id}1]: hi"
}

test "a host is a name or an address, and a tag is a printable word" {
  byte = u8(each(0..256))
  start = "Oct 11 22:14:15"
  in_host = parse_timed(13, concat([start, " a", [byte], "b su: hi"]), today)?.host.size == 3
  expect in_host == (byte.is_letter() or byte.is_digit() or ".-_:%@/()".bytes.has(byte))
  expect in_host == (parse_timed(13, concat(["a", [byte], "b: ", start]), today)?.host.size == 3)

  with_no_program = parse_timed(13, concat([start, " a", [byte], "b hi"]), today)?.host.size == 3
  expect with_no_program == (in_host and not "@/()".bytes.has(byte))

  in_program = parse_timed(13, concat([start, " h a", [byte], "b: hi"]), today)?.program.size == 3
  in_id = parse_timed(13, concat([start, " h su[1", [byte], "2]: hi"]), today)?.process_id.size == 3
  expect in_id == (33 <= byte <= 126 and not ":[]".bytes.has(byte))
  expect in_program == (in_id and not `{"`.bytes.has(byte))
}
