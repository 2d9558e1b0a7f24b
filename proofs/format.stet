// Shows that splitting the marks' names at their commas finds just the marks that were set.

part of format

pub proof fn names_read_back(marks: Inferred) {
  spec names = mark_names(marks).parts(',')
  claim names.has("priority") == marks.priority
  claim names.has("time") == marks.time
  claim names.has("year") == marks.year
  claim names.has("offset") == marks.offset
  claim names.has("host") == marks.host
  claim names.has("layout") == marks.layout
  claim names.has("clock") == marks.clock
  claim names.has("sender") == marks.sender

  spec to_priority = mark(marks.priority, "priority")
  spec to_time = to_priority + mark(marks.time, "time")
  spec to_year = to_time + mark(marks.year, "year")
  spec to_offset = to_year + mark(marks.offset, "offset")
  spec to_host = to_offset + mark(marks.host, "host")
  spec to_layout = to_host + mark(marks.layout, "layout")
  spec to_clock = to_layout + mark(marks.clock, "clock")
  mark_adds_part([], marks.priority, "priority")
  mark_adds_part(to_priority, marks.time, "time")
  mark_adds_part(to_time, marks.year, "year")
  mark_adds_part(to_year, marks.offset, "offset")
  mark_adds_part(to_offset, marks.host, "host")
  mark_adds_part(to_host, marks.layout, "layout")
  mark_adds_part(to_layout, marks.clock, "clock")
  mark_adds_part(to_clock, marks.sender, "sender")
  parts_join([], ',', mark_names(marks))

  spec all = to_clock + mark(marks.sender, "sender")
  prove all.size == 0 or all[0] == ','
  prove if all.size > 0 { all == [','] + mark_names(marks) } else { mark_names(marks).size == 0 }
  prove every name: List<u8> {
    if name.size > 0 { names.has(name) == all.parts(',').has(name) }
  }
}

proof fn mark_adds_part(before: [u8], is_set: Bool, name: [u8]) {
  require not name.has(',')
  claim every other: List<u8> {
    (before + mark(is_set, name)).parts(',').has(other)
      == (before.parts(',').has(other) or (is_set and other == name))
  }
}
