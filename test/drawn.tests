// What several files of tests draw their inputs from, and how each is spelled in a packet.

// A character, as it's sent and written in the free text and in a value.
pub table Glyph | sent: Str  | in_text: Str | sent_in_value: Str | in_value: Str {
  letter        | "x"        | "x"          | "x"                | "x"
  space         | " "        | " "          | " "                | " "
  quote         | `"`        | `"`          | `\"`               | `\"`
  backslash     | `\`        | `\`          | `\\`               | `\\`
  bracket       | "]"        | "]"          | "]"                | `\]`
  wide          | "€"        | "€"          | "€"                | "€"
  tab           | "\t"       | "#011"       | "\t"               | "#011"
  separator     | "\u{2028}" | "#u2028"     | "\u{2028}"         | "#u2028"
}

pub type Value = List<Glyph> where it.size <= 3
pub type Fields = List<Value> where it.size <= 3
pub type Glyphs = List<Glyph> where it.size <= 8

pub fn plain(glyphs: [Glyph]) -> Text { glyphs.map(glyph => glyph.sent).join("") }

const name_pieces: [Str] = ["a", "Z", "7", ".", "-", "_"]

pub type PieceIndex = Int where 0 <= it < name_pieces.size
pub type Name = List<PieceIndex> where it.size <= 4

// A name begins with a letter, so that it's never a lone dash. With no pieces, there's no name.
pub fn name_of(pieces: Name) -> Text {
  if pieces.is_empty() { "" } else { "n" + pieces.map(index => name_pieces[index]).join("") }
}

pub type Spaces = Int where 1 <= it <= 3

pub type Digit = Int where 0 <= it <= 9
pub type Number = List<Digit> where it.size <= 10
pub type HostPlace = nowhere | before_time | after_time | before_colon

pub table Flag | sent: Str {
  unflagged    | ""
  star         | "*"
  dot          | "."
}

// Each is 22:14:15 in UTC on 11 October 2026, if the collector's offset is 0.
pub table TimeForm | sent: Str              | marks: Str {
  plain            | "Oct 11 22:14:15"      | "year,offset"
  zoned            | "Oct 11 22:14:15 UTC"  | "year"
  year_first       | "2026 Oct 11 22:14:15" | "offset"
  rfc3339          | "2026-10-11T22:14:15Z" | ""
  no_offset        | "2026-10-11T22:14:15"  | "offset"
}

// How a router, a switch or a firewall spells its header, up to the end of its time. One such is
// "<14>7: core1: 8: *Oct 11 22:14:15:". A number with no digits isn't sent, and a host is "core1".
pub data Gear {
  counter: Number,
  host: HostPlace,
  sequence: Number,
  flag: Flag,
  form: TimeForm,
  has_colon: Bool,
  spaces: Spaces,
}

pub fn digits_of(number: Number) -> Text { number.map(digit => "{digit}").join("") }

// Returns the message up to the end of its time. A host that comes later is the test's to add.
pub fn Gear.opening(self) -> Text {
  var words = List<Text>()
  if not @counter.is_empty() { words.push("{digits_of(@counter)}:") }
  if @host is :before_time { words.push("core1:") }
  if not @sequence.is_empty() {
    if words.is_empty() { words.push(":") }
    words.push("{digits_of(@sequence)}:")
  }

  words.push("{@flag.sent}{@form.sent}{if @has_colon { ":" } else { "" }}")
  "<14>" + words.join(" ".repeat(@spaces))
}

// A jumble is one of these openings, and then fragments and single bytes in any order.
pub const openings: [Str] = [
  "",
  "<14>",
  "<14>1 ",
  "<14>1 - ",
  "<14>1 2003-10-11T22:14:15.5+02:00 h p 1 m ",
  "<14>1 2003-10-11T22:14:15 ",
  "<14>2003-10-11T22:14:15",
  `<14>1 - - - - - [a k="`,
  "<14>Feb 29 22:14:15 ",
  "Oct 11 2003 22:14:15 h ",
  "<14>7: ",
  "<14>7: h: 8: *2003 Oct 11 22:14:15",
]

const fragments: [Str] = [
  " ",
  "-",
  "a",
  ":",
  "[",
  "]",
  "=",
  `"`,
  `\`,
  `[a k="v"]`,
  `"] `,
  "su[1]: ",
  "%A-1: ",
  ": ",
  "*",
  ".",
  "/",
  "\{",
  "Oct 11 22:14:15",
  "\n",
  "\r",
  "\0",
  "#",
  "#012",
  "#u",
  "20",
  "2024",
  "PST",
  "CST",
  "+0530",
  "-5",
  "é",
  "\u{85}",
  "\u{2029}",
  "\u{feff}",
]

pub type OpeningIndex = Int where 0 <= it < openings.size
pub type FragmentIndex = Int where 0 <= it < fragments.size
pub type Part = fragment(FragmentIndex) | byte(u8)

pub fn jumble(opening: Str, parts: [Part]) -> List<u8> {
  var packet = copy opening.bytes
  for part in parts {
    match part {
      :fragment(index) => packet.extend(fragments[index])
      :byte(byte) => packet.push(byte)
    }
  }

  packet
}

// How many bytes each further relay in a chain tries to cut from the line.
pub type Cuts = List<u8> where it.size <= 3
