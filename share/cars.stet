// What the page and the server both know about a freight car.

pub table Kind   | label: Str       | plural: Str {
  boxcar         | "Boxcar"         | "boxcars"
  covered_hopper | "Covered hopper" | "covered hoppers"
  open_hopper    | "Open hopper"    | "open hoppers"
  tank_car       | "Tank car"       | "tank cars"
  gondola        | "Gondola"        | "gondolas"
  flatcar        | "Flatcar"        | "flatcars"
  reefer         | "Reefer"         | "reefers"
  autorack       | "Autorack"       | "autoracks"
}

// As in "1 tank car" or "3 tank cars".
pub fn Kind.counted(self, count: Int) -> Text { count.with_noun(@label.lower_ascii(), @plural) }

// `mark` is the reporting mark that's painted on its side, as `parse_mark` spells it.
pub data Car { key mark: Text, kind: Kind }

// Reads two to four letters and a number of up to six digits. Every way of typing one car's mark
// gives the same text, so that the car can't be recorded twice.
pub fn parse_mark(typed: Str) -> Text? {
  var compact = ""
  for c in typed.upper_ascii().chars {
    if not "{c}".is_blank() and c is not '-' | '\u{2010}' | '\u{2011}' { compact.push_char(c) }
  }

  letter_count = compact.bytes.skip(0, letters)
  if not 2 <= letter_count <= 4 { return none }
  digits = compact.bytes[letter_count..]
  if digits.size > 6 { return none }
  number = try digits.parse_digits(10)
  "{compact.first_bytes(letter_count)} {number}"
}

const letters = ascii_set_where(c => c is 'A'..='Z')

expect parse_mark(each("TILX 4021", " tilx4021 ", "Tilx-004021")) == "TILX 4021"

// A mark that's pasted from a mail or a web page may have a space or a hyphen that doesn't break.
expect parse_mark(each("TILX\u{a0}4021", "TILX\u{2011}4021", "\u{feff}TILX 4021")) == "TILX 4021"
expect parse_mark("UP 999999") == "UP 999999"

expect parse_mark(
  each("", "TILX", "4021", "T 1", "ABCDE 1", "UP 1234567", "UP 12A", "UP +1", "ÜP 1")
) is none

test "a mark that has been read reads as itself" (number: u16) {
  mark = parse_mark("{each("up", "Tilx")}{number}") else panic("that's a mark")
  expect parse_mark(mark) == mark
}
