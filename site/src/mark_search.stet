// A search finds what has each of its words. If it's a mark, it also finds all that the mark's
// usual spelling would. The yard's drawing and each CarTable both go by this.
import ../../share/cars { parse_mark }

// What else to search for. It's none if the search isn't a mark, or is already spelled that way.
pub fn usual_spelling(search: Str) -> Text? {
  mark = try parse_mark(search)
  if mark == search.upper_ascii() { none } else { mark }
}

expect usual_spelling(each("TILX-004021", "tilx4021")) == "TILX 4021"
expect usual_spelling(each("tilx 4021", "TILX-004021 tank", "")) is none
