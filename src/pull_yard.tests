// A yard in which requests share tracks, and a third customer, Lumber, has cars in their way.
//
// These are waiting, oldest first: Grain 1 for GR 1, Grain 2 for GR 2 and GR 3, Oil 1 for OIL 2,
// Oil 2 for OIL 3, and Grain 3 for GR 4.
import server/scenarios { TestClient, wait }
import ./customers { Firm, add_firm }
import ./gate { bring_in, marks_on }
import ./requests { ask_for }
import ./state { RequestKey }
import ./yards { Sample, lay_out, yard_with }

// `tracks` has the tracks' ids, from Track 1.
pub type PullYard {
  pub boss: TestClient,
  pub grain: Firm,
  pub oil: Firm,
  pub lumber: Firm,
  pub tracks: List<Text>,
}

// The layout, as yards.tests reads it.
pub const at_first: List<Text> = [
  "LUM 1, LUM 2, GR 1, GR 2, OIL 1, LUM 3, OIL 2, LUM 4",
  "LUM 5, OIL 3, GR 3",
  "LUM 6, GR 4",
]

pub const the_four = "G1 G2 O1 O2"

pub fn pull_yard() -> PullYard {
  Sample { boss, grain, oil, .. } = yard_with([])
  lumber = add_firm(boss, "Lumber", "cy")
  tracks = lay_out(boss, [copy grain, copy oil, copy lumber], at_first, 12)
  yard = PullYard { boss, grain, oil, lumber, tracks }
  for marks in ["GR 1", "GR 2, GR 3", "OIL 2", "OIL 3", "GR 4"] {
    wait(1s)
    _ = ask_for(yard.firm(marks), marks.split_text(", ").list().map(mark => "{mark}"))
  }

  yard
}

// A customer goes by its first letter.
pub fn PullYard.firm(self, word: Str) -> Firm {
  match word[0] {
    'G' => copy @grain
    'O' => copy @oil
    else => copy @lumber
  }
}

// "G2" is Grain's second request.
pub fn PullYard.keys(self, requests: Str) -> List<RequestKey> {
  requests.words().list().map(word => {
    (@firm(word).id, word.bytes[1..].parse_digits(10) else panic("it ends with a number"))
  })
}

// The marks on each track.
pub fn PullYard.standing(self) -> List<Text> { @tracks.map(id => marks_on(@boss, id).join(", ")) }
