// A yard in which requests share tracks, at $75 a car. GR cars are Grain's, OIL cars are Oil's and
// LUM cars are Lumber's.
//
//     Track 1   ← LUM 1   LUM 2   GR 1   GR 2   OIL 1   LUM 3   OIL 2   LUM 4
//     Track 2   ← LUM 5   OIL 3   GR 3
//     Track 3   ← LUM 6   GR 4
//
// These are waiting, oldest first: Grain 1 for GR 1, Grain 2 for GR 2 and GR 3, Oil 1 for OIL 2,
// Oil 2 for OIL 3, and Grain 3 for GR 4.
import server/scenarios { TestClient, wait }
import ./account { signed_in }
import ./customers { Firm, add_firm }
import ./gate { bring_in, marks_on }
import ./requests { ask_for }
import ./state { RequestKey }
import ./tracks { add_track }

// `tracks` has the tracks' ids, from Track 1.
pub type PullYard {
  pub boss: TestClient,
  pub grain: Firm,
  pub oil: Firm,
  pub lumber: Firm,
  pub tracks: List<Text>,
}

pub const at_first: List<Text> = [
  "LUM 1, LUM 2, GR 1, GR 2, OIL 1, LUM 3, OIL 2, LUM 4",
  "LUM 5, OIL 3, GR 3",
  "LUM 6, GR 4",
]

pub const the_four = "G1 G2 O1 O2"

pub fn pull_yard() -> PullYard {
  boss = signed_in("admin")
  yard = PullYard {
    grain: add_firm(boss, "Grain", "ann"),
    oil: add_firm(boss, "Oil", "bo"),
    lumber: add_firm(boss, "Lumber", "cy"),
    tracks: [1, 2, 3].map(number => add_track(boss, "Track {number}", 12)),
    boss,
  }

  for i, marks in at_first {
    for mark in marks.split_text(", ").list().reversed() {
      bring_in(yard.boss, yard.tracks[i], yard.firm(mark).id, :boxcar, ["{mark}"])
    }
  }

  for marks in ["GR 1", "GR 2, GR 3", "OIL 2", "OIL 3", "GR 4"] {
    wait(1s)
    _ = ask_for(yard.firm(marks), marks.split_text(", ").list().map(mark => "{mark}"))
  }

  yard
}

// A customer goes by its first letter.
pub fn PullYard.firm(self, word: Str) -> Firm {
  match word[0] {
    'G' => copy @grain
    'O' => copy @oil
    else => copy @lumber
  }
}

// "G2" is Grain's second request.
pub fn PullYard.keys(self, requests: Str) -> List<RequestKey> {
  requests.words().list().map(word => {
    (@firm(word).id, word.bytes[1..].parse_digits(10) else panic("it ends with a number"))
  })
}

// The marks on each track.
pub fn PullYard.standing(self) -> List<Text> { @tracks.map(id => marks_on(@boss, id).join(", ")) }
