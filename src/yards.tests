// The yards that scenes start from. Each is small enough to work every fee out by hand, at $75 a
// car.
//
// A layout has a text for each track, from Track 1, with its cars from the open end. A car is a
// boxcar unless a type follows its mark. DO and OIL cars are Oil's, LUM cars are Lumber's, and all
// others are Grain's.
import server/scenarios { TestClient }
import /share/cars { Kind }
import ./account { signed_in }
import ./customers { Firm, add_firm }
import ./gate { bring_in }
import ./tracks { add_track }

// `tracks` has the tracks' ids, from Track 1.
pub type Sample { pub boss: TestClient, pub grain: Firm, pub oil: Firm, pub tracks: List<Text> }

pub fn sample_yard() -> Sample {
  layout: List<Text> = [
    "DO 1 tank_car, PG 11 covered_hopper, DO 2 tank_car, PG 12",
    "DO 3 tank_car, DO 4 tank_car, PG 21 covered_hopper, PG 22 covered_hopper, PG 23 covered_hopper",
    "DO 5 tank_car",
    "PG 41",
  ]

  yard_with(layout, grain_name: "Prairie Grain", oil_name: "Delta Oil")
}

// Here the cheapest car of one type isn't in the cheapest set of several.
pub fn mixed_yard() -> Sample {
  yard_with([
    "DO 1 gondola, DO 2 gondola, TILX 1 tank_car",
    "DO 3 gondola, DO 4 gondola, BOX 1, TILX 2 tank_car",
    "DO 5 gondola, DO 6 gondola, DO 7 gondola, FLAT 1 flatcar, TILX 3 tank_car, BOX 2",
  ])
}

// Here only Grain's own cars are in its way, so its lists of moved cars name them.
pub fn grain_yard() -> Sample {
  yard_with(["GR 1, GR 2 tank_car, GR 3, GR 4, GR 5", "GR 6, GR 7", "OIL 1"], capacity: 12)
}

pub fn yard_with(
  layout: [Text],
  capacity: Int = 8,
  grain_name: Str = "Grain",
  oil_name: Str = "Oil",
) -> Sample {
  boss = signed_in("admin")
  (grain, oil) = (add_firm(boss, grain_name, "ann"), add_firm(boss, oil_name, "bo"))
  tracks = lay_out(boss, [copy grain, copy oil], layout, capacity)
  Sample { boss, grain, oil, tracks }
}

// Adds the tracks and their cars, and returns the tracks' ids. `firms` has Grain, Oil and then
// Lumber, if the layout has a car of theirs.
pub fn lay_out(boss: TestClient, firms: [Firm], layout: [Text], capacity: Int) -> List<Text> {
  tracks = List.filled_by(layout.size, i => add_track(boss, "Track {i + 1}", capacity))
  for i, cars in layout {
    if cars.is_empty() { continue }
    from_back = cars.split_text(", ").list().reversed().map(car => car_of(car))

    // Cars alike arrive together, since a short set-up lets a simulation try more orders of a race.
    for run in from_back.chunks_by(car => (car.firm, car.kind)) {
      bring_in(boss, tracks[i], firms[run[0].firm].id, run[0].kind, run.map(car => copy car.mark))
    }
  }

  tracks
}

// `firm` is the owner's place in `firms`.
type LaidCar { mark: Text, firm: Int, kind: Kind }

fn car_of(text: Str) -> LaidCar {
  words = text.words().list()
  kind = Kind.from_name(words.get(2) else "boxcar") else panic("that's a type of car")
  LaidCar { mark: "{words[0]} {words[1]}", firm: firm_of(words[0]), kind }
}

table firm_of(letters: Str) -> Int {
  "DO" or "OIL" => 1
  "LUM"         => 2
  else          => 0
}
