// The yard that most scenes start from. It's small enough to work every fee out by hand, at $75 a
// car. Grain's marks begin with PG, and Oil's with DO. All of Oil's are tank cars.
//
//     Track 1   ← DO 1   PG 11 hopper   DO 2           PG 12 boxcar
//     Track 2   ← DO 3   DO 4           PG 21 hopper   PG 22 hopper   PG 23 hopper
//     Track 3   ← DO 5
//     Track 4   ← PG 41 boxcar
import server/scenarios { TestClient }
import ./account { signed_in }
import ./customers { Firm, add_firm }
import ./gate { bring_in }
import ./tracks { add_track }

// `tracks` has the tracks' ids, from Track 1.
pub type Sample { pub boss: TestClient, pub grain: Firm, pub oil: Firm, pub tracks: List<Text> }

pub fn sample_yard() -> Sample {
  boss = signed_in("admin")
  (grain, oil) = (add_firm(boss, "Prairie Grain", "ann"), add_firm(boss, "Delta Oil", "bo"))
  tracks = [1, 2, 3, 4].map(number => add_track(boss, "Track {number}", 8))
  bring_in(boss, tracks[0], grain.id, :boxcar, ["PG 12"])
  bring_in(boss, tracks[0], oil.id, :tank_car, ["DO 2"])
  bring_in(boss, tracks[0], grain.id, :covered_hopper, ["PG 11"])
  bring_in(boss, tracks[0], oil.id, :tank_car, ["DO 1"])
  bring_in(boss, tracks[1], grain.id, :covered_hopper, ["PG 23", "PG 22", "PG 21"])
  bring_in(boss, tracks[1], oil.id, :tank_car, ["DO 4", "DO 3"])
  bring_in(boss, tracks[2], oil.id, :tank_car, ["DO 5"])
  bring_in(boss, tracks[3], grain.id, :boxcar, ["PG 41"])
  Sample { boss, grain, oil, tracks }
}
