// A yard in which the cheapest car of one type isn't in the cheapest set of several. The named cars
// are Grain's: TILX is a tank car, BOX a boxcar and FLAT a flatcar. The rest are Oil's.
//
//     Track 1   ← DO 1   DO 2   TILX 1
//     Track 2   ← DO 3   DO 4   BOX 1   TILX 2
//     Track 3   ← DO 5   DO 6   DO 7    FLAT 1   TILX 3   BOX 2
import /share/cars { Kind }
import ./account { signed_in }
import ./customers { add_firm }
import ./gate { bring_in }
import ./sample_yard { Sample }
import ./tracks { add_track }

pub fn mixed_yard() -> Sample {
  boss = signed_in("admin")
  (grain, oil) = (add_firm(boss, "Grain", "ann"), add_firm(boss, "Oil", "bo"))
  tracks = [1, 2, 3].map(number => add_track(boss, "Track {number}", 8))
  arrivals: List<(Int, Kind, Text)> = [
    (0, :tank_car, "TILX 1"), (1, :tank_car, "TILX 2"), (1, :boxcar, "BOX 1"),
    (2, :boxcar, "BOX 2"), (2, :tank_car, "TILX 3"), (2, :flatcar, "FLAT 1"),
  ]

  for (track, kind, mark) in arrivals { bring_in(boss, tracks[track], grain.id, kind, [copy mark]) }
  bring_in(boss, tracks[0], oil.id, :gondola, ["DO 2", "DO 1"])
  bring_in(boss, tracks[1], oil.id, :gondola, ["DO 4", "DO 3"])
  bring_in(boss, tracks[2], oil.id, :gondola, ["DO 7", "DO 6", "DO 5"])
  Sample { boss, grain, oil, tracks }
}
