// What a customer is shown of a car that was put down to them by mistake, once its mark is used
// again.
import calls { Edit, Seen }
import time { YearMonth }
import server/scenarios { move_clock }
import /share/cars { Car, Kind }
import /share/quotes { AnyOf, Order }
import ./charges
import ./corrections { CarDetails, correcting }
import ./customers { Firm, add_firm }
import ./gate { bring_in }
import ./logbook
import ./main { play }
import ./moved_cars { Line, MovedCars, TrackLines }
import ./requests { ask_for, placing, requests_of }
import ./work { carry_out }
import ./yards { Sample, yard_with }

// Oil's tank car is recorded as Grain's GR 8, in front of GR 7 on Track 1. Grain's first request,
// for any tank car, is canceled. Its second is for GR 7, and is done.
fn mistaken_yard() -> Sample {
  sample = yard_with(["GR 8 tank_car, GR 7", ""])
  (boss, grain) = (sample.boss, sample.grain)
  number = grain.clerk.send(placing(grain, Order { any_of: [copy any_tank_car] }))
  grain.clerk.send(Server.requests.cancel(grain.id, number, ""))
  carry_out(boss, grain, ask_for(grain, ["GR 7"]))
  sample
}

const any_tank_car = AnyOf { kind: :tank_car, count: 1 }

const as_recorded = MovedCars.recorded([
  TrackLines { track: "Track 1", lines: [Line.named(Car { mark: "GR 8", kind: :tank_car })] },
])

// Puts the tank car right, by striking it out or by making it Oil's OIL 8.
fn put_right(sample: Sample, is_struck_out: Bool) {
  (boss, track_id) = (sample.boss, sample.tracks[0])
  if is_struck_out {
    boss.send(Server.corrections.strike_out(track_id, Seen.of("GR 8")))
  } else {
    _ = boss.send(correcting(boss, track_id, "GR 8", new_mark: "OIL 8", customer_id: sample.oil.id))
  }
}

// Grain's log, without the two lines for GR 7.
pub fn log_of(grain: Firm, month: YearMonth? = none) -> List<Text> {
  lines = grain.clerk.send(Server.logbook.of_customer(grain.id, month)).lines
  lines.filter(it => it.mark != "GR 7").map(it => "{it.event}|{it.mark}|{it.kind}|{it.track}")
}

pub const hidden_stay: List<Text> = [
  "Arrived|Recorded by mistake||Track 1",
  "Struck out|Recorded by mistake||Track 1",
]

// Grain's list and its canceled request say nothing of the tank car, and the yard's list still
// does.
pub fn expect_hidden(sample: Sample) {
  grain = sample.grain
  expect grain.clerk.send(Server.moved_cars.of_customer(grain.id, 2))
    == :recorded([TrackLines { track: "Track 1", lines: [Line.mistake] }])
  canceled = copy requests_of(grain).ended[1]
  expect canceled.quote.cars.is_empty() and canceled.any_of.is_empty() and canceled.mistakes == 1

  expect sample.boss.send(Server.moved_cars.of_yard(grain.id, 2)) == as_recorded
}

test "a mistaken car stays hidden when my own car of that mark arrives, and when that departs"
    with scenarios {
  is_struck_out = each(false, true)
  play(() => {
    sample = mistaken_yard()
    (boss, grain) = (sample.boss, sample.grain)
    put_right(sample, is_struck_out)
    expect_hidden(sample)
    expect log_of(grain) == hidden_stay

    bring_in(boss, sample.tracks[1], grain.id, :boxcar, ["GR 8"])
    expect_hidden(sample)
    expect log_of(grain) == hidden_stay + ["Arrived|GR 8|Boxcar|Track 2"]

    boss.send(Server.gate.depart(sample.tracks[1], Seen.of("GR 8")))
    expect_hidden(sample)
    expect log_of(grain)
      == hidden_stay + ["Arrived|GR 8|Boxcar|Track 2", "Departed|GR 8|Boxcar|Track 2"]
    expect grain.clerk.send(Server.charges.of_customer(grain.id, none)).charges.map(it => it.fee)
      == [75]
  })
}

test "a mistaken car stays hidden when another of my cars is corrected to its mark" with scenarios {
  is_struck_out = each(false, true)
  play(() => {
    sample = mistaken_yard()
    (boss, grain) = (sample.boss, sample.grain)
    bring_in(boss, sample.tracks[1], grain.id, :boxcar, ["GR 88"])
    put_right(sample, is_struck_out)
    _ = boss.send(correcting(boss, sample.tracks[1], "GR 88", new_mark: "GR 8"))
    expect_hidden(sample)
    expect log_of(grain).filter(line => not line.contains("|Recorded by mistake||"))
      == ["Entered as a correction|GR 8|Boxcar|Track 2"]
  })
}

test "correcting a car's type hides nothing, and correcting it back to me brings nothing back"
    with scenarios {
  play(() => {
    sample = mistaken_yard()
    (boss, grain, track_id) = (sample.boss, sample.grain, sample.tracks[0])
    _ = boss.send(correcting(boss, track_id, "GR 8", kind: :gondola))
    expect grain.clerk.send(Server.moved_cars.of_customer(grain.id, 2)) == as_recorded
    expect requests_of(grain).ended[1].any_of == [any_tank_car]
    entered = "Entered as a correction|GR 8|Gondola|Track 1"
    expect log_of(grain)
      == ["Arrived|GR 8|Tank car|Track 1", "Struck out|GR 8|Tank car|Track 1", entered]

    _ = boss.send(correcting(boss, track_id, "GR 8", customer_id: sample.oil.id))
    _ = boss.send(correcting(boss, track_id, "GR 8", customer_id: grain.id))
    expect_hidden(sample)
    hidden = hidden_stay + ["Entered as a correction|Recorded by mistake||Track 1", hidden_stay[1]]
    expect log_of(grain) == hidden + [entered]

    boss.send(Server.gate.depart(track_id, Seen.of("GR 8")))
    bring_in(boss, track_id, grain.id, :boxcar, ["GR 8"])
    boss.send(Server.corrections.strike_out(track_id, Seen.of("GR 8")))
    expect_hidden(sample)
    expect log_of(grain) == hidden + [entered, "Departed|GR 8|Gondola|Track 1"] + hidden_stay
  })
}

test "a mistaken car stays hidden if the server's clock is set back" with scenarios {
  play(() => {
    sample = mistaken_yard()
    move_clock(-1h)
    sample.boss.send(Server.corrections.strike_out(sample.tracks[0], Seen.of("GR 8")))
    expect_hidden(sample)
    bring_in(sample.boss, sample.tracks[1], sample.grain.id, :boxcar, ["GR 8"])
    expect_hidden(sample)
  })
}
