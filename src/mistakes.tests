// What a customer is shown of a car that was put down to the wrong customer, or was never there.
import calls { Seen }
import test_tabs { css }
import time { YearMonth }
import server/scenarios { move_clock }
import /share/cars { Car }
import /share/quotes { AnyOf, Order }
import ./charges
import ./corrections { correcting }
import ./customers { Firm }
import ./gate { bring_in }
import ./logbook
import ./main { play }
import ./moved_cars { MovedCar, MovedCars, MovedOnTrack, both_lists }
import ./requests { ask_for, placing, requests_of }
import ./screens { column }
import ./work { carry_out }
import ./yards { Sample, grain_yard, mixed_yard, sample_yard, yard_with }

// ## In the log

test "a customer's log doesn't name another's car that was put down to them by mistake"
    with scenarios, test_tabs {
  play(() => {
    sample = sample_yard()
    (boss, grain, track_id) = (sample.boss, sample.grain, sample.tracks[3])
    bring_in(boss, track_id, grain.id, :tank_car, ["DO 6"])
    _ = boss.send(correcting(boss, track_id, "DO 6", customer_id: sample.oil.id))

    tab = grain.clerk.open_tab("/customers/{grain.id}/log", browser: "office")
    expect column(tab, 1)[..3] == ["Recorded by mistake", "Recorded by mistake", "PG 41"]
    expect column(tab, 2)[..3] == ["Struck out", "Arrived", "Arrived"]
    expect column(tab, 4)[..3] == ["", "", "Boxcar"]
    expect column(boss.open_tab("/log"), 1)[..4] == ["DO 6", "DO 6", "DO 6", "PG 41"]
  })
}

test "a mistake doesn't take a car's earlier stay, or one with a wrong type, out of the log"
    with scenarios {
  play(() => {
    sample = sample_yard()
    (boss, oil, track_id) = (sample.boss, sample.oil, sample.tracks[2])
    _ = boss.send(correcting(boss, track_id, "DO 5", kind: :reefer))
    boss.send(Server.gate.depart(track_id, Seen.of("DO 5")))
    bring_in(boss, track_id, oil.id, :reefer, ["DO 5"])
    boss.send(Server.corrections.strike_out(track_id, Seen.of("DO 5")))

    lines = oil.clerk.send(Server.logbook.of_customer(oil.id, none)).lines
    expect lines[4..].map(line => "{line.event}: {line.mark}") == [
      "Arrived: DO 5", "Struck out: DO 5", "Entered as a correction: DO 5", "Departed: DO 5",
      "Arrived: Recorded by mistake", "Struck out: Recorded by mistake",
    ]
  })
}

// ## In a canceled request

test "a canceled request doesn't name a car that turned out to be another's"
    with scenarios, test_tabs {
  play(() => {
    sample = mixed_yard()
    (boss, grain) = (sample.boss, sample.grain)
    number = ask_for(grain, ["TILX 1", "BOX 1"])
    grain.clerk.send(Server.requests.cancel(grain.id, number, ""))
    _ = boss.send(correcting(boss, sample.tracks[0], "TILX 1", customer_id: sample.oil.id))

    reply = grain.clerk.post_call(Server.requests.list(grain.id, none))
    expect reply.contains("BOX 1") and not reply.contains("TILX 1") and not reply.contains("tank")
    tab = grain.clerk.open_tab("/customers/{grain.id}/requests", browser: "office")
    expect tab.texts(css(".request-cars .car")) == ["BOX 1", "Recorded by mistake"]
    expect tab.count(css("svg.tank_car")) == 0
    sheet = boss.open_tab("/work/{grain.id}/{number}")
    expect sheet.texts(css(".request-cars .car")) == ["TILX 1", "BOX 1"]

    carry_out(boss, grain, ask_for(grain, ["BOX 1"]))
    tab.reload()
    expect tab.texts(css("h3")) == ["Request 2", "Request 1"]
    expect tab.texts(css(".request-cars .car")) == ["BOX 1", "BOX 1", "Recorded by mistake"]
  })
}

test "a car's earlier stay doesn't let a later request name it" with scenarios {
  play(() => {
    sample = mixed_yard()
    (boss, grain) = (sample.boss, sample.grain)
    boss.send(Server.requests.cancel(grain.id, ask_for(grain, ["TILX 1"]), ""))
    carry_out(boss, grain, ask_for(grain, ["TILX 1"]))
    bring_in(boss, sample.tracks[0], grain.id, :tank_car, ["TILX 1"])
    boss.send(Server.requests.cancel(grain.id, ask_for(grain, ["TILX 1"]), ""))
    _ = boss.send(correcting(boss, sample.tracks[0], "TILX 1", customer_id: sample.oil.id))
    expect requests_of(grain).ended.map(it => (it.number, it.quote.cars.size, it.mistakes))
      == [(3, 0, 1), (2, 1, 0), (1, 1, 0)]
  })
}

test "a canceled request shows the type that was asked for, unless that gives a mistake's away"
    with scenarios {
  play(() => {
    sample = mixed_yard()
    (boss, grain) = (sample.boss, sample.grain)
    order = Order { picks: ["TILX 1"], any_of: [AnyOf { kind: :tank_car, count: 1 }] }
    grain.clerk.send(Server.requests.cancel(grain.id, grain.clerk.send(placing(grain, order)), ""))
    _ = boss.send(correcting(boss, sample.tracks[0], "TILX 1", customer_id: sample.oil.id))
    expect requests_of(grain).ended[0].any_of == order.any_of
    _ = boss.send(correcting(boss, sample.tracks[1], "TILX 2", customer_id: sample.oil.id))
    expect not grain.clerk.post_call(Server.requests.list(grain.id, none)).contains("tank")
  })
}

// ## In a list of moved cars

test "a car that turns out not to be mine keeps its line, but not its name" with scenarios {
  play(() => {
    sample = grain_yard()
    (boss, grain, track_id) = (sample.boss, sample.grain, sample.tracks[1])

    // It did once leave as Grain's, but that was before this visit.
    bring_in(boss, track_id, grain.id, :boxcar, ["GR 8"])
    boss.send(Server.gate.depart(track_id, Seen.of("GR 8")))
    bring_in(boss, track_id, grain.id, :boxcar, ["GR 8"])
    carry_out(boss, grain, ask_for(grain, ["GR 7"]))
    if each(true, false) {
      _ = boss.send(correcting(boss, track_id, "GR 8", customer_id: sample.oil.id))
    } else {
      boss.send(Server.corrections.strike_out(track_id, Seen.of("GR 8")))
    }

    expect both_lists(boss, grain, 1) == ("Track 2: mistake, GR 6", "Track 2: GR 8, GR 6")
  })
}

test "a car that changes hands later is listed as it was on the day" with scenarios {
  play(() => {
    sample = grain_yard()
    (boss, grain, oil, track_id) = (sample.boss, sample.grain, sample.oil, sample.tracks[1])
    bring_in(boss, track_id, oil.id, :boxcar, ["OIL 2"])
    carry_out(boss, grain, ask_for(grain, ["GR 7"]))
    _ = boss.send(correcting(boss, track_id, "OIL 2", customer_id: grain.id))
    carry_out(boss, grain, ask_for(grain, ["GR 6"]))
    bring_in(boss, track_id, oil.id, :tank_car, ["GR 6"])
    expect both_lists(boss, grain, 1) == ("Track 2: space, GR 6", "Track 2: OIL 2, GR 6")
  })
}

// ## Once its mark is used again

// Oil's tank car is recorded as Grain's GR 8, in front of GR 7 on Track 1. Grain's first request,
// for any tank car, is canceled. Its second is for GR 7, and is done.
fn mistaken_yard() -> Sample {
  sample = yard_with(["GR 8 tank_car, GR 7", ""])
  (boss, grain) = (sample.boss, sample.grain)
  number = grain.clerk.send(placing(grain, Order { any_of: [copy any_tank_car] }))
  grain.clerk.send(Server.requests.cancel(grain.id, number, ""))
  carry_out(boss, grain, ask_for(grain, ["GR 7"]))
  sample
}

const any_tank_car = AnyOf { kind: :tank_car, count: 1 }

const as_recorded = MovedCars.recorded([
  MovedOnTrack { track: "Track 1", lines: [MovedCar.named(Car { mark: "GR 8", kind: :tank_car })] },
])

// Puts the tank car right, by striking it out or by making it Oil's OIL 8.
fn put_right(sample: Sample, is_struck_out: Bool) {
  (boss, track_id) = (sample.boss, sample.tracks[0])
  if is_struck_out {
    boss.send(Server.corrections.strike_out(track_id, Seen.of("GR 8")))
  } else {
    _ = boss.send(correcting(boss, track_id, "GR 8", new_mark: "OIL 8", customer_id: sample.oil.id))
  }
}

// Grain's log, without the two lines for GR 7.
pub fn log_of(grain: Firm, month: YearMonth? = none) -> List<Text> {
  lines = grain.clerk.send(Server.logbook.of_customer(grain.id, month)).lines
  lines.filter(it => it.mark != "GR 7").map(it => "{it.event}|{it.mark}|{it.kind}|{it.track}")
}

pub const hidden_stay: List<Text> = [
  "Arrived|Recorded by mistake||Track 1",
  "Struck out|Recorded by mistake||Track 1",
]

// Grain's list and its canceled request say nothing of the tank car, and the yard's list still
// does.
pub fn expect_hidden(sample: Sample) {
  grain = sample.grain
  expect grain.clerk.send(Server.moved_cars.of_customer(grain.id, 2))
    == :recorded([MovedOnTrack { track: "Track 1", lines: [MovedCar.mistake] }])
  canceled = copy requests_of(grain).ended[1]
  expect canceled.quote.cars.is_empty() and canceled.any_of.is_empty() and canceled.mistakes == 1

  expect sample.boss.send(Server.moved_cars.of_yard(grain.id, 2)) == as_recorded
}

test "a mistaken car stays hidden when my own car of that mark arrives, and when that departs"
    with scenarios {
  is_struck_out = each(false, true)
  play(() => {
    sample = mistaken_yard()
    (boss, grain) = (sample.boss, sample.grain)
    put_right(sample, is_struck_out)
    expect_hidden(sample)
    expect log_of(grain) == hidden_stay

    bring_in(boss, sample.tracks[1], grain.id, :boxcar, ["GR 8"])
    expect_hidden(sample)
    expect log_of(grain) == hidden_stay + ["Arrived|GR 8|Boxcar|Track 2"]

    boss.send(Server.gate.depart(sample.tracks[1], Seen.of("GR 8")))
    expect_hidden(sample)
    expect log_of(grain)
      == hidden_stay + ["Arrived|GR 8|Boxcar|Track 2", "Departed|GR 8|Boxcar|Track 2"]
    expect grain.clerk.send(Server.charges.of_customer(grain.id, none)).charges.map(it => it.fee)
      == [75]
  })
}

test "a mistaken car stays hidden when another of my cars is corrected to its mark" with scenarios {
  is_struck_out = each(false, true)
  play(() => {
    sample = mistaken_yard()
    (boss, grain) = (sample.boss, sample.grain)
    bring_in(boss, sample.tracks[1], grain.id, :boxcar, ["GR 88"])
    put_right(sample, is_struck_out)
    _ = boss.send(correcting(boss, sample.tracks[1], "GR 88", new_mark: "GR 8"))
    expect_hidden(sample)
    expect log_of(grain).filter(line => not line.contains("|Recorded by mistake||"))
      == ["Entered as a correction|GR 8|Boxcar|Track 2"]
  })
}

test "correcting a car's type hides nothing, and correcting it back to me brings nothing back"
    with scenarios {
  play(() => {
    sample = mistaken_yard()
    (boss, grain, track_id) = (sample.boss, sample.grain, sample.tracks[0])
    _ = boss.send(correcting(boss, track_id, "GR 8", kind: :gondola))
    expect grain.clerk.send(Server.moved_cars.of_customer(grain.id, 2)) == as_recorded
    expect requests_of(grain).ended[1].any_of == [any_tank_car]
    entered = "Entered as a correction|GR 8|Gondola|Track 1"
    expect log_of(grain)
      == ["Arrived|GR 8|Tank car|Track 1", "Struck out|GR 8|Tank car|Track 1", entered]

    _ = boss.send(correcting(boss, track_id, "GR 8", customer_id: sample.oil.id))
    _ = boss.send(correcting(boss, track_id, "GR 8", customer_id: grain.id))
    expect_hidden(sample)
    hidden = hidden_stay + ["Entered as a correction|Recorded by mistake||Track 1", hidden_stay[1]]
    expect log_of(grain) == hidden + [entered]

    boss.send(Server.gate.depart(track_id, Seen.of("GR 8")))
    bring_in(boss, track_id, grain.id, :boxcar, ["GR 8"])
    boss.send(Server.corrections.strike_out(track_id, Seen.of("GR 8")))
    expect_hidden(sample)
    expect log_of(grain) == hidden + [entered, "Departed|GR 8|Gondola|Track 1"] + hidden_stay
  })
}

test "a mistaken car stays hidden if the server's clock is set back" with scenarios {
  play(() => {
    sample = mistaken_yard()
    move_clock(-1h)
    sample.boss.send(Server.corrections.strike_out(sample.tracks[0], Seen.of("GR 8")))
    expect_hidden(sample)
    bring_in(sample.boss, sample.tracks[1], sample.grain.id, :boxcar, ["GR 8"])
    expect_hidden(sample)
  })
}
