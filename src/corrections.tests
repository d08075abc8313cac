import test_tabs { css }
import server/scenarios { TestClient }
import /share/quotes { AnyOf, Order }
import ./gate { bring_in, marks_on }
import ./logbook
import ./main { play }
import ./requests { ask_for, placing, requests_of }
import ./screens { column, drawn }
import ./work { begin, carry_out }
import ./yard
import ./yards { Sample, mixed_yard, sample_yard }

// The call that the form would send, from the track as it is now. What isn't given stays as it is.
pub fn correcting(
  boss: TestClient,
  track_id: Str,
  mark: Str,
  new_mark: Text? = none,
  kind: Kind? = none,
  customer_id: Text? = none,
) -> calls.ExportCall<CarDetails> {
  cars = boss.send(Server.yard.track(track_id)).cars
  car = cars.first_where(it => it.mark == mark) else panic("it's on that track")
  was = CarDetails { mark, kind: car.kind, customer_id: car.customer_id }
  right = CarDetails {
    mark: new_mark else was.mark,
    kind: kind else was.kind,
    customer_id: customer_id else was.customer_id,
  }

  Server.corrections.correct(track_id, mark, Edit.of(was, right))
}

test "a car that was put down to the wrong customer goes to the right one, in its place"
    with scenarios, test_tabs {
  play(() => {
    sample = sample_yard()
    tab = sample.boss.open_tab("/tracks/{sample.tracks[0]}")
    tab.click("Correct DO 2")
    tab.type("Its mark", "pg 11")
    tab.click("Save")
    expect tab.is_visible("PG 11 is already on Track 1.")
    tab.type("Its mark", "pg 13")
    tab.type("Its type", "Gondola")
    tab.type("Its customer", "Prairie Grain")
    tab.click("Save")
    expect column(tab, 2) == ["Tank car", "Covered hopper", "Gondola", "Boxcar"]
      and tab.count(css("dialog")) == 0

    expect drawn(sample.grain.clerk.open_tab("/", browser: "office"), "Track 1")
      == ["", "PG 11", "PG 13", "PG 12"]
    last = copy sample.oil.clerk.send(Server.logbook.of_customer(sample.oil.id, none)).lines
      .reversed()[0]
    expect (last.event, last.mark) == ("Struck out", "Recorded by mistake")
  })
}

test "a front car that was never there is struck out, and isn't logged as departed"
    with scenarios, test_tabs {
  play(() => {
    sample = sample_yard()
    tab = sample.boss.open_tab("/tracks/{sample.tracks[0]}")
    tab.click("Recorded by mistake")
    tab.click("Strike it out")
    expect marks_on(sample.boss, sample.tracks[0]) == ["PG 11", "DO 2", "PG 12"]
    tab.click("Log")
    expect column(tab, 2)[0] == "Struck out"
  })
}

test "a customer's log doesn't name another's car that was put down to them by mistake"
    with scenarios, test_tabs {
  play(() => {
    sample = sample_yard()
    (boss, grain, track_id) = (sample.boss, sample.grain, sample.tracks[3])
    bring_in(boss, track_id, grain.id, :tank_car, ["DO 6"])
    _ = boss.send(correcting(boss, track_id, "DO 6", customer_id: sample.oil.id))

    tab = grain.clerk.open_tab("/customers/{grain.id}/log", browser: "office")
    expect column(tab, 1)[..3] == ["Recorded by mistake", "Recorded by mistake", "PG 41"]
    expect column(tab, 2)[..3] == ["Struck out", "Arrived", "Arrived"]
    expect column(tab, 4)[..3] == ["", "", "Boxcar"]
    expect column(boss.open_tab("/log"), 1)[..4] == ["DO 6", "DO 6", "DO 6", "PG 41"]
  })
}

test "a mistake doesn't take a car's earlier stay, or one with a wrong type, out of the log"
    with scenarios {
  play(() => {
    sample = sample_yard()
    (boss, oil, track_id) = (sample.boss, sample.oil, sample.tracks[2])
    _ = boss.send(correcting(boss, track_id, "DO 5", kind: :reefer))
    boss.send(Server.gate.depart(track_id, Seen.of("DO 5")))
    bring_in(boss, track_id, oil.id, :reefer, ["DO 5"])
    boss.send(Server.corrections.strike_out(track_id, Seen.of("DO 5")))

    lines = oil.clerk.send(Server.logbook.of_customer(oil.id, none)).lines
    expect lines[4..].map(line => "{line.event}: {line.mark}") == [
      "Arrived: DO 5", "Struck out: DO 5", "Entered as a correction: DO 5", "Departed: DO 5",
      "Arrived: Recorded by mistake", "Struck out: Recorded by mistake",
    ]
  })
}

test "a canceled request doesn't name a car that turned out to be another's"
    with scenarios, test_tabs {
  play(() => {
    sample = mixed_yard()
    (boss, grain) = (sample.boss, sample.grain)
    number = ask_for(grain, ["TILX 1", "BOX 1"])
    grain.clerk.send(Server.requests.cancel(grain.id, number, ""))
    _ = boss.send(correcting(boss, sample.tracks[0], "TILX 1", customer_id: sample.oil.id))

    reply = grain.clerk.post_call(Server.requests.list(grain.id, none))
    expect reply.contains("BOX 1") and not reply.contains("TILX 1") and not reply.contains("tank")
    tab = grain.clerk.open_tab("/customers/{grain.id}/requests", browser: "office")
    expect tab.texts(css(".request-cars .car")) == ["BOX 1", "Recorded by mistake"]
    expect tab.count(css("svg.tank_car")) == 0
    sheet = boss.open_tab("/work/{grain.id}/{number}")
    expect sheet.texts(css(".request-cars .car")) == ["TILX 1", "BOX 1"]

    carry_out(boss, grain, ask_for(grain, ["BOX 1"]))
    tab.reload()
    expect tab.texts(css("h3")) == ["Request 2", "Request 1"]
    expect tab.texts(css(".request-cars .car")) == ["BOX 1", "BOX 1", "Recorded by mistake"]
  })
}

test "a car's earlier stay doesn't let a later request name it" with scenarios {
  play(() => {
    sample = mixed_yard()
    (boss, grain) = (sample.boss, sample.grain)
    boss.send(Server.requests.cancel(grain.id, ask_for(grain, ["TILX 1"]), ""))
    carry_out(boss, grain, ask_for(grain, ["TILX 1"]))
    bring_in(boss, sample.tracks[0], grain.id, :tank_car, ["TILX 1"])
    boss.send(Server.requests.cancel(grain.id, ask_for(grain, ["TILX 1"]), ""))
    _ = boss.send(correcting(boss, sample.tracks[0], "TILX 1", customer_id: sample.oil.id))
    expect requests_of(grain).ended.map(it => (it.number, it.quote.cars.size, it.mistakes))
      == [(3, 0, 1), (2, 1, 0), (1, 1, 0)]
  })
}

test "a canceled request shows the type that was asked for, unless that gives a mistake's away"
    with scenarios {
  play(() => {
    sample = mixed_yard()
    (boss, grain) = (sample.boss, sample.grain)
    order = Order { picks: ["TILX 1"], any_of: [AnyOf { kind: :tank_car, count: 1 }] }
    grain.clerk.send(Server.requests.cancel(grain.id, grain.clerk.send(placing(grain, order)), ""))
    _ = boss.send(correcting(boss, sample.tracks[0], "TILX 1", customer_id: sample.oil.id))
    expect requests_of(grain).ended[0].any_of == order.any_of
    _ = boss.send(correcting(boss, sample.tracks[1], "TILX 2", customer_id: sample.oil.id))
    expect not grain.clerk.post_call(Server.requests.list(grain.id, none)).contains("tank")
  })
}

test "a car isn't corrected while it's requested, or its track is worked" with scenarios {
  play(() => {
    sample = sample_yard()
    call = correcting(sample.boss, sample.tracks[0], "DO 1", kind: :reefer)
    number = ask_for(sample.oil, ["DO 1"])
    expect sample.boss.send(call) fails e and e.message.starts_with("DO 1 has been asked for.")
    _ = begin(sample.boss, sample.oil, number)
    expect sample.boss.send(call) fails e and e.message.starts_with("A crew is working Track 1.")
  })
}
