import test_tabs { css }
import server/scenarios { TestClient }
import ./gate { marks_on }
import ./logbook
import ./main { play }
import ./pull_yard { pull_yard }
import ./requests { ask_for }
import ./screens { column, drawn }
import ./work { begin }
import ./yard
import ./yards { sample_yard }

// The call that the form would send, from the track as it is now. What isn't given stays as it is.
pub fn correcting(
  boss: TestClient,
  track_id: Str,
  mark: Str,
  new_mark: Text? = none,
  kind: Kind? = none,
  customer_id: Text? = none,
) -> calls.ExportCall<CarDetails> {
  cars = boss.send(Server.yard.track(track_id)).cars
  car = cars.first_where(it => it.mark == mark) else panic("it's on that track")
  was = CarDetails { mark, kind: car.kind, customer_id: car.customer_id }
  right = CarDetails {
    mark: new_mark else was.mark,
    kind: kind else was.kind,
    customer_id: customer_id else was.customer_id,
  }

  Server.corrections.correct(track_id, mark, Edit.of(was, right))
}

test "a car that was put down to the wrong customer goes to the right one, in its place"
    with scenarios, test_tabs {
  play(() => {
    sample = sample_yard()
    tab = sample.boss.open_tab("/tracks/{sample.tracks[0]}")
    tab.click("Correct DO 2")
    tab.type("Its mark", "pg 11")
    tab.click("Save")
    expect tab.is_visible("PG 11 is already on Track 1.")
    tab.type("Its mark", "pg 13")
    tab.type("Its type", "Gondola")
    tab.type("Its customer", "Prairie Grain")
    tab.click("Save")
    expect column(tab, 2) == ["Tank car", "Covered hopper", "Gondola", "Boxcar"]
      and tab.count(css("dialog")) == 0

    expect drawn(sample.grain.clerk.open_tab("/", browser: "office"), "Track 1")
      == ["", "PG 11", "PG 13", "PG 12"]
    last = copy sample.oil.clerk.send(Server.logbook.of_customer(sample.oil.id, none)).lines
      .reversed()[0]
    expect (last.event, last.mark) == ("Struck out", "Recorded by mistake")
  })
}

test "a front car that was never there is struck out, and isn't logged as departed"
    with scenarios, test_tabs {
  play(() => {
    sample = sample_yard()
    tab = sample.boss.open_tab("/tracks/{sample.tracks[0]}")
    tab.click("Recorded by mistake")
    tab.click("Strike it out")
    expect marks_on(sample.boss, sample.tracks[0]) == ["PG 11", "DO 2", "PG 12"]
    tab.click("Log")
    expect column(tab, 2)[0] == "Struck out"
  })
}

test "a car isn't corrected while it's requested, or its track is worked" with scenarios {
  play(() => {
    sample = sample_yard()
    call = correcting(sample.boss, sample.tracks[0], "DO 1", kind: :reefer)
    number = ask_for(sample.oil, ["DO 1"])
    expect sample.boss.send(call) fails e and e.message.starts_with("DO 1 has been asked for.")
    _ = begin(sample.boss, sample.oil, number)
    expect sample.boss.send(call) fails e and e.message.starts_with("A crew is working Track 1.")
  })
}

test "a car isn't corrected once it has left" with scenarios {
  play(() => {
    yard = pull_yard()
    (boss, lumber, track_id) = (yard.boss, yard.lumber, yard.tracks[2])
    stale = correcting(boss, track_id, "LUM 6", new_mark: "LUM 66")
    boss.send(Server.gate.depart(track_id, Seen.of("LUM 6")))
    expect boss.send(stale) fails e and e.message == "That car is no longer on Track 3."

    lines = lumber.clerk.send(Server.logbook.of_customer(lumber.id, none)).lines
    expect lines[5..].map(line => "{line.event}: {line.mark}")
      == ["Arrived: LUM 6", "Departed: LUM 6"]
  })
}
