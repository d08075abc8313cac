import calls { Edit, Seen }
import server/scenarios { TestClient, kill }
import ./charges { charged }
import ./customers { Firm }
import ./gate { bring_in }
import ./main { play }
import ./pull_yard { pull_yard, the_four }
import ./pulls { work_together }
import ./requests { ask_for, requests_of }
import ./tracks { TrackDetails }
import ./work { begin, carry_out }
import ./yards { Sample, grain_yard }

// As in "Track 1: GR 1, GR 2; Track 2: GR 6".
fn spelled(moved: MovedCars) -> Text {
  :recorded(list) = moved else return "not recorded"
  list.map(it => "{it.track}: {it.lines.map(spelled_line).join(", ")}").join("; ")
}

fn spelled_line(line: MovedCar) -> Text {
  match line {
    :named(car) => copy car.mark
    :space => "space"
    :mistake => "mistake"
  }
}

// What a customer is told, and what a yardmaster is.
pub fn both_lists(boss: TestClient, firm: Firm, number: Int) -> (Text, Text) {
  own = firm.clerk.send(Server.moved_cars.of_customer(firm.id, number))
  expect boss.send(Server.moved_cars.of_customer(firm.id, number)) == own
  (spelled(own), spelled(boss.send(Server.moved_cars.of_yard(firm.id, number))))
}

// A list of Grain's that has only its own cars, and so is the same for both.
fn list_of(sample: Sample, number: Int) -> Text {
  (own, yards) = both_lists(sample.boss, sample.grain, number)
  expect own == yards
  own
}

// How many cars each of the firm's ended requests was quoted for, from the oldest.
fn quoted(firm: Firm) -> List<Size> { requests_of(firm).ended.reversed().map(it => it.quote.moved) }

fn has_no_list(sample: Sample, number: Int) {
  expect sample.boss.send(Server.moved_cars.of_yard(sample.grain.id, number)) fails e
    and e.message == "That request isn't done."
  expect sample.grain.clerk.send(Server.moved_cars.of_customer(sample.grain.id, number)) fails e
    and e.message == "That request isn't done."
}

test "a list goes by track, and stays as it was on the day" with scenarios {
  play(() => {
    sample = grain_yard()
    (boss, grain) = (sample.boss, sample.grain)
    carry_out(boss, grain, ask_for(grain, ["GR 3", "GR 5", "GR 7"]))
    expect charged(boss) == ["Grain 1: 300.00 for 4"] and quoted(grain) == [4]
    expect list_of(sample, 1) == "Track 1: GR 1, GR 2, GR 4; Track 2: GR 6"

    boss.send(Server.gate.depart(sample.tracks[0], Seen.of("GR 1")))
    bring_in(boss, sample.tracks[0], grain.id, :boxcar, ["GR 8"])
    was = TrackDetails { name: "Track 2", capacity: 12 }
    _ = boss.send(Server.tracks.change(sample.tracks[1], Edit.of(was, TrackDetails {
      ..was,
      name: "East",
    })))

    kill()
    scenarios.start([])
    expect list_of(sample, 1) == "Track 1: GR 1, GR 2, GR 4; Track 2: GR 6"

    carry_out(boss, grain, ask_for(grain, ["GR 6"]))
    boss.send(Server.tracks.remove(sample.tracks[1]))
    expect list_of(sample, 1) == "Track 1: GR 1, GR 2, GR 4; Track 2: GR 6"
  })
}

test "a list has the cars that were moved, though fewer were quoted" with scenarios {
  play(() => {
    sample = grain_yard()
    number = ask_for(sample.grain, ["GR 7"])
    bring_in(sample.boss, sample.tracks[1], sample.grain.id, :boxcar, ["GR 8", "GR 9"])
    carry_out(sample.boss, sample.grain, number)
    expect charged(sample.boss) == ["Grain 1: 75.00 for 3"] and quoted(sample.grain) == [1]
    expect list_of(sample, number) == "Track 2: GR 9, GR 8, GR 6"
  })
}

test "there's no list until the work is finished, and a try that was stopped isn't in it"
    with scenarios {
  play(() => {
    sample = grain_yard()
    (boss, grain) = (sample.boss, sample.grain)
    number = ask_for(grain, ["GR 3"])
    has_no_list(sample, number)
    attempt = begin(boss, grain, number)
    boss.send(Server.work.tick(attempt, 2))
    has_no_list(sample, number)
    boss.send(Server.work.stop(attempt))
    boss.send(Server.gate.depart(sample.tracks[0], Seen.of("GR 1")))
    carry_out(boss, grain, number)
    expect charged(boss) == ["Grain 1: 75.00 for 1"] and quoted(grain) == [2]
    expect list_of(sample, number) == "Track 1: GR 2"
  })
}

test "in a pull, a request lists the cars that count for it" with scenarios {
  (marks, quotes, charges, lists): ([Str; 2], List<Size>, List<Text>, [Str; 2]) = each(
    (
      ["GR 3", "GR 5"],
      [2, 4],
      ["Grain 1: 150.00 for 2", "Grain 2: 75.00 for 1"],
      ["Track 1: GR 1, GR 2", "Track 1: GR 4"],
    ),
    (
      ["GR 5", "GR 3"],
      [4, 2],
      ["Grain 1: 225.00 for 3", "Grain 2: 0.00 for 0"],
      ["Track 1: GR 1, GR 2, GR 4", ""],
    ),
  )
  play(() => {
    sample = grain_yard()
    chosen = marks.map(mark => (copy sample.grain.id, ask_for(sample.grain, ["{mark}"])))
    id = sample.boss.send(Server.pulls.start(chosen))
    has_no_list(sample, 1)
    sample.boss.send(Server.pulls.finish(id))
    expect charged(sample.boss) == charges and quoted(sample.grain) == quotes
    for i in 0..2 { expect list_of(sample, i + 1) == lists[i] }
  })
}

test "a car that a pull sets aside is listed once for each customer behind it" with scenarios {
  play(() => {
    yard = pull_yard()
    work_together(yard, the_four)
    expect both_lists(yard.boss, yard.grain, 1)
      == ("Track 1: space, space", "Track 1: LUM 1, LUM 2")
    expect both_lists(yard.boss, yard.oil, 1)
      == ("Track 1: space, space, OIL 1, space", "Track 1: LUM 1, LUM 2, OIL 1, LUM 3")
    expect both_lists(yard.boss, each(yard.grain, yard.oil), 2)
      == ("Track 2: space", "Track 2: LUM 5")
  })
}

test "another customer can't get my list" with scenarios {
  play(() => {
    sample = grain_yard()
    carry_out(sample.boss, sample.grain, ask_for(sample.grain, ["GR 3"]))
    expect sample.oil.clerk.send(Server.moved_cars.of_customer(sample.grain.id, each(1, 2))) fails e
      and e.kind is :not_found
      and e.message == calls.not_found().message
    expect sample.grain.clerk.send(Server.moved_cars.of_yard(sample.grain.id, 1)) fails e
      and e.kind is :forbidden
  })
}
