import calls { Seen }
import server/access_test { Customer }
import server/scenarios { Reply, TestClient, anonymous }
import server/two_worlds
import /share/cars { Car, Kind }
import /share/quotes { AnyOf, Order }
import ./account { joined, signed_in }
import ./corrections { correcting }
import ./customers { Firm, add_firm }
import ./gate { Arrival, bring_in }
import ./main { play }
import ./people { invited }
import ./pull_yard { PullYard, pull_yard }
import ./requests { any_hoppers, ask_for, placing }
import ./tracks { add_track }
import ./work { begin, carry_out }
import ./pulls
import ./moved_cars
import ./yards { Sample, sample_yard }

// This fails if a customer can see or change what's another's, or use what's only for yardmasters.
// It finds each export by itself.
test "each route keeps customers apart" with scenarios {
  set_time_limit(5m)
  access_test.run(play, set_up_customer, [
    :shared("/_calls/account/join"),
    :shared("/_calls/reset/*"),
  ])
}

// Each test of what someone can tell plays a scene twice, changing only a secret, and fails if any
// route then sends an outsider something different.
test "a customer can't tell the mark, type or owner of the car in front of theirs" with scenarios {
  set_time_limit(5m)
  two_worlds.run(play, worlds => {
    sample = sample_yard()
    (boss, grain, track_id) = (sample.boss, sample.grain, sample.tracks[3])
    lumber_id = boss.send(Server.customers.add("Northwoods Lumber"))
    (oil_car, lumber_car) = (
      Arrival { customer_id: sample.oil.id, kind: :tank_car, marks: ["DO 6"] },
      Arrival { customer_id: lumber_id, kind: :boxcar, marks: ["NW 7"] },
    )
    _ = worlds.secretly_either(
      owner: boss,
      outsiders: [copy grain.clerk, joined("mal"), anonymous()],
      () => boss.post_call(Server.gate.arrive(track_id, Seen.of("PG 41"), oil_car)),
      () => boss.post_call(Server.gate.arrive(track_id, Seen.of("PG 41"), lumber_car)),
    )

    any_boxcar = Order { any_of: [AnyOf { kind: :boxcar, count: 1 }] }
    _ = grain.clerk.send(placing(grain, any_boxcar))
    pry(sample, track_id, "DO 6")
  })
}

type Stage = waiting | worked | canceled

// Oil's DO 2 is between two of Grain's cars, so the crew sets one of those aside.
test "a customer can't tell that another's request is waiting, being worked or canceled"
    with scenarios {
  set_time_limit(5m)
  stage: Stage = each(:waiting, :worked, :canceled)
  two_worlds.run(play, worlds => {
    sample = sample_yard()
    (boss, oil) = (sample.boss, sample.oil)
    asking = placing(oil, Order { picks: ["DO 1", "DO 2"] })
    _ = worlds.secretly(owner: oil.clerk, outsiders: [copy sample.grain.clerk], () => {
      asked = oil.clerk.post_call(asking)
      match stage {
        :waiting => {}
        :worked => boss.send(Server.work.tick(begin(boss, oil, 1), 2))
        :canceled => oil.clerk.send(Server.requests.cancel(oil.id, 1, "Sold elsewhere"))
      }

      asked
    })

    pry(sample, sample.tracks[0], "DO 1")
  })
}

// Either way, one of the two spaces at the front of Track 2 goes. Only the fetch has a fee.
test "a customer can't tell whether another's car was fetched, or another departed or was struck out"
    with scenarios {
  set_time_limit(5m)
  was_there = each(true, false)
  two_worlds.run(play, worlds => {
    sample = sample_yard()
    (boss, oil, track_id) = (sample.boss, sample.oil, sample.tracks[1])
    _ = worlds.secretly_either(
      owner: oil.clerk,
      outsiders: [copy sample.grain.clerk],
      () => boss.post_call(Server.work.finish(begin(boss, oil, ask_for(oil, ["DO 4"])))),
      () => boss.post_call(
        if was_there {
          Server.gate.depart(track_id, Seen.of("DO 3"))
        } else {
          Server.corrections.strike_out(track_id, Seen.of("DO 3"))
        }
      ),
    )

    pry(sample, track_id, "DO 3")
    carry_out(boss, sample.grain, ask_for(sample.grain, ["PG 22"]))
  })
}

test "a customer can't tell how many others' requests are in their pull" with scenarios {
  set_time_limit(5m)
  two_worlds.run(play, worlds => {
    yard = pull_yard()
    _ = worlds.secretly_either(
      owner: yard.oil.clerk,
      outsiders: [copy yard.grain.clerk],
      () => yard.boss.post_call(Server.pulls.start(yard.keys("G1 G2"))),
      () => yard.boss.post_call(Server.pulls.start(yard.keys("G1 G2 O1 O2"))),
    )

    pry_at_pull(yard)
  })
}

// Either way, the same spaces are gone and Grain's fees are the same.
test "a customer can't tell whether another's cars left in their pull or after it" with scenarios {
  set_time_limit(5m)
  two_worlds.run(play, worlds => {
    yard = pull_yard()
    _ = ask_for(yard.oil, ["OIL 1"])
    _ = worlds.secretly_either(
      owner: yard.oil.clerk,
      outsiders: [copy yard.grain.clerk],
      () => pull_and_then_fetch(yard, "G1 G3", [1, 3]),
      () => pull_and_then_fetch(yard, "G1 G3 O1", [3]),
    )

    pry_at_pull(yard)
  })
}

fn pull_and_then_fetch(yard: PullYard, chosen: Str, oils: [Int]) -> Reply {
  finished = yard.boss.post_call(Server.pulls.finish(pulls.started(yard, chosen)))
  for number in oils { carry_out(yard.boss, yard.oil, number) }
  finished
}

// Grain's clerk goes after their own first request, and Oil's requests and cars.
fn pry_at_pull(yard: PullYard) {
  (grain, clerk) = (yard.grain, yard.grain.clerk)
  for (customer_id, number) in yard.keys("G1 O1 O2") {
    _ = clerk.post_call(Server.moved_cars.of_customer(customer_id, number))
    _ = clerk.post_call(Server.requests.cancel(customer_id, number, ""))
  }

  _ = clerk.post_call(Server.pulls.preview(yard.keys("G1 O1")))
  _ = clerk.post_call(Server.pulls.start(yard.keys("G3 O1")))
  _ = clerk.post_call(Server.gate.depart(yard.tracks[0], Seen.of("LUM 1")))
  _ = clerk.post_call(Server.corrections.strike_out(yard.tracks[0], Seen.of("LUM 1")))
  guess = Seen.of(quotes.Quote { cars: [Car { mark: "OIL 2", kind: :boxcar }], moved: 6, rate: 75 })
  _ = clerk.post_call(Server.requests.place(grain.id, Order { picks: ["OIL 2"] }, guess, ""))
}

test "a customer can't tell that another's car was given a new mark, type and owner"
    with scenarios {
  set_time_limit(5m)
  two_worlds.run(play, worlds => {
    sample = sample_yard()
    (boss, track_id) = (sample.boss, sample.tracks[0])
    lumber_id = boss.send(Server.customers.add("Northwoods Lumber"))
    call = correcting(
      boss,
      track_id,
      "DO 1",
      new_mark: "NW 7",
      kind: :covered_hopper,
      customer_id: lumber_id,
    )
    _ = worlds.secretly(
      owner: sample.oil.clerk,
      outsiders: [copy sample.grain.clerk],
      () => boss.post_call(call),
    )

    pry(sample, track_id, "NW 7")
    carry_out(boss, sample.grain, ask_for(sample.grain, ["PG 12"]))
  })
}

test "a customer can't tell which car was put down to them by mistake, once that's put right"
    with scenarios {
  set_time_limit(5m)
  two_worlds.run(play, worlds => {
    sample = sample_yard()
    _ = worlds.secretly_either(
      owner: sample.oil.clerk,
      outsiders: [copy sample.grain.clerk],
      () => record_wrongly(sample, Car { mark: "DO 6", kind: :tank_car }),
      () => record_wrongly(sample, Car { mark: "DO 7", kind: :gondola }),
    )

    pry(sample, sample.tracks[3], "DO 6")
  })
}

// Puts one of Oil's cars down to Grain, asks for it on their behalf, cancels, and corrects the car.
fn record_wrongly(sample: Sample, car: Car) -> Reply {
  bring_in(sample.boss, sample.tracks[3], sample.grain.id, car.kind, [copy car.mark])
  on_behalf = Firm { ..sample.grain, clerk: sample.boss }
  number =
    sample.boss.send(placing(on_behalf, Order { any_of: [AnyOf { kind: car.kind, count: 1 }] }))
  sample.boss.send(Server.requests.cancel(sample.grain.id, number, ""))
  sample.boss.post_call(
    correcting(sample.boss, sample.tracks[3], car.mark, customer_id: sample.oil.id)
  )
}

test "a customer can't tell which car was moved aside for them, even one that was put down to them"
    with scenarios {
  set_time_limit(5m)
  is_mistaken = each(false, true)
  two_worlds.run(play, worlds => {
    sample = sample_yard()
    _ = worlds.secretly_either(
      owner: sample.oil.clerk,
      outsiders: [copy sample.grain.clerk],
      () => move_aside(sample, Car { mark: "DO 6", kind: :tank_car }, is_mistaken),
      () => move_aside(sample, Car { mark: "DO 7", kind: :gondola }, is_mistaken),
    )

    _ = sample.grain.clerk.send(Server.moved_cars.of_customer(sample.grain.id, 1))
    pry(sample, sample.tracks[3], "DO 6")
  })
}

// Fetches PG 41 from behind one of Oil's cars, which may be down as Grain's until afterward.
fn move_aside(sample: Sample, car: Car, is_mistaken: Bool) -> Reply {
  customer_id = if is_mistaken { sample.grain.id } else { sample.oil.id }
  bring_in(sample.boss, sample.tracks[3], customer_id, car.kind, [copy car.mark])
  on_behalf = Firm { ..sample.grain, clerk: sample.boss }
  carry_out(sample.boss, on_behalf, ask_for(on_behalf, ["PG 41"]))
  sample.boss.post_call(
    correcting(sample.boss, sample.tracks[3], car.mark, customer_id: sample.oil.id)
  )
}

// Grain's clerk goes after a car that may be at the front of this track, and after Oil's first
// request. Then they make and cancel a request of their own, and leave another waiting.
fn pry(sample: Sample, track_id: Str, mark: Text) {
  (grain, clerk) = (sample.grain, sample.grain.clerk)
  guess = Seen.of(quotes.Quote { cars: [Car { mark, kind: :tank_car }], moved: 0, rate: 75 })
  for customer_id in [copy grain.id, copy sample.oil.id] {
    _ = clerk.post_call(Server.requests.place(customer_id, Order { picks: [copy mark] }, guess, ""))
  }

  _ = clerk.post_call(Server.requests.cancel(sample.oil.id, 1, ""))
  _ = clerk.post_call(Server.gate.depart(track_id, Seen.of(mark)))
  _ = clerk.post_call(Server.corrections.strike_out(track_id, Seen.of(mark)))

  number = clerk.send(placing(grain, any_hoppers(2)))
  clerk.send(Server.requests.cancel(grain.id, number, ""))
  _ = ask_for(grain, ["PG 11"])
}

test "only staff can tell what a member's email address is" with scenarios {
  set_time_limit(5m)
  two_worlds.run(play, worlds => {
    (admin, (bo, _)) = (signed_in("admin"), invited("bo"))
    _ = worlds.secretly_either(
      owner: admin,
      outsiders: [bo, anonymous()],
      () => admin.post_call(Server.people.invite("Ann", "ann@example.com", :customer)),
      () => admin.post_call(Server.people.invite("Ann", "amy@example.com", :customer)),
    )
  })
}

// A lower role may use only what's after `except`, so a route that's added later is refused too.
const only_for_admins = """
  /_calls/people/* except /_calls/people/list /_calls/people/invite /_calls/people/withdraw
  /_calls/people/set_disabled /_calls/people/set_employer
  """

const only_for_yardmasters: List<Text> = [
  "/_calls/charges/of_yard", "/_calls/charges/rate", "/_calls/charges/set_rate",
  "/_calls/corrections/*", "/_calls/customers/*", "/_calls/gate/*", "/_calls/logbook/of_yard",
  "/_calls/moved_cars/of_yard", "/_calls/people/*", "/_calls/pulls/*", "/_calls/tracks/*",
  "/_calls/work/*", "/_calls/yard/*",
]

// This is called for each of two customers, on one server.
fn set_up_customer(name: Str) -> Customer {
  (signed_out, admin) = (joined("old-{name}"), signed_in("admin"))
  expect signed_out.post("/_calls/sign_out", "").status() == 204
  ((yardmaster, _), (leaver, leaver_id)) =
    (invited("master-{name}", :yardmaster), invited("left-{name}", :yardmaster))
  firm = add_firm(admin, "{name} Freight", name)
  use_the_yard(admin, firm, name)
  use_pulls(admin, firm, name)
  Customer {
    people: [firm.clerk],
    staff: [copy admin, copy yardmaster],
    staff_only: only_for_yardmasters,
    refused: [(signed_out, "/_calls/account/my_name"), (yardmaster, only_for_admins)],
    leavers: [(leaver, admin.new_call(Server.people.set_disabled(leaver_id, true)))],
  }
}

// Takes the firm's cars through every state, so that the tests have a working call of each kind.
fn use_the_yard(boss: TestClient, firm: Firm, name: Str) {
  track_id = add_track(boss, "{name} track", 8)
  marks: List<Text> =
    [1, 2, 3, 4, 5, 6, 7].map(number => "{name.first_bytes(4).upper_ascii()} {number}")
  bring_in(boss, track_id, firm.id, :covered_hopper, marks)
  boss.send(Server.gate.depart(track_id, Seen.of(marks[6])))
  boss.send(Server.corrections.strike_out(track_id, Seen.of(marks[5])))
  _ = boss.send(correcting(boss, track_id, marks[0], kind: :reefer))

  done = ask_for(firm, [copy marks[3]])
  boss.send(Server.work.stop(begin(boss, firm, done)))
  attempt = begin(boss, firm, done)
  boss.send(Server.work.tick(attempt, 1))
  boss.send(Server.work.untick(attempt, Seen.of(1), 0))
  boss.send(Server.work.finish(attempt))
  _ = boss.send(Server.moved_cars.of_yard(firm.id, done))
  _ = firm.clerk.send(Server.moved_cars.of_customer(firm.id, done))
  firm.clerk.send(
    Server.requests.cancel(firm.id, ask_for(firm, [copy marks[0]]), "{name} changed plans")
  )
  _ = firm.clerk.send(placing(firm, any_hoppers(1)))
}

// Leaves one pull finished, one under way and one ready to start, each on a track of its own.
fn use_pulls(boss: TestClient, firm: Firm, name: Str) {
  choices = [1, 2, 3].map(track => {
    track_id = add_track(boss, "{name} siding {track}", 20)
    [0, 1].map(car => {
      mark = "{name.first_bytes(4).upper_ascii()} {track}{car}"
      bring_in(boss, track_id, firm.id, Kind.all[2 * track + car], [copy mark])
      (copy firm.id, ask_for(firm, [mark]))
    })
  })

  boss.send(Server.pulls.finish(boss.send(Server.pulls.start(choices[0]))))
  id = boss.send(Server.pulls.start(choices[1]))
  boss.send(Server.pulls.tick(id, 1))
  boss.send(Server.pulls.untick(id, Seen.of(1), 0))
  _ = boss.send(Server.pulls.preview(choices[2]))
  boss.send(Server.pulls.stop(boss.send(Server.pulls.start(choices[2]))))
}
