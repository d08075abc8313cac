import tasks
import server/scenarios { TestClient }
import /share/cars { Kind }
import ./customers { Firm }
import ./gate { bring_in }
import ./main { play }
import ./tracks { add_track }
import ./yards { Sample, mixed_yard, sample_yard }

pub fn any_hoppers(count: Int) -> Order {
  Order { any_of: [AnyOf { kind: :covered_hopper, count }] }
}

// The call that the firm's page would send for this order, as the yard is now.
pub fn placing(firm: Firm, order: Order, note: Text = "") -> calls.ExportCall<Int> {
  holdings = firm.clerk.send(Server.portal.view_of(firm.id))
  plan = quotes.plan(holdings, order) catch problem { fail calls.invalid(problem.message()) }
  Server.requests.place(firm.id, order, Seen.of(plan.quote), note)
}

pub fn ask_for(firm: Firm, picks: List<Text>, note: Text = "") -> Int {
  firm.clerk.send(placing(firm, Order { picks }, note: note))
}

pub fn requests_of(firm: Firm) -> RequestList {
  firm.clerk.send(Server.requests.list(firm.id, none))
}

fn summary(request: ShownRequest) -> Text {
  "{request.number}: {request.quote.cars.map(car => copy car.mark).join(", ")} for {request.quote.fee()}"
}

test "asking for any hopper again and again gets the next cheapest, until none is left"
    with scenarios {
  play(() => {
    sample = sample_yard()
    _ = ask_for(sample.oil, ["DO 5"])
    too_many = placing(sample.grain, any_hoppers(3))
    for count in [1, 1] {
      _ = sample.grain.clerk.send(placing(sample.grain, any_hoppers(count)))
    }

    expect requests_of(sample.grain).open.map(summary)
      == ["1: PG 11 for 75.00", "2: PG 21 for 150.00"]
    expect sample.grain.clerk.send(too_many) fails e
      and e.message == "You have 2 covered hoppers left to ask for."
  })
}

fn asking(types: [(Kind, Int)]) -> Order {
  Order { any_of: types.map(((kind, count)) => AnyOf { kind, count }) }
}

test "a tie between sets is settled the same way whichever type comes first" with scenarios {
  order = asking(each([(:tank_car, 1), (:boxcar, 1)], [(:boxcar, 1), (:tank_car, 1)]))
  play(() => {
    grain = mixed_yard().grain
    _ = ask_for(grain, ["TILX 2"])
    _ = grain.clerk.send(placing(grain, order))
    expect summary(requests_of(grain).open[1]) == "2: TILX 1, BOX 1 for 300.00"
  })
}

// The mixed yard, and a track on which Grain has 40 tank cars in front of 40 boxcars and a reefer.
pub fn with_long_track() -> Sample {
  sample = mixed_yard()
  track_id = add_track(sample.boss, "Track 4", 81)
  for (kind, letters, count) in [
    (Kind.reefer, "COLD", 1),
    (:boxcar, "BOX", 40),
    (:tank_car, "TILX", 40),
  ] {
    marks = List.filled_by(count, n => "{letters} {100 + n}")
    bring_in(sample.boss, track_id, sample.grain.id, kind, marks)
  }

  sample
}

test "the server refuses an order that's past a limit, is short or gives a type twice"
    with scenarios {
  play(() => {
    grain = with_long_track().grain
    refusals: List<(Order, Text)> = [
      (
        asking([(:tank_car, 20), (:boxcar, 11)]),
        "Two or three types allow 30 cars in all, not counting picks.",
      ),
      (
        asking([(:tank_car, 1), (:boxcar, 1), (:flatcar, 1), (:reefer, 1)]),
        "Ask for up to 3 types at once.",
      ),
      (asking([(:tank_car, 1), (:tank_car, 1)]), "Ask for each type only once."),
      (asking([(:tank_car, 1), (:flatcar, 2)]), "You have 1 flatcar left to ask for."),
    ]

    agreed = Seen.of(Quote { cars: [], moved: 0, rate: 75 })
    for (order, message) in refusals {
      expect grain.clerk.send(Server.requests.place(grain.id, order, agreed, "")) fails e
        and e.message == message
    }

    // The boxcars are behind all 40 tank cars, of which 20 are fetched.
    _ = grain.clerk.send(placing(grain, asking([(:tank_car, 20), (:boxcar, 10)])))
    expect requests_of(grain).open.map(it => (it.quote.cars.size, it.quote.moved)) == [(30, 20)]
  })
}

test "a request is refused if its fee isn't the one that was shown" with scenarios {
  play(() => {
    sample = sample_yard()
    (grain, order) = (sample.grain, Order { picks: ["PG 12"] })
    stale = placing(grain, order)
    bring_in(sample.boss, sample.tracks[0], sample.oil.id, :tank_car, ["DO 6"])
    expect grain.clerk.send(stale) fails e and e.message.starts_with("The cars or the fee have")

    forged = Quote { cars: [cars.Car { mark: "PG 12", kind: :boxcar }], moved: 4, rate: 1 }
    expect grain.clerk.send(Server.requests.place(grain.id, order, Seen.of(forged), "")) fails _
    expect requests_of(grain).open.is_empty()
  })
}

test "another's car is refused in the same words as one that isn't here" with scenarios {
  play(() => {
    grain = sample_yard().grain
    mark: Text = each("DO 1", "DO 9")
    quote = Seen.of(Quote { cars: [], moved: 0, rate: 75 })
    expect grain.clerk.send(
      Server.requests.place(grain.id, Order { picks: [copy mark] }, quote, "")
    ) fails e and e.message == "{mark} isn't one of your cars that can be asked for."
  })
}

test "another customer can't ask for my cars, or see or cancel my requests" with scenarios {
  play(() => {
    sample = sample_yard()
    (grain, outsider) = (sample.grain, sample.oil.clerk)
    number = ask_for(grain, ["PG 11"])
    expect outsider.send(placing(grain, any_hoppers(1))) fails e and e.kind is :not_found
    expect outsider.send(Server.requests.list(grain.id, none)) fails e and e.kind is :not_found
    expect outsider.send(Server.requests.cancel(grain.id, number, "")) fails e
      and e.kind is :not_found
  })
}

test "when three people ask for one car at once, one of them gets it" with scenarios {
  play(() => {
    simulate(only: [], () => {
      sample = sample_yard()
      call = placing(sample.grain, any_hoppers(1))
      askers: List<TestClient> = [
        copy sample.boss,
        copy sample.grain.clerk,
        copy sample.grain.clerk,
      ]
      replies = tasks.map_index(3, i => askers[i].post_call(call))
      expect replies.count(reply => reply.status() == 200) == 1
      expect requests_of(sample.grain).open.map(summary) == ["1: PG 11 for 75.00"]
    })
  })
}

test "a requested car can't depart or be asked for again until the request is canceled"
    with scenarios {
  play(() => {
    sample = sample_yard()
    grain = sample.grain
    asking = placing(grain, Order { picks: ["PG 41"] })
    number = grain.clerk.send(asking)
    departing = Server.gate.depart(sample.tracks[3], Seen.of("PG 41"))
    expect grain.clerk.send(asking) fails e and e.message.starts_with("PG 41 isn't one of")
    expect sample.boss.send(departing) fails e
      and e.message.starts_with("PG 41 has been asked for.")

    canceling = Server.requests.cancel(grain.id, number, "")
    grain.clerk.send(canceling)
    expect grain.clerk.send(canceling) fails e and e.message == "That request has been canceled."
    sample.boss.send(departing)
  })
}

test "ended requests come a page at a time, and an old open one is always listed" with scenarios {
  play(() => {
    grain = sample_yard().grain
    _ = ask_for(grain, ["PG 11"])
    for _ in 0..22 {
      grain.clerk.send(Server.requests.cancel(grain.id, ask_for(grain, ["PG 41"]), ""))
    }

    first = requests_of(grain)
    expect first.open.size == 1 and first.ended.size == 20 and first.ended[0].number == 23
    expect grain.clerk.send(Server.requests.list(grain.id, first.older)).ended.map(it => it.number)
      == [3, 2]
  })
}
