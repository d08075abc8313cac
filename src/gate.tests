import tasks
import test_tabs { css }
import server/scenarios { TestClient, kill, start }
import ./account { signed_in }
import ./main { play }
import ./tracks { add_track }
import ./yard

// The marks on a track, from the front.
pub fn marks_on(boss: TestClient, track_id: Str) -> List<Text> {
  boss.send(Server.yard.track(track_id)).cars.map(car => copy car.mark)
}

pub fn bring_in(boss: TestClient, track_id: Str, customer_id: Str, kind: Kind, marks: List<Text>) {
  front = Seen.of(marks_on(boss, track_id).first().map(mark => copy mark))
  boss.send(Server.gate.arrive(track_id, front, Arrival { customer_id, kind, marks }))
}

// Returns a yardmaster, an empty track for three cars, and a customer's id.
fn small_yard() -> (TestClient, Text, Text) {
  boss = signed_in("admin")
  (copy boss, add_track(boss, "East", 3), boss.send(Server.customers.add("Prairie Grain")))
}

test "the last car in is at the front, and only the front car can leave" with scenarios {
  play(() => {
    (boss, east, grain) = small_yard()
    bring_in(boss, east, grain, :boxcar, ["pg 1", "pg2"])
    bring_in(boss, east, grain, :tank_car, ["PG 003"])
    expect marks_on(boss, east) == ["PG 3", "PG 2", "PG 1"]

    expect boss.send(Server.gate.depart(east, Seen.of("PG 2"))) fails e
      and e.message == front_has_changed
    for mark in ["PG 3", "PG 2", "PG 1"] { boss.send(Server.gate.depart(east, Seen.of(mark))) }
    expect boss.send(Server.gate.depart(east, Seen.of("PG 1"))) fails e
      and e.message == "East is empty."
  })
}

test "an arrival with any mistake in it records no car, and says why" with scenarios {
  play(() => {
    (boss, east, grain) = small_yard()
    bring_in(boss, east, grain, :boxcar, ["PG 1"])
    west = add_track(boss, "West", 2)
    mistakes: List<(List<Text>, Text)> = [
      ([], "Enter at least one car's mark."),
      (["PG 2", "grain"], "“grain” isn't a reporting mark."),
      (["PG 2", "pg02"], "PG 2 is listed twice."),
      (["PG 2", "pg-1"], "PG 1 is already on East."),
      (["PG 2", "PG 3", "PG 4"], "West has room for 2 more cars."),
    ]

    for (marks, reason) in mistakes {
      expect bring_in(boss, west, grain, :boxcar, marks) fails e and e.message.starts_with(reason)
    }

    expect bring_in(boss, west, "nobody", :boxcar, ["PG 2"]) fails e
      and e.message == "Choose one of the yard's customers."
    expect marks_on(boss, west).is_empty()
  })
}

test "of three arrivals that are recorded at once, two are asked to look again" with scenarios {
  play(() => {
    simulate(only: [], () => {
      (boss, east, grain) = small_yard()
      replies = tasks.map_index(3, i => {
        arrival = Arrival { customer_id: grain, kind: :boxcar, marks: ["PG {i}"] }
        boss.post_call(Server.gate.arrive(east, Seen.of(none), arrival))
      })

      expect replies.count(reply => reply.status() == 200) == 1
      expect replies.count(reply => reply.contains(front_has_changed)) == 2
      expect marks_on(boss, east).size == 1
    })
  })
}

test "a departure that's sent again after a restart takes only one car" with scenarios {
  play(() => {
    (boss, east, grain) = small_yard()
    bring_in(boss, east, grain, :boxcar, ["PG 1", "PG 2", "PG 3"])
    same_call = boss.with_header("idempotency-key", "k1")
    same_call.send(Server.gate.depart(east, Seen.of("PG 3")))
    kill()
    start([])
    same_call.send(Server.gate.depart(east, Seen.of("PG 3")))
    expect marks_on(boss, east) == ["PG 2", "PG 1"]
  })
}

// ## Through the page

test "an arrival is drawn where it will stand, and is recorded once if its reply is lost"
    with scenarios, test_tabs {
  play(() => {
    (boss, east, grain) = small_yard()
    bring_in(boss, east, grain, :boxcar, ["PG 1"])
    tab = boss.open_tab("/tracks/{east}")
    tab.type("Whose cars", "Prairie Grain")
    tab.type("Type of car", "Tank car")
    tab.paste("Reporting marks", "tilx 2, tilx3,")
    expect tab.texts(css(".mark")) == ["TILX 3", "TILX 2", "PG 1"]

    tab.set_network(:lost_reply(1))
    tab.click("Record arrival")
    test_tabs.wait(10s)
    expect tab.texts(css(".mark")) == ["TILX 3", "TILX 2", "PG 1"]
    expect tab.texts(css("tbody td"))[..4] == ["TILX 3", "Tank car", "Prairie Grain", "0"]
    expect tab.texts(css("tbody td:nth-child(4)")) == ["0", "1", "2"]

    tab.paste("Reporting marks", "PG 4,")
    tab.click("Record arrival")
    expect tab.is_visible("East has room for 0 more cars.")
  })
}

test "a mark that's entered while an arrival is being saved is kept for the next"
    with scenarios, test_tabs {
  play(() => {
    (boss, east, _) = small_yard()
    tab = boss.open_tab("/tracks/{east}")
    tab.type("Whose cars", "Prairie Grain")
    tab.paste("Reporting marks", "PG 1,")
    tab.set_network(:late_request(5s))
    tab.click("Record arrival")
    tab.paste("Reporting marks", "PG 2,")
    test_tabs.wait(10s)
    expect marks_on(boss, east) == ["PG 1"] and tab.texts(css(".mark")) == ["PG 2", "PG 1"]
  })
}

test "a link asks before it throws away marks that aren't recorded" with scenarios, test_tabs {
  play(() => {
    (boss, east, _) = small_yard()
    tab = boss.open_tab("/tracks/{east}")
    tab.type("Whose cars", "Prairie Grain")
    tab.paste("Reporting marks", "PG 1, PG 2,")
    tab.click("Log")  // A test's tab says no to the question.
    expect tab.texts(css(".mark")) == ["PG 2", "PG 1"]

    tab.click("Record arrival")
    tab.click("Log")
    expect tab.address() == "/log"
  })
}

type Gesture = enter | record | record_slowly | pause | leave

test "each mark that's entered ends up on the track, in order" (gestures: [Gesture; 10])
    with scenarios, test_tabs {
  set_time_limit(2m)
  play(() => {
    (boss, _, _) = small_yard()
    west = add_track(boss, "West", 10)
    tab = boss.open_tab("/tracks/{west}")
    tab.type("Whose cars", "Prairie Grain")
    var entered = List<Text>()
    for gesture in gestures {
      is_unrecorded = tab.count(css("[data-look=arriving]")) > 0
      may_record = is_unrecorded and tab.count(css("form[aria-busy]")) == 0
      tab.set_network(if gesture is :record_slowly { :late_request(5s) } else { :ok })
      match gesture {
        :enter => {
          entered.push("PG {entered.size + 1}")
          tab.paste("Reporting marks", "PG {entered.size},")
        }
        :record | :record_slowly => if may_record { tab.click("Record arrival") }
        :pause => test_tabs.wait(10s)
        :leave => if may_record { tab.click("Log") }
      }
    }

    tab.set_network(:ok)
    test_tabs.wait(10s)
    if tab.count(css("[data-look=arriving]")) > 0 { tab.click("Record arrival") }
    expect marks_on(boss, west) == entered.reversed()
  })
}

test "the yard's search picks out cars by mark, type or customer" with scenarios, test_tabs {
  play(() => {
    (boss, east, grain) = small_yard()
    bring_in(boss, east, grain, :boxcar, ["PG 1", "PG 2"])
    bring_in(
      boss,
      add_track(boss, "West", 4),
      boss.send(Server.customers.add("Delta Oil")),
      :tank_car,
      ["DO 7"],
    )
    tab = boss.open_tab("/yard")
    expect tab.texts(css(".stats dd"))[..2] == ["3", "4"]
    expect tab.texts(css(".track-name small")) == ["2 of 3", "1 of 4"]
    tab.type("Find cars", each("do7", "tank", "delta oil"))
    expect tab.texts(css("[data-look=plain] .mark")) == ["DO 7"] and tab.is_visible("1 car found")
  })
}
