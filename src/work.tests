import tasks
import test_tabs { css }
import server/scenarios { TestClient, becomes_true, kill, wait }
import ./charges { charged }
import ./customers { Firm }
import ./gate { bring_in, marks_on }
import ./main { play }
import ./people { invited }
import ./pull_yard { pull_yard }
import ./requests { ask_for, requests_of }
import ./screens { decline }
import ./yards { mixed_yard, sample_yard }

pub fn begin(boss: TestClient, firm: Firm, number: Int) -> Attempt {
  boss.send(Server.work.start(firm.id, number))
  boss.send(Server.work.sheet(firm.id, number)).attempt else panic("it has started")
}

pub fn carry_out(boss: TestClient, firm: Firm, number: Int) {
  boss.send(Server.work.finish(begin(boss, firm, number)))
}

test "fetched cars leave, the rest keep their order, and each blocker is charged once"
    with scenarios {
  play(() => {
    sample = sample_yard()
    carry_out(sample.boss, sample.grain, ask_for(sample.grain, ["PG 11", "PG 12", "PG 22"]))
    expect marks_on(sample.boss, sample.tracks[0]) == ["DO 1", "DO 2"]
    expect marks_on(sample.boss, sample.tracks[1]) == ["DO 3", "DO 4", "PG 21", "PG 23"]
    expect charged(sample.boss) == ["Prairie Grain 1: 375.00 for 5"]
  })
}

test "a car that's buried after the request costs no more, and one that's uncovered costs less"
    with scenarios {
  play(() => {
    sample = sample_yard()
    (buried, uncovered) = (ask_for(sample.grain, ["PG 11"]), ask_for(sample.grain, ["PG 21"]))
    bring_in(sample.boss, sample.tracks[0], sample.oil.id, :tank_car, ["DO 6", "DO 7"])
    carry_out(sample.boss, sample.oil, ask_for(sample.oil, ["DO 4"]))
    for number in [buried, uncovered] { carry_out(sample.boss, sample.grain, number) }
    expect charged(sample.boss) == [
      "Delta Oil 1: 75.00 for 1",
      "Prairie Grain 1: 75.00 for 3",
      "Prairie Grain 2: 75.00 for 1",
    ]
  })
}

test "nothing else happens on a track while it's worked" with scenarios {
  play(() => {
    sample = sample_yard()
    (boss, grain, oil) = (sample.boss, sample.grain, sample.oil)
    (number, rival) = (ask_for(grain, ["PG 11"]), ask_for(oil, ["DO 2", "DO 5"]))
    attempt = begin(sample.boss, grain, number)
    busy = "A crew is working Track 1. Finish or stop that request first."
    expect bring_in(boss, sample.tracks[0], oil.id, :tank_car, ["DO 6"]) fails e
      and e.message == busy
    expect boss.send(Server.gate.depart(sample.tracks[0], calls.Seen.of("DO 1"))) fails e
      and e.message == busy
    expect boss.send(Server.work.start(oil.id, rival)) fails e and e.message == busy
    expect grain.clerk.send(Server.requests.cancel(grain.id, number, "")) fails e
      and e.message == "Work on that request has already started."
    bring_in(boss, sample.tracks[1], oil.id, :tank_car, ["DO 6"])

    boss.send(Server.work.stop(attempt))
    carry_out(sample.boss, oil, rival)
  })
}

// The list goes by the tracks' names, so a new name would put other moves under the crew's ticks.
test "a track isn't renamed while it's worked" with scenarios, test_tabs {
  play(() => {
    sample = sample_yard()
    boss = sample.boss
    attempt = begin(boss, sample.grain, ask_for(sample.grain, ["PG 11", "PG 41"]))
    boss.send(Server.work.tick(attempt, 1))
    sheet = boss.send(Server.work.sheet(sample.grain.id, 1))
    was = tracks.TrackDetails { name: "Track 1", capacity: 8 }
    renaming = Server.tracks.change(sample.tracks[0], calls.Edit.of(was, tracks.TrackDetails {
      ..was,
      name: "Track 9",
    }))

    reply = boss.post_call(renaming)
    expect boss.send(Server.work.sheet(sample.grain.id, 1)).list.map(it => copy it.moves)
      == sheet.list.map(it => copy it.moves)
    expect reply.contains("A crew is working Track 1.")
    expect boss.open_tab("/tracks/{sample.tracks[0]}").is_disabled("Edit track")

    boss.send(Server.work.finish(attempt))
    expect boss.send(renaming).name == "Track 9"
  })
}

test "a finish from before the work was stopped doesn't count" with scenarios {
  play(() => {
    sample = sample_yard()
    number = ask_for(sample.grain, ["PG 11"])
    first = begin(sample.boss, sample.grain, number)
    sample.boss.send(Server.work.stop(first))
    expect sample.boss.send(Server.work.finish(first)) fails e
      and e.message == "Work on that request hasn't started."
    second = begin(sample.boss, sample.grain, number)
    expect sample.boss.send(Server.work.finish(first)) fails e
      and e.message.starts_with("That work was stopped")
    expect sample.boss.send(Server.work.tick(second, 4)) fails e
      and e.message.starts_with("The list doesn't have")
  })
}

test "a customer can't see the moves, or start or finish the work" with scenarios {
  play(() => {
    sample = sample_yard()
    (grain, clerk) = (sample.grain, sample.grain.clerk)
    number = ask_for(grain, ["PG 11"])
    expect clerk.send(Server.work.sheet(grain.id, number)) fails e and e.kind is :forbidden
    expect clerk.send(Server.work.start(grain.id, number)) fails e and e.kind is :forbidden
    expect clerk.send(Server.work.finish(begin(sample.boss, grain, number))) fails e
      and e.kind is :forbidden
  })
}

test "of a start and a cancel at the same moment, only one happens" with scenarios {
  play(() => {
    simulate(only: [], () => {
      sample = sample_yard()
      (grain, number) = (sample.grain, ask_for(sample.grain, ["PG 11"]))
      replies = tasks.map_index(2, i => if i == 0 {
        sample.boss.post_call(Server.work.start(grain.id, number))
      } else {
        grain.clerk.post_call(Server.requests.cancel(grain.id, number, ""))
      })

      expect replies.count(reply => reply.status() == 200) == 1
      expect requests_of(grain).open.is_empty() == (replies[1].status() == 200)
    })
  })
}

test "work outlasts a restart, and two people who finish it at once charge once" with scenarios {
  play(() => {
    sample = sample_yard()
    attempt = begin(sample.boss, sample.grain, ask_for(sample.grain, ["PG 11"]))
    sample.boss.send(Server.work.tick(attempt, 2))
    kill()
    scenarios.start([])
    expect sample.boss.send(Server.work.sheet(sample.grain.id, 1)).moves_done == 2
    replies = tasks.map_index(2, _ => sample.boss.post_call(Server.work.finish(attempt)))
    expect replies.count(reply => reply.contains("That request is already done.")) == 1
    expect charged(sample.boss) == ["Prairie Grain 1: 75.00 for 1"]
  })
}

test "a request is finished whole, and once, even if the server crashes or its disk fails"
    with scenarios {
  play(() => {
    sample = sample_yard()
    finishing =
      Server.work.finish(begin(sample.boss, sample.grain, ask_for(sample.grain, ["PG 11"])))
    same_call = sample.boss.with_header("idempotency-key", "finish")
    _ = simulate(() => same_call.post_call(finishing))
    same_call.send(finishing)
    expect charged(sample.boss) == ["Prairie Grain 1: 75.00 for 1"]
    expect marks_on(sample.boss, sample.tracks[0]) == ["DO 1", "DO 2", "PG 12"]
  })
}

// ## Through the page

test "a yardmaster works through the list of moves, and the customer sees it happen"
    with scenarios, test_tabs {
  play(() => {
    sample = sample_yard()
    _ = ask_for(sample.grain, ["PG 41", "PG 11", "PG 12"])
    _ = ask_for(sample.oil, ["DO 4"])
    customer =
      sample.grain.clerk.open_tab("/customers/{sample.grain.id}/requests", browser: "office")
    tab = sample.boss.open_tab("/work")
    expect tab.texts(css("h3")) == ["Prairie Grain, request 1", "Delta Oil, request 1"]
    expect tab.texts(css(".count")) == ["2"] and tab.is_visible("3 moves on Track 2")

    expect tab.is_visible("7 moves on 2 tracks")
    expect tab.texts(css(".request a")) == ["Open request", "Open request"]
    tab.click("Open Prairie Grain, request 1")
    expect tab.texts(css(".moves .order")) == [
      "Set aside DO 1", "Pull out PG 11", "Set aside DO 2", "Pull out PG 12", "Put back DO 2",
      "Put back DO 1", "Pull out PG 41",
    ]
    expect tab.texts(css("[data-look=blocking] .mark")) == ["DO 1", "DO 2"]

    tab.click("Start work")
    expect becomes_true(5s, () => customer.is_visible("Being fetched"))
    expect not customer.is_visible("Cancel request 1")
    tab.click("Move 5 is made")
    expect tab.texts(css(".stats dd")) == ["3", "2", "5 of 7", "$150.00"]
    expect tab.texts(css("[data-look=faded] .mark")) == ["DO 1", "PG 11", "PG 12"]
    tab.click("Move 7 is made")
    tab.click("Move 7 is made")
    expect tab.is_visible("6 of 7")

    tab.click("Finish request")
    expect tab.is_visible("This records 3 departures, and charges Prairie Grain $150.00.")
    tab.click("Finish")
    expect tab.texts(css("h3")) == ["Delta Oil, request 1"]
    expect becomes_true(5s, () => customer.is_visible("Done"))
    expect customer.texts(css(".fee > *"))[..2] == ["$150.00", "2 cars moved"]
  })
}

test "a request shows who asked for it, wherever it's shown" with scenarios, test_tabs {
  play(() => {
    grain = mixed_yard().grain
    (yardmaster, _) = invited("cy", :yardmaster)
    _ = ask_for(grain, ["TILX 1"])
    _ = ask_for(Firm { ..grain, clerk: yardmaster }, ["BOX 1"])

    own = grain.clerk.open_tab("/customers/{grain.id}/requests", browser: "office")
    tab = yardmaster.open_tab("/work")
    for lines in [own.texts(css(".request .muted")), tab.texts(css(".request .muted"))] {
      expect lines.map(line => "{line.cut_text(" · ").0}")
        == ["Asked for by ann", "Asked for by cy"]
    }

    for (number, name) in [(1, "ann"), (2, "cy")] {
      tab.visit("/work/{grain.id}/{number}")
      expect tab.texts(css("hgroup p"))[0].ends_with("Asked for by {name}")
    }
  })
}

test "a tick or an untick that arrives late doesn't wipe a colleague's ticks"
    with scenarios, test_tabs {
  play(() => {
    sample = sample_yard()
    attempt = begin(sample.boss, sample.grain, ask_for(sample.grain, ["PG 12"]))
    sample.boss.send(Server.work.tick(attempt, 1))
    tab = sample.boss.open_tab("/work/{sample.grain.id}/1")
    tab.set_network(:late_request(5s))
    tab.click(each("Move 2 is made", "Move 1 is made"))
    tab.set_network(:ok)
    sample.boss.send(Server.work.tick(attempt, 4))
    wait(20s)
    expect tab.texts(css(".stats dd"))[2] == "4 of 7"
    expect tab.is_checked("Move 1 is made") and tab.is_checked("Move 4 is made")
  })
}

test "the list follows the track until work starts, and the fee keeps to the quote"
    with scenarios, test_tabs {
  play(() => {
    sample = sample_yard()
    _ = ask_for(sample.grain, ["PG 11"])
    tab = sample.boss.open_tab("/tracks/{sample.tracks[0]}")
    tab.type("Whose cars", "Delta Oil")
    tab.type("Reporting marks", "DO 6")
    expect tab.has_text(css("form"), "An arrival here buries 1 requested car.")
    tab.click("Record arrival")

    tab.visit("/work/{sample.grain.id}/1")
    expect tab.texts(css(".stats dd")) == ["1", "2", "0 of 5", "$75.00"]
    tab.click("Start work")
    tab.visit("/yard")
    expect tab.count(css(".badge", text: "Crew at work")) == 1
    expect tab.texts(css(".stats dd")) == ["12", "20", "1"]
    expect tab.texts(css("[data-look=requested] .mark")) == ["PG 11"]

    tab.visit("/work/{sample.grain.id}/1")
    tab.click("Stop work")
    tab.click("Stop")
    wait(1s)
    tab.click("Cancel request 1")
    tab.type("Reason", "Bad wheel")
    tab.click("Cancel it")
    expect requests_of(sample.grain).ended[0].progress is :canceled(_, "Admin", "Bad wheel")
  })
}

test "a fee that has fallen since the quote is shown as it's charged" with scenarios, test_tabs {
  play(() => {
    sample = sample_yard()
    _ = ask_for(sample.grain, ["PG 21"])
    sample.boss.send(Server.gate.depart(sample.tracks[1], calls.Seen.of("DO 3")))
    tab = sample.boss.open_tab("/work/{sample.grain.id}/1")
    expect tab.is_visible("Fee (quoted at $150.00)") and tab.texts(css(".stats dd"))[3] == "$75.00"
    tab.click("Start work")
    wait(1s)
    tab.click("Finish request")
    expect tab.is_visible("This records 1 departure, and charges Prairie Grain $75.00.")
    tab.click("Finish")
    expect tab.is_visible("Nobody is waiting for a car.")
    tab.visit("/customers/{sample.grain.id}/requests")
    expect tab.texts(css(".fee > *"))[..2] == ["$75.00", "1 car moved, and 2 quoted"]
  })
}

test "a stop or a finish that's declined changes nothing, and nor does a stale untick"
    with scenarios, test_tabs {
  play(() => {
    yard = pull_yard()
    attempt = begin(yard.boss, yard.grain, 2)
    tab = yard.boss.open_tab("/work/{yard.grain.id}/2")
    tab.click("Move 4 is made")
    tab.click("Stop work")
    expect decline(tab) == [
      "Stop work?",
      "Only do this if every car is back where it was. The request will wait in the queue.",
    ]
    tab.click("Finish request")
    expect decline(tab)
      == ["Have all the moves been made?", "This records 2 departures, and charges Grain $375.00."]
    expect yard.boss.send(Server.work.untick(attempt, Seen.of(3), 2)) fails e
      and e.message == "The ticks have just changed. Check them, and try again."
    wait(5s)
    expect tab.texts(css(".stats dd")) == ["2", "5", "4 of 12", "$375.00"]

    tab.click("Finish request")
    tab.click("Finish")
    expect tab.is_visible("Grain was charged $375.00.")
    expect charged(yard.boss) == ["Grain 2: 375.00 for 5"]
  })
}

test "the queue's moves follow the yard, and its fees keep to the quotes"
    with scenarios, test_tabs {
  play(() => {
    yard = pull_yard()
    tab = yard.boss.open_tab("/work")
    bring_in(yard.boss, yard.tracks[2], yard.lumber.id, :boxcar, ["LUM 7"])
    carry_out(yard.boss, yard.grain, 1)
    expect becomes_true(5s, () => tab.count(css(".request")) == 4)
    expect tab.texts(css(".way-in + small"))
      == ["10 moves on 2 tracks", "11 moves on Track 1", "3 moves on Track 2", "5 moves on Track 3"]
    expect tab.texts(css(".fee > strong")) == ["$375.00", "$450.00", "$75.00", "$75.00"]
  })
}
