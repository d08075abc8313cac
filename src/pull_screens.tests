// A pull, as a yardmaster works it through the page.
import calls
import test_tabs { BrowserTab, css }
import server/scenarios { becomes_true, wait }
import ./charges { charged }
import ./gate { bring_in }
import ./main { play }
import ./pull_yard { pull_yard, the_four }
import ./pulls { queued, started, work_together }
import ./requests { ask_for }
import ./screens { decline }
import ./tracks { add_track }
import ./work

fn fee_rows(tab: BrowserTab) -> List<Text> {
  tab.texts(css("tbody td")).chunks(5).map(cells => cells.join(" | "))
}

const rows_of_the_four: List<Text> = [
  "Grain, request 1 | 1 | 2 | $150.00 | $150.00",
  "Grain, request 2 | 2 | 1 | $375.00 | $75.00",
  "Oil, request 1 | 1 | 4 | $450.00 | $300.00",
  "Oil, request 2 | 1 | 1 | $75.00 | $75.00",
]

const moves_of_the_four: List<Text> = [
  "Set aside LUM 1", "Set aside LUM 2", "Pull out GR 1", "Pull out GR 2", "Set aside OIL 1",
  "Set aside LUM 3", "Pull out OIL 2", "Put back LUM 3", "Put back OIL 1", "Put back LUM 2",
  "Put back LUM 1", "Set aside LUM 5", "Pull out OIL 3", "Pull out GR 3", "Put back LUM 5",
]

test "a request's screen leads to its pull, which is ticked off and finished"
    with scenarios, test_tabs {
  play(() => {
    yard = pull_yard()
    id = started(yard, the_four)
    tab = yard.boss.open_tab("/work/{yard.oil.id}/2")
    expect tab.texts(css("main button")) == []
    tab.click("Open the pull")
    expect tab.address() == "/pulls/{id}" and tab.is_visible("A pull of 4 requests")
    expect fee_rows(tab) == rows_of_the_four
      and tab.texts(css(".moves .order")) == moves_of_the_four
    expect tab.texts(css(".moves small")).filter(line => line.contains("request")) == [
      "For departure · Boxcar, Grain, request 1",
      "For departure · Boxcar, Grain, request 2",
      "For departure · Boxcar, Oil, request 1",
      "For departure · Boxcar, Oil, request 2",
      "For departure · Boxcar, Grain, request 2",
    ]

    tab.click("Move 13 is made")
    expect tab.texts(css(".stats dd")) == ["5", "5", "11", "13 of 15", "$600.00"]
    tab.click("Move 7 is made")
    expect tab.is_visible("6 of 15") and not tab.is_checked("Move 12 is made")

    colleague = yard.boss.open_tab("/pulls/{id}", browser: "shed")
    tab.click("Finish pull")
    expect tab.is_visible("This records 5 departures, and charges 4 requests $600.00 in all.")
    tab.click("Finish")
    expect tab.texts(css("h3")) == ["Grain, request 3"]
    expect becomes_true(
      5s,
      () => colleague.is_visible("This pull is done, and each of its requests has been charged."),
    )
  })
}

test "a pull's sheet has its customers' notes, and stopping it goes back to the queue"
    with scenarios, test_tabs {
  play(() => {
    yard = pull_yard()
    _ = ask_for(yard.lumber, ["LUM 6"], note: "Mind the load")
    id = started(yard, "L1 G3")
    tab = yard.boss.open_tab("/pulls/{id}")
    expect tab.is_visible("Mind the load")
      and tab.texts(css(".stats dd")) == ["2", "0", "1", "0 of 2", "$0.00"]
    tab.click("Stop pull")
    tab.click("Stop")
    expect tab.address() == "/work" and queued(yard) == "G1 G2 O1 O2 G3 L1"
    tab.visit("/pulls/{id}")
    expect tab.is_visible("This pull was stopped, and its requests went back to the queue.")
  })
}

test "a stop or a finish that's declined leaves the pull as it was" with scenarios, test_tabs {
  play(() => {
    yard = pull_yard()
    tab = yard.boss.open_tab("/pulls/{started(yard, "G1 O1")}")
    tab.click("Move 4 is made")
    tab.click("Stop pull")
    expect decline(tab) == [
      "Stop the pull?",
      "Only do this if every car is back where it was. All 2 requests will wait in the queue.",
    ]
    tab.click("Finish pull")
    expect decline(tab) == [
      "Have all the moves been made?",
      "This records 2 departures, and charges 2 requests $525.00 in all.",
    ]
    wait(5s)
    expect tab.texts(css(".stats dd")) == ["2", "5", "7", "4 of 12", "$525.00"]

    tab.click("Finish pull")
    tab.click("Finish")
    expect tab.is_visible("2 requests were charged $525.00 in all.")
    expect charged(yard.boss) == ["Grain 1: 150.00 for 2", "Oil 1: 375.00 for 5"]
  })
}

fn chosen(tab: BrowserTab) -> List<Text> { tab.texts(css(".request:has(:checked) h3")) }

test "a request is taken with all that are linked to it, seen as a pull and started"
    with scenarios, test_tabs {
  play(() => {
    yard = pull_yard()
    tab = yard.boss.open_tab("/work")
    expect tab.texts(css(".sharing li")) == [
      "Shares Track 1 with Grain request 2 and Oil request 1",
      "Shares Track 1 with Grain request 1 and Oil request 1",
      "Shares Track 2 with Oil request 2",
      "Shares Track 1 with Grain request 1 and Grain request 2",
      "Shares Track 2 with Grain request 2",
    ]

    tab.click("Choose with all that are linked to Grain, request 1")
    expect chosen(tab)
      == ["Grain, request 1", "Grain, request 2", "Oil, request 1", "Oil, request 2"]
    tab.click("See the pull")
    expect tab.texts(css(".stats dd")) == ["5", "5", "11", "0 of 15", "$600.00"]
    expect fee_rows(tab) == rows_of_the_four
      and tab.texts(css(".moves .order")) == moves_of_the_four
    expect tab.count(css(".moves input")) == 0 and queued(yard) == "G1 G2 O1 O2 G3"

    tab.click("Start pull")
    expect tab.is_visible("Being fetched") and queued(yard) == "G1* G2* O1* O2* G3"
    pull = tab.address()
    tab.click(css("nav a[href='/work']"))
    expect tab.count(css("input")) == 1 and tab.count(css(".sharing, .choice-bar")) == 0
    tab.click("Open the pull of Oil, request 1")
    expect tab.address() == pull
  })
}

test "requests are chosen singly, and the pull follows the yard until it starts"
    with scenarios, test_tabs {
  play(() => {
    yard = pull_yard()
    tab = yard.boss.open_tab("/work")
    tab.click("Choose Grain, request 2")
    expect tab.is_visible("1 request chosen") and tab.is_disabled("See the pull")
    for title in ["Oil, request 1", "Grain, request 1", "Oil, request 1"] {
      tab.click("Choose {title}")
    }

    tab.click("See the pull")
    expect tab.texts(css(".stats dd")) == ["3", "4", "6", "0 of 11", "$300.00"]

    bring_in(yard.boss, yard.tracks[0], yard.lumber.id, :flatcar, ["LUM 7", "LUM 8"])
    expect becomes_true(
      5s,
      () => tab.texts(css(".stats dd")) == ["3", "6", "10", "0 of 15", "$300.00"],
    )
    _ = work.begin(yard.boss, yard.oil, 2)
    expect becomes_true(
      5s,
      () => tab.is_visible("A crew is working Track 2, so this pull can't start yet."),
    )
    wait(1s)
    tab.click("Start pull")
    expect tab.screen().contains("A crew is working Track 2. Finish or stop that request first.")

    tab.click("Change the choice")
    expect chosen(tab) == ["Grain, request 1", "Grain, request 2"]
    tab.click("Clear")
    expect chosen(tab) == []
  })
}

test "a request that's being worked links nothing" with scenarios, test_tabs {
  play(() => {
    yard = pull_yard()
    _ = work.begin(yard.boss, yard.grain, 2)
    tab = yard.boss.open_tab("/work")
    expect tab.texts(css(".sharing li"))
      == ["Shares Track 1 with Oil request 1", "Shares Track 1 with Grain request 1"]
    tab.click("Choose Grain, request 3")
    tab.click("Choose with all that are linked to Oil, request 1")
    expect chosen(tab) == ["Grain, request 1", "Oil, request 1", "Grain, request 3"]
  })
}

test "a chosen request that's canceled is named, and left out only when the yardmaster says so"
    with scenarios, test_tabs {
  play(() => {
    yard = pull_yard()
    tab = yard.boss.open_tab("/work")
    tab.click("Choose with all that are linked to Oil, request 2")
    tab.click("See the pull")
    yard.oil.clerk.send(Server.requests.cancel(yard.oil.id, 2, ""))
    expect becomes_true(5s, () => tab.is_visible("Oil, request 2 has been canceled."))
    expect tab.is_disabled("Start pull")
    wait(1s)
    tab.click("Leave it out")
    expect tab.texts(css(".stats dd")) == ["4", "6", "10", "0 of 16", "$600.00"]
    tab.click("Start pull")
    expect queued(yard) == "G1* G2* O1* G3"
  })
}

test "several chosen requests that are canceled are each named, and left out together"
    with scenarios, test_tabs {
  play(() => {
    yard = pull_yard()
    tab = yard.boss.open_tab("/work")
    tab.click("Choose with all that are linked to Grain, request 1")
    tab.click("See the pull")
    for number in [1, 2] {
      yard.oil.clerk.send(Server.requests.cancel(yard.oil.id, number, ""))
    }

    expect becomes_true(5s, () => tab.count(css(".alert p")) == 2)
    expect tab.texts(css(".alert p"))
      == ["Oil, request 1 has been canceled.", "Oil, request 2 has been canceled."]
    wait(1s)
    tab.click("Leave them out")
    expect tab.texts(css(".stats dd")) == ["3", "4", "6", "0 of 11", "$300.00"]
    expect fee_rows(tab) == [
      "Grain, request 1 | 1 | 2 | $150.00 | $150.00",
      "Grain, request 2 | 2 | 2 | $375.00 | $150.00",
    ]
  })
}

// Each of Lumber's seven requests has a car on each of twelve more tracks, behind three of Oil's.
test "a long pull is drawn a part at a time, and printed whole" with scenarios, test_tabs {
  set_time_limit(2m)
  play(() => {
    yard = pull_yard()
    for track in 10..22 {
      id = add_track(yard.boss, "Track {track}", 10)
      bring_in(yard.boss, id, yard.lumber.id, :flatcar, List.filled_by(7, i => "LUM {track}{i}"))
      bring_in(yard.boss, id, yard.oil.id, :tank_car, List.filled_by(3, i => "OIL {track}{i}"))
    }

    for i in 0..7 {
      _ = ask_for(yard.lumber, List.filled_by(12, track => "LUM {10 + track}{i}"))
    }

    work_together(yard, "G1 G2 G3 O1 O2")
    tab = yard.boss.open_tab("/work")
    lines = tab.texts(css(".sharing li"))
    expect lines[0].starts_with("Shares Track 10 with Lumber request 2, Lumber request 3,")
    expect lines[0].ends_with("Lumber request 6, and 1 more") and lines[5] == "Shares 7 more tracks"

    tab.visit("/pulls/{started(yard, "L1 L2 L3 L4 L5 L6 L7")}")
    expect tab.is_visible("0 of 156") and tab.count(css(".moves li")) < 156
    tab.set_printing(true)
    expect tab.texts(css(".move-number")) == List.filled_by(156, i => "{i + 1}")
    expect fee_rows(tab).size == 7
  })
}
