// The panel where a customer chooses cars, sees the fee and sends the request.
import test_tabs { BrowserTab, css }
import server/scenarios { wait }
import /share/cars { Kind }
import ./charges
import ./gate { bring_in }
import ./main { play }
import ./requests { ask_for, requests_of, with_long_track }
import ./tracks { add_track }
import ./work { carry_out }
import ./yards { mixed_yard, sample_yard }

// The cars that the panel names, and its total.
fn quoted(tab: BrowserTab) -> Text {
  "{tab.texts(css(".chosen strong")).join(", ")} for {tab.texts(css(".total strong")).join("")}"
}

test "the panel names the cheapest hoppers, and the drawing shows what's in their way"
    with scenarios, test_tabs {
  play(() => {
    tab = sample_yard().grain.clerk.open_tab("/")
    expect tab.texts(css(".kinds small")) == ["2 available, from $0.00", "4 available, from $75.00"]
    tab.click("Any covered hopper")
    expect quoted(tab) == "PG 11 for $75.00" and tab.is_visible("Track 1, behind 1")
    expect tab.count(css("[aria-label='Track 1'] [data-look=blocking]")) == 1

    tab.click("One more")
    expect quoted(tab) == "PG 21, PG 22 for $150.00" and tab.is_visible("2 cars moved × $75.00")
    expect tab.texts(css("[data-look=fetched] .mark")) == ["PG 21", "PG 22"]
    expect tab.count(css(".map [data-look=blocking]")) == 2

    tab.type("How many covered hoppers", "4")
    expect quoted(tab) == "PG 11, PG 21, PG 22, PG 23 for $225.00" and tab.is_disabled("One more")
    tab.type("How many covered hoppers", "5")
    expect tab.is_visible("You have 4 covered hoppers left to ask for.")
  })
}

test "two types are quoted as a whole, whichever comes first, and charged so"
    with scenarios, test_tabs {
  tank_car_first = each(true, false)
  play(() => {
    sample = mixed_yard()
    tab = sample.grain.clerk.open_tab("/")
    tab.click(if tank_car_first { "Any tank car" } else { "Any boxcar" })
    expect quoted(tab) == if tank_car_first { "TILX 1 for $150.00" } else { "BOX 1 for $150.00" }
    tab.click(if tank_car_first { "Any boxcar" } else { "Any tank car" })
    expect quoted(tab) == "BOX 1, TILX 2 for $150.00"

    tab.click("Request 2 cars")
    tab.click("Send request")
    asked = if tank_car_first { "1 tank car and 1 boxcar" } else { "1 boxcar and 1 tank car" }
    expect tab.texts(css(".request .muted"))[0].ends_with(" · Any {asked}")
    carry_out(sample.boss, sample.grain, 1)
    charges = sample.grain.clerk.send(Server.charges.of_customer(sample.grain.id, none)).charges
    expect charges.map(charge => "{charge.cars} for {charge.fee}") == ["BOX 1, TILX 2 for 150.00"]
  })
}

test "the fee and its button stay in the window while types are chosen" with scenarios, test_tabs {
  has_every_type = each(false, true)
  play(() => {
    sample = mixed_yard()
    if has_every_type {
      track_id = add_track(sample.boss, "Track 4", 8)
      for i, kind in Kind.all {
        bring_in(sample.boss, track_id, sample.grain.id, kind, ["PG {i}"])
      }
    }

    tab = sample.grain.clerk.open_tab("/")
    tab.resize(1280, 800)
    for kind in ["tank car", "boxcar", "flatcar"] {
      tab.click("Any {kind}")
      for part in [css(".total strong"), css("aside button.primary")] {
        box = tab.bounding_box(part)
        expect 0.0 < box.y and box.y + box.height <= 800.0
      }
    }
  })
}

// A fourth type is refused, and the reason takes the fee's place.
test "choosing one of eight types brings its number into view, clear of the fee"
    with scenarios, test_tabs {
  (width, height) = each((1280, 800), (390, 600))
  play(() => {
    sample = mixed_yard()
    track_id = add_track(sample.boss, "Track 4", 8)
    for i, kind in Kind.all {
      bring_in(sample.boss, track_id, sample.grain.id, kind, ["PG {i}"])
    }

    tab = sample.grain.clerk.open_tab("/")
    tab.resize(width, height)
    for kind in [Kind.boxcar, Kind.autorack, Kind.tank_car, Kind.reefer] {
      tab.click("Any {kind.label.lower_ascii()}")
      field = tab.bounding_box("How many {kind.plural}")
      expect 0.0 < field.y and field.y + field.height <= F64(height)
      expect field.y + field.height <= tab.bounding_box(css(".outcome")).y
      expect not field.overlaps(tab.bounding_box(css(".shell > header nav")))
    }
  })
}

test "dropping a type or changing its number chooses the whole set again"
    with scenarios, test_tabs {
  play(() => {
    tab = mixed_yard().grain.clerk.open_tab("/")
    for label in ["Any flatcar", "Any tank car", "Any boxcar"] { tab.click(label) }
    expect quoted(tab) == "FLAT 1, TILX 3, BOX 2 for $225.00"
    expect tab.texts(css(".kinds small")) == ["2 available", "3 available", "1 available"]
    tab.click(each("Leave out flatcars", "Any flatcar"))
    expect quoted(tab) == "BOX 1, TILX 2 for $150.00"
    tab.click(css("[aria-label='tank cars'] [aria-label='One more']"))
    expect quoted(tab) == "TILX 1, BOX 1, TILX 2 for $300.00"
    expect (tab.value("How many tank cars"), tab.value("How many boxcars")) == ("2", "1")

    tab.type("How many tank cars", "1")
    tab.type("How many boxcars", "3")
    expect tab.is_visible("You have 2 boxcars left to ask for.") and quoted(tab) == " for "
    tab.type("How many boxcars", each("", "300"))
    expect tab.is_visible("Ask for 1 or more of each type, and up to 30 in all.")
    tab.click("Leave out tank cars")
    expect tab.is_visible("Ask for 1 to 200 cars.") and quoted(tab) == " for "
  })
}

test "several types are chosen around the cars that were picked" with scenarios, test_tabs {
  play(() => {
    tab = mixed_yard().grain.clerk.open_tab("/")
    for label in ["Pick FLAT 1", "Any tank car", "Any boxcar"] { tab.click(label) }
    expect quoted(tab) == "FLAT 1, TILX 3, BOX 2 for $225.00"
  })
}

test "the panel gives the limits, and says that going past them can cost more"
    with scenarios, test_tabs {
  play(() => {
    tab = with_long_track().grain.clerk.open_tab("/")
    tab.click("Any tank car")
    tab.type("How many tank cars", "40")
    expect tab.is_visible("Request 40 cars") and quoted(tab).ends_with(" for $0.00")

    advice =
      "For a larger order, ask for part of it, keep those cars and go on. That can cost more."
    for label in ["Any boxcar", "Any flatcar", "Any reefer"] { tab.click(label) }
    tab.type("How many tank cars", "1")
    expect tab.is_visible("Ask for up to 3 types at once. {advice}") and quoted(tab) == " for "
    for label in ["Any flatcar", "Any reefer"] { tab.click(label) }
    tab.type("How many tank cars", "20")
    tab.type("How many boxcars", "11")
    expect tab.is_visible("Two or three types allow 30 cars in all, not counting picks. {advice}")
    expect quoted(tab) == " for "

    tab.type("How many boxcars", "10")
    expect tab.is_visible("Request 30 cars") and quoted(tab).ends_with(" for $1,500.00")
    expect tab.is_visible(
      "For a larger order. Kept cars aren't chosen again, so this can cost more."
    )
    tab.click("Keep these, and add more")
    tab.click("Any boxcar")
    expect tab.is_visible("Request 31 cars") and quoted(tab).ends_with(" for $1,500.00")
  })
}

test "a customer's own car in the way is charged unless it's fetched too"
    with scenarios, test_tabs {
  play(() => {
    tab = sample_yard().grain.clerk.open_tab("/")
    tab.click("Pick PG 12")
    expect quoted(tab) == "PG 12 for $225.00"
    tab.click("PG 11, Covered hopper")
    expect quoted(tab) == "PG 12, PG 11 for $150.00"
    tab.click("Leave out PG 12")
    expect quoted(tab) == "PG 11 for $75.00"
  })
}

test "a customer keeps one type's car and adds another's, and then cancels"
    with scenarios, test_tabs {
  play(() => {
    tab = sample_yard().grain.clerk.open_tab("/")
    tab.click("Any covered hopper")
    tab.click("Keep these, and add more")
    tab.click("Any boxcar")
    tab.type("Note for the yardmaster", "For Tuesday")
    tab.click("Request 2 cars")
    expect tab.is_visible("Fetch PG 11 and PG 41 for $75.00?")
    tab.set_network(each(:ok, :lost_reply(1)))
    tab.click("Send request")
    wait(10s)
    expect tab.texts(css("h3")) == ["Request 1"] and tab.texts(css(".mark")) == ["PG 11", "PG 41"]
    expect tab.texts(css(".fee > *")) == ["$75.00", "At most, for 1 car in the way"]
    expect tab.is_visible("“For Tuesday”")

    tab.click("Cars")
    expect tab.texts(css("[data-look=requested] .mark")) == ["PG 11", "PG 41"]
    expect not tab.is_visible("Pick PG 11")

    tab.click("Requests")
    tab.click("Cancel request 1")
    tab.click("Cancel it")
    expect tab.is_visible("No request is open.") and tab.is_visible("No charge")
  })
}

test "a fee that rises while the question is open isn't agreed to" with scenarios, test_tabs {
  play(() => {
    sample = sample_yard()
    tab = sample.grain.clerk.open_tab("/")
    tab.click("Pick PG 41")
    tab.click("Request 1 car")
    bring_in(sample.boss, sample.tracks[3], sample.oil.id, :tank_car, ["DO 6"])
    wait(3s)
    tab.click("Send request")
    expect tab.is_visible("The cars or the fee have just changed. Check them, and ask again.")
    expect quoted(tab) == "PG 41 for $75.00" and requests_of(sample.grain).open.is_empty()
  })
}

test "a note stays while the customer changes their mind about the cars" with scenarios, test_tabs {
  play(() => {
    tab = sample_yard().grain.clerk.open_tab("/")
    tab.click("Pick PG 41")
    tab.type("Note for the yardmaster", "For Tuesday")
    tab.click("Unpick PG 41")
    tab.click("Pick PG 11")
    expect tab.value("Note for the yardmaster") == "For Tuesday"
  })
}

test "a number of cars that can't be asked for isn't taken for the one before it"
    with scenarios, test_tabs {
  play(() => {
    tab = sample_yard().grain.clerk.open_tab("/")
    tab.click("Any covered hopper")
    tab.type("How many covered hoppers", "3")
    tab.type("How many covered hoppers", "300")
    expect tab.is_visible("Ask for 1 to 200 cars.") and not tab.is_visible("Request 3 cars")
    expect quoted(tab) == " for "
  })
}

// Each of these leaves the order without a quote for a while.
type Detour = other_type | no_type | too_many | unreadable | taken_by_colleague

test "what's sent is the note and the number that are in the fields" with scenarios, test_tabs {
  (detour, typed): (Detour, Text) = (each(Detour.all), each("2", "0", "201", "", "two"))
  play(() => {
    grain = sample_yard().grain
    (tab, how_many) = (grain.clerk.open_tab("/"), "How many covered hoppers")
    tab.click("Any covered hopper")
    tab.type("Note for the yardmaster", "For Tuesday")
    match detour {
      :other_type | :no_type => {
        tab.type(how_many, "")
        if detour is :other_type { tab.click("Any boxcar") }
        tab.click("Any covered hopper")
        tab.click("Any covered hopper")
        if detour is :other_type { tab.click("Any boxcar") }
        expect tab.value(how_many) == "1" and tab.is_visible("Request 1 car")
      }
      :too_many => tab.type(how_many, "5")
      :unreadable => tab.type(how_many, "x")
      :taken_by_colleague => {
        tab.click("Pick PG 41")
        _ = ask_for(grain, ["PG 41"])
        wait(3s)
        tab.click("Leave out PG 41")
      }
    }

    tab.type(how_many, typed)
    if typed != "2" {
      expect tab.is_visible("Ask for 1 to 200 cars.") and tab.count(css(".order form")) == 0
      return
    }

    tab.click("Request 2 cars")
    tab.click("Send request")
    sent = copy requests_of(grain).open.reversed()[0]
    expect (sent.note, sent.quote.cars.size) == ("For Tuesday", 2)
  })
}
