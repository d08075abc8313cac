// Follows "A first request" in README.md, step by step. If one of these changes, change the other.
import test_tabs { css }
import server/scenarios { wait }
import ./account { signed_in }
import ./main { play }
import ./moved_cars_screens { read_list }
import ./screens { column }

test "README's example goes from an empty yard to a charge" with scenarios, test_tabs {
  play(() => {
    tab = signed_in("admin").open_tab("/")
    for name in ["Track 1", "Track 2"] {
      tab.click("Add a track")
      tab.type("Name", name)
      tab.type("Cars it can hold", "10")
      tab.click("Add track")
    }

    tab.click("Customers")
    for name in ["Grain", "Oil"] {
      tab.click("Add a customer")
      tab.type("Company name", name)
      tab.click("Add customer")
    }

    for (track, customer, kind, marks) in [
      ("Track 1", "Grain", "Covered hopper", "GR 1"),
      ("Track 1", "Oil", "Tank car", "OIL 1, OIL 2, OIL 3"),
      ("Track 2", "Grain", "Covered hopper", "GR 2"),
      ("Track 2", "Oil", "Tank car", "OIL 4, OIL 5"),
    ] {
      tab.click("Yard")
      tab.click(css("a", text: track))
      tab.type("Whose cars", customer)
      tab.type("Type of car", kind)
      tab.type("Reporting marks", marks)
      tab.click("Record arrival")
    }

    tab.click("Customers")
    tab.click("Grain")
    expect column(tab, 1) == ["GR 2", "GR 1"] and column(tab, 4) == ["2", "3"]
    expect column(tab, 5) == ["$150.00", "$225.00"]

    tab.click("Any covered hopper")
    expect tab.texts(css(".chosen strong, .total > *"))
      == ["GR 2", "2 cars moved × $75.00", "$150.00"]
    tab.click("Request 1 car")
    tab.click("Send request")

    tab.click(css("nav a[href='/work']"))
    tab.click("Open Grain, request 1")
    expect tab.texts(css(".moves .order"))
      == ["Set aside OIL 5", "Set aside OIL 4", "Pull out GR 2", "Put back OIL 4", "Put back OIL 5"]

    tab.click("Start work")
    wait(1s)
    for number in 1..=5 { tab.click("Move {number} is made") }
    tab.click("Finish request")
    tab.click("Finish")
    expect tab.is_visible("Grain was charged $150.00.")

    tab.click("Charges")
    expect tab.texts(css(".stats dd"))[0] == "$150.00" and column(tab, 5) == ["2"]
    expect read_list(tab, "Grain, request 1") == ["Track 2", "OIL 5, Tank car", "OIL 4, Tank car"]
  })
}
