// Starts this build on the data of one that kept no record of moved cars.
import test_tabs { css }
import server/scenarios
import ./account { signed_in }
import ./customers
import ./main { play }
import ./moved_cars_screens { read_list }
import ./pulls
import ./work

// That build saved this, in the yard that moved_cars.tests starts from. Grain's first request, for
// GR 3, is done, and so is Oil's for OIL 1. Grain's second, for GR 7, is being worked. Its third
// and fourth, for GR 2 and GR 5, are in a pull.
const journal: [u8] = embed "upgrade.journal"

test "a request that was finished before the upgrade says so, and work under way gets its list"
    with scenarios, test_tabs {
  play(files: [("data/state.1", journal)], () => {
    boss = signed_in("admin")
    [grain, oil] = boss.send(Server.customers.list()).map(it => copy it.id) else panic("it has two")
    boss.send(
      Server.work.finish(
        boss.send(Server.work.sheet(grain, 2)).attempt else panic("it's being worked")
      )
    )
    boss.send(
      Server.pulls.finish(
        boss.send(Server.work.sheet(grain, 3)).pull_id else panic("it's in a pull")
      )
    )

    tab = boss.open_tab("/customers/{grain}/requests")
    expect tab.texts(css(".fee > strong")) == ["$75.00", "$75.00", "$75.00", "$150.00"]
    expect tab.is_visible("2 cars moved")
    lost = "The cars weren't recorded, since this request was finished before lists were kept."
    expect read_list(tab, "request 1") == [lost]
    expect read_list(tab, "request 2") == ["Track 2", "GR 6, Boxcar"]
    expect read_list(tab, "request 3") == ["Track 1", "GR 1, Boxcar"]
    expect read_list(tab, "request 4") == ["Track 1", "GR 4, Boxcar"]

    tab.visit("/charges?month=2027-01")
    expect read_list(tab, "Grain, request 1") == [lost]
    expect read_list(tab, "Oil, request 1") == ["No cars were moved."]
    tab.visit("/customers/{oil}/requests")
    expect read_list(tab, "request 1") == ["No cars were moved."]
  })
}
