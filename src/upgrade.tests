// Starts this build on data that earlier ones saved.
import calls { Edit, Seen }
import test_tabs { css }
import time { YearMonth }
import server/scenarios
import ./account { signed_in }
import ./customers { with_clerk }
import ./gate { bring_in }
import ./main { play_with_files }
import ./mistakes { expect_hidden, hidden_stay, log_of }
import ./moved_cars_screens { read_list }
import ./pulls
import ./requests { ask_for, requests_of }
import ./tracks { TrackDetails }
import ./work { carry_out }
import ./yard
import ./corrections
import ./portal
import ./yards { Sample }

// A build that kept no record of moved cars saved this, starting from `grain_yard`.
// Grain's first request, for GR 3, is done, and so is Oil's for OIL 1. Grain's second, for
// GR 7, is being worked. Its third and fourth, for GR 2 and GR 5, are in a pull.
const journal: [u8] = embed "upgrade.journal"

test "a request that was finished before the upgrade says so, and work under way gets its list"
    with scenarios, test_tabs {
  play_with_files([("data/state.1", journal)], () => {
    boss = signed_in("admin")
    [grain, oil] = boss.send(Server.customers.list()).map(it => copy it.id) else panic("it has two")
    boss.send(
      Server.work.finish(
        boss.send(Server.work.sheet(grain, 2)).attempt else panic("it's being worked")
      )
    )
    boss.send(
      Server.pulls.finish(
        boss.send(Server.work.sheet(grain, 3)).pull_id else panic("it's in a pull")
      )
    )

    tab = boss.open_tab("/customers/{grain}/requests")
    expect tab.texts(css(".fee > strong")) == ["$75.00", "$75.00", "$75.00", "$150.00"]
    expect tab.is_visible("2 cars moved")
    lost = "The cars weren't recorded, since this request was finished before lists were kept."
    expect read_list(tab, "request 1") == [lost]
    expect read_list(tab, "request 2") == ["Track 2", "GR 6, Boxcar"]
    expect read_list(tab, "request 3") == ["Track 1", "GR 1, Boxcar"]
    expect read_list(tab, "request 4") == ["Track 1", "GR 4, Boxcar"]

    tab.visit("/charges?month=2027-01")
    expect read_list(tab, "Grain, request 1") == [lost]
    expect read_list(tab, "Oil, request 1") == ["No cars were moved."]
    tab.visit("/customers/{oil}/requests")
    expect read_list(tab, "request 1") == ["No cars were moved."]
  })
}

// The last build that gave a cancellation no id saved this in January 2027, in the yard that
// mistakes.tests starts from, where Grain is Prairie Grain. The tank car GR 8 became Oil's OIL 8,
// and Grain's boxcar GR 8 came to Track 2 and departed.
//
// On Track 3, an OIL 1 was struck out. OIL 1, OIL 2 and OIL 3 then arrived, and Oil asked for them
// and canceled. OIL 1 has since departed, and OIL 3's type has been corrected.
//
// Last, a second Prairie Grain and a second Track 1 were added, with no-break spaces.
const mistakes_journal: [u8] = embed "upgrade_mistakes.journal"

fn upgraded_yard() -> Sample {
  boss = signed_in("admin")
  (companies, tracks) = (boss.send(Server.customers.list()), boss.send(Server.yard.all_tracks()))
  [grain, oil] = ["Prairie Grain", "Oil"].filter_map(
    name => companies.first_where(it => it.name == name)?.id
  ) else panic("it has both")
  Sample {
    grain: with_clerk(boss, grain, "ann"),
    oil: with_clerk(boss, oil, "bo"),
    tracks: [1, 2, 3].filter_map(
      number => tracks.first_where(it => it.details.name == "Track {number}")?.id
    ),
    boss,
  }
}

test "a mistake from before the upgrade is hidden for good, and no other car is" with scenarios {
  play_with_files([("data/state.1", mistakes_journal)], () => {
    sample = upgraded_yard()
    (boss, grain, oil) = (sample.boss, sample.grain, sample.oil)
    expect_hidden(sample)
    expect log_of(grain, month: YearMonth.parse("2027-01"))
      == hidden_stay + ["Arrived|GR 8|Boxcar|Track 2", "Departed|GR 8|Boxcar|Track 2"]
    bring_in(boss, sample.tracks[1], grain.id, :tank_car, ["GR 8"])
    expect_hidden(sample)

    expect requests_of(oil).ended[0].quote.cars.map(it => copy it.mark)
      == ["OIL 1", "OIL 2", "OIL 3"]
    boss.send(Server.corrections.strike_out(sample.tracks[2], Seen.of("OIL 2")))
    bring_in(boss, sample.tracks[2], oil.id, :tank_car, ["OIL 2"])
    expect requests_of(oil).ended[0].quote.cars.map(it => copy it.mark) == ["OIL 1", "OIL 3"]
  })
}

test "twins from before the upgrade still work, and either can be renamed"
    with scenarios, test_tabs {
  renamed = each(0, 1)
  play_with_files([("data/state.1", mistakes_journal)], () => {
    boss = signed_in("admin")
    grains = boss.send(Server.customers.list()).filter(it => it.name.starts_with("Prairie"))
    ones = boss.send(Server.yard.all_tracks()).filter(it => it.details.name.ends_with("1"))
    expect grains.size == 2 and ones.size == 2
    for i, track in ones {
      for j, grain in grains {
        bring_in(boss, track.id, grain.id, :boxcar, ["PG {i + 1}{j}"])
      }
    }

    (grain, track) = (grains[renamed], ones[renamed])
    firm = with_clerk(boss, grain.id, "ann")
    number = ask_for(firm, ["PG 1{renamed}", "PG 2{renamed}"])
    tab = boss.open_tab("/work/{grain.id}/{number}")
    expect tab.count(css(".track-moves")) == 2
    carry_out(boss, firm, number)

    // One can be saved under the name that it has, but not under its twin's.
    wider = TrackDetails { ..track.details, capacity: 9 }
    _ = boss.send(Server.tracks.change(track.id, Edit.of(track.details, wider)))
    _ = boss.send(Server.customers.rename(grain.id, Edit.of(grain.name, grain.name)))
    twin = TrackDetails { ..wider, name: ones[1 - renamed].details.name }
    expect boss.send(Server.tracks.change(track.id, Edit.of(wider, twin))) fails e
      and e.kind is :invalid
    expect boss.send(
      Server.customers.rename(grain.id, Edit.of(grain.name, grains[1 - renamed].name))
    ) fails e and e.kind is :invalid
    expect boss.send(Server.customers.add("PrairieGrain")) fails e and e.kind is :invalid

    _ = boss.send(Server.tracks.change(track.id, Edit.of(wider, TrackDetails {
      ..wider,
      name: "East",
    })))

    _ = boss.send(Server.customers.rename(grain.id, Edit.of(grain.name, "Corn")))
    expect boss.send(Server.yard.track(track.id)).details.name == "East"
    expect firm.clerk.send(Server.portal.view_of(grain.id)).customer == "Corn"
  })
}
