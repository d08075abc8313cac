import test_tabs { css }
import server/scenarios { TestClient }
import ./account { joined, signed_in }
import ./gate { bring_in }
import ./main { play }
import ./customers
import ./pull_yard { PullYard, pull_yard }

pub fn add_track(boss: TestClient, name: Str, capacity: Int) -> Text {
  boss.send(Server.tracks.add(TrackDetails { name, capacity }))
}

test "a yardmaster adds tracks, which are listed as people count" with scenarios, test_tabs {
  play(() => {
    tab = signed_in("admin").open_tab("/")
    expect tab.has_text(css("main"), "There are no tracks yet.")
    for name in ["Track 10", "Track 2"] {
      tab.click("Add a track")
      tab.type("Name", name)
      tab.type("Cars it can hold", "12")
      tab.click("Add track")
    }

    expect tab.texts(css(".track-name a")) == ["Track 2", "Track 10"]
    expect tab.texts(css(".stats dd")) == ["0", "24", "0"]
  })
}

test "two tracks can't share a name, and a customer can't add one" with scenarios {
  play(() => {
    boss = signed_in("admin")
    _ = boss.send(Server.tracks.add(TrackDetails { name: "East", capacity: 5 }))
    expect boss.send(Server.tracks.add(TrackDetails { name: " east", capacity: 5 })) fails e
      and e.message == "There's already a track called East."
    expect joined("ann").send(Server.tracks.add(TrackDetails { name: "West", capacity: 5 })) fails e
      and e.kind is :forbidden
  })
}

test "a track's name is taken whatever kind of space it's written with" with scenarios {
  twin = TrackDetails { name: "Track{each("\u{a0}", "\u{202f}", "\t")}1", capacity: 5 }
  play(() => {
    boss = signed_in("admin")
    _ = add_track(boss, "Track 1", 5)
    other = add_track(boss, "Track 11", 5)
    taken = "There's already a track called Track 1."
    expect boss.send(Server.tracks.add(twin)) fails e and e.message == taken
    change = Edit.of(TrackDetails { name: "Track 11", capacity: 5 }, twin)
    expect boss.send(Server.tracks.change(other, change)) fails e and e.message == taken
  })
}

fn renaming(was: TrackName, name: TrackName) -> Edit<TrackDetails> {
  Edit.of(TrackDetails { name: was, capacity: 12 }, TrackDetails { name, capacity: 12 })
}

test "a track's name can be respelled, and is still taken" with scenarios {
  play(() => {
    PullYard { boss, tracks, .. } = pull_yard()
    expect boss.send(Server.tracks.change(tracks[0], renaming("Track 1", "track1"))).name
      == "track1"
    expect boss.send(Server.tracks.change(tracks[1], renaming("Track 2", "Track 1"))) fails e
      and e.message == "There's already a track called track1."
  })
}

test "a track can't shrink below its cars, or be removed until it's empty"
    with scenarios, test_tabs {
  play(() => {
    boss = signed_in("admin")
    east = add_track(boss, "East", 5)
    bring_in(boss, east, boss.send(Server.customers.add("Prairie Grain")), :boxcar, [
      "PG 1", "PG 2",
    ])
    expect boss.send(Server.tracks.remove(east)) fails e and e.message == "East still holds cars."

    tab = boss.open_tab("/tracks/{east}")
    expect not tab.is_visible("Remove track")
    tab.click("Edit track")
    tab.type("Cars it can hold", "1")
    tab.click("Save")
    expect tab.is_visible("It already holds 2 cars.")
    tab.type("Cars it can hold", "2")
    tab.click("Save")
    expect tab.is_visible("2 cars, and room for 0 more")

    for _ in 0..2 {
      tab.click("Record departure")
      tab.click("It has left")
    }

    tab.click("Remove track")
    tab.click("Remove")
    expect tab.address() == "/yard" and tab.has_text(css("main"), "There are no tracks yet.")
  })
}
