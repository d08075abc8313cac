import test_tabs { css }
import server/scenarios { TestClient }
import ./account { joined, signed_in }
import ./main { play }

pub fn add_track(boss: TestClient, name: Str, capacity: Int) -> Text {
  boss.send(Server.tracks.add(TrackDetails { name, capacity }))
}

test "a yardmaster adds tracks, which are listed as people count" with scenarios, test_tabs {
  play(() => {
    tab = signed_in("admin").open_tab("/")
    expect tab.has_text(css("main"), "There are no tracks yet.")
    for name in ["Track 10", "Track 2"] {
      tab.click("Add a track")
      tab.type("Name", name)
      tab.type("Cars it can hold", "12")
      tab.click("Add track")
    }

    expect tab.texts(css("li")) == ["Track 2: room for 12", "Track 10: room for 12"]
  })
}

test "two tracks can't share a name, and a customer can't add one" with scenarios {
  play(() => {
    boss = signed_in("admin")
    _ = boss.send(Server.tracks.add(TrackDetails { name: "East", capacity: 5 }))
    expect boss.send(Server.tracks.add(TrackDetails { name: " east", capacity: 5 })) fails e
      and e.message == "There's already a track called East."
    expect joined("ann").send(Server.tracks.add(TrackDetails { name: "West", capacity: 5 })) fails e
      and e.kind is :forbidden
  })
}
