import test_tabs { css }
import server/scenarios { anonymous, becomes_true }
import ./account { joined }
import ./gate { bring_in }
import ./main { play }
import ./screens { column, drawn }
import ./yards { sample_yard }

test "a customer sees each car's depth and fee, and only spaces for the rest"
    with scenarios, test_tabs {
  play(() => {
    tab = sample_yard().grain.clerk.open_tab("/")
    expect column(tab, 1) == ["PG 41", "PG 11", "PG 21", "PG 12", "PG 22", "PG 23"]
    expect column(tab, 3) == ["Track 4", "Track 1", "Track 2", "Track 1", "Track 2", "Track 2"]
    expect column(tab, 4) == ["0", "1", "2", "3", "3", "4"]
    expect column(tab, 5) == ["$0.00", "$75.00", "$150.00", "$225.00", "$225.00", "$300.00"]

    expect tab.texts(css(".track-name")) == ["Track 1", "Track 2", "Track 4"]
    expect drawn(tab, "Track 1") == ["", "PG 11", "", "PG 12"]
    expect not tab.screen().contains(each("DO ", "Delta", "Tank"))
  })
}

test "an open screen shows that a car has been buried" with scenarios, test_tabs {
  play(() => {
    sample = sample_yard()
    tab = sample.grain.clerk.open_tab("/")
    bring_in(sample.boss, sample.tracks[3], sample.oil.id, :tank_car, ["DO 6"])
    expect becomes_true(5s, () => drawn(tab, "Track 4") == ["", "PG 41"])
    expect column(tab, 5)[..2] == ["$75.00", "$75.00"]
  })
}

test "only its own people and a yardmaster see a customer's cars" with scenarios {
  play(() => {
    sample = sample_yard()
    looking = Server.portal.view_of(sample.grain.id)
    expect sample.boss.send(looking) == sample.grain.clerk.send(looking)
    expect sample.oil.clerk.send(looking) fails e and e.kind is :not_found
    expect joined("mal").send(looking) fails e and e.kind is :not_found
    expect anonymous().send(looking) fails e and e.kind is :signed_out
  })
}

test "the list of customers counts each one's own cars" with scenarios, test_tabs {
  play(() => {
    tab = sample_yard().boss.open_tab("/customers")
    expect column(tab, 1) == ["Delta Oil", "Prairie Grain"] and column(tab, 2) == ["5", "6"]
  })
}
