import calls { Seen }
import test_tabs { css }
import server/scenarios { wait }
import ./account { signed_in }
import ./main { play }
import ./requests { ask_for }
import ./screens { column }
import ./work { carry_out }
import ./gate
import ./yards { sample_yard }

test "the log has each car that came or went, and a customer sees only their own"
    with scenarios, test_tabs {
  play(() => {
    sample = sample_yard()
    carry_out(sample.boss, sample.oil, ask_for(sample.oil, ["DO 2"]))
    sample.boss.send(Server.gate.depart(sample.tracks[3], Seen.of("PG 41")))

    tab = sample.boss.open_tab("/log")
    expect tab.count(css("tbody tr")) == 13
    expect tab.texts(css("tbody tr:first-child td"))
      == ["PG 41", "Departed", "Mar 1, 9:00 AM", "Boxcar", "Track 4", "Prairie Grain", "Admin"]

    own = sample.oil.clerk.open_tab("/", browser: "office")
    own.click("Log")
    expect column(own, 1) == ["DO 2", "DO 5", "DO 3", "DO 4", "DO 1", "DO 2"]
    expect column(own, 2)[..2] == ["Fetched", "Arrived"]
    own.click("Previous month")
    expect own.is_visible("No car came or went in this month.")
    expect sample.oil.clerk.send(Server.logbook.of_customer(sample.grain.id, none)) fails e
      and e.kind is :not_found
  })
}

test "a new month's log starts empty" with scenarios {
  play(() => {
    sample = sample_yard()
    wait(24h * 31)
    boss = signed_in("admin")
    boss.send(Server.gate.depart(sample.tracks[3], Seen.of("PG 41")))
    april = boss.send(Server.logbook.of_yard(none))
    expect april.lines.map(line => "{line.day} {line.mark}") == ["2027-04-01 PG 41"]
    expect boss.send(Server.logbook.of_customer(sample.grain.id, none)) == april
    expect boss.send(Server.logbook.of_yard(april.page.previous)).lines.size == 11
  })
}
