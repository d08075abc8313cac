import test_tabs { css }
import server/scenarios { TestClient, wait }
import ./account { signed_in }
import ./gate { bring_in }
import ./main { play }
import ./pull_yard { pull_yard, the_four }
import ./pulls { work_together }
import ./requests { ask_for }
import ./screens { column }
import ./work { begin, carry_out }
import ./yards { mixed_yard, sample_yard }

// A month's charges, sorted, as in "Grain 1: 150.00 for 2", where 2 is the cars moved. Each has to
// be what its request says too.
pub fn charged(boss: TestClient, month: YearMonth? = none) -> List<Text> {
  charges = boss.send(Server.charges.of_yard(month)).charges
  for charge in charges {
    ended = boss.send(Server.requests.list(charge.customer_id, none)).ended
    progress = ended.first_where(it => it.number == charge.number)?.progress
    expect progress is some(:done(_, moved, fee)) and (moved, fee) == (charge.moved, charge.fee)
  }

  charges.map(it => "{it.customer} {it.number}: {it.fee} for {it.moved}").sorted()
}

test "each month's charges add up, for the yard and for each customer" with scenarios, test_tabs {
  play(() => {
    sample = sample_yard()
    (grain, oil) = (sample.grain, sample.oil)
    (early, canceled, _) =
      (ask_for(grain, ["PG 11"]), ask_for(grain, ["PG 41"]), ask_for(oil, ["DO 5"]))
    grain.clerk.send(Server.requests.cancel(grain.id, canceled, ""))
    bring_in(sample.boss, sample.tracks[0], oil.id, :tank_car, ["DO 6"])
    carry_out(sample.boss, grain, early)

    tab = sample.boss.open_tab("/charges")
    tab.click("Change the fee")
    tab.type("Dollars for each car moved aside", "-1")
    tab.click("Save")
    expect tab.is_visible("Enter a fee from 0 to 10,000 dollars.")
    tab.type("Dollars for each car moved aside", "80.25")
    tab.click("Save")
    carry_out(sample.boss, grain, ask_for(grain, ["PG 21", "PG 22"]))
    carry_out(sample.boss, oil, ask_for(oil, ["DO 4"]))

    tab.reload()
    expect tab.texts(css(".stats dd")) == ["$315.75", "3", "5"]
    expect column(tab, 6) == ["$75.00", "$80.25", "$80.25"]
    expect column(tab, 7) == ["$75.00 (as quoted)", "$160.50", "$80.25"]
    expect tab.texts(css("aside li > *")) == ["Delta Oil", "$80.25", "Prairie Grain", "$235.50"]

    own = grain.clerk.open_tab("/", browser: "office")
    own.click("Charges")
    expect own.texts(css(".stats dd")) == ["$235.50", "2", "4"]
    expect column(own, 3) == ["PG 11", "PG 21, PG 22"] and own.is_disabled("Next month")
    own.click("Previous month")
    expect own.is_visible("February 2027") and own.is_visible("Nothing was fetched in this month.")
  })
}

// The crew moves five cars, and three of them count for both Grain and Oil.
test "the yard's sum is of the cars counted for fees, and a customer's of those moved aside"
    with scenarios, test_tabs {
  play(() => {
    yard = pull_yard()
    work_together(yard, the_four)
    last_figure = css(".stats > :last-child > *")
    expect yard.boss.open_tab("/charges").texts(last_figure) == ["Cars counted for fees", "8"]
    own = yard.grain.clerk.open_tab("/customers/{yard.grain.id}/charges", browser: "office")
    expect own.texts(last_figure) == ["Cars moved aside", "3"]
  })
}

test "a request keeps its rate, and is charged in the month that it's done" with scenarios {
  play(() => {
    var sample = sample_yard()
    carry_out(sample.boss, sample.grain, ask_for(sample.grain, ["PG 21"]))
    number = ask_for(sample.grain, ["PG 11"])
    expect sample.grain.clerk.send(Server.charges.set_rate(Edit.of(75, 0))) fails e
      and e.kind is :forbidden
    _ = sample.boss.send(Server.charges.set_rate(Edit.of(75, 500)))
    wait(24h * 31)
    sample.boss = signed_in("admin")
    carry_out(sample.boss, sample.grain, number)
    for (month, expected) in [
      (YearMonth.parse("2027-03"), "2027-03-01 150.00"),
      (none, "2027-04-01 75.00"),
    ] {
      statement = sample.boss.send(Server.charges.of_yard(month))
      expect statement.charges.map(row => "{row.day} {row.fee}") == [expected]
      expect sample.boss.send(Server.charges.of_customer(sample.grain.id, month)) == statement
    }
  })
}

// The yard is six hours behind UTC, where it's February all along.
test "work that runs past a month's end is charged in the new month" with scenarios {
  play(() => {
    scenarios.start(["TZ=CST6"])
    ten_to_midnight = time.parse("2028-01-31T23:50:00-06:00") else panic("that's a time")
    wait(ten_to_midnight - Clock.now())
    sample = mixed_yard()
    (boss, grain) = (sample.boss, sample.grain)
    attempt = begin(boss, grain, ask_for(grain, ["TILX 1"]))
    expect ten_to_midnight <= attempt.started_at < ten_to_midnight + 1m
    wait(20m)
    boss.send(Server.work.finish(attempt))

    (january, february) = (YearMonth.parse("2028-01"), YearMonth.parse("2028-02"))
    statement = grain.clerk.send(Server.charges.of_customer(grain.id, february))
    expect statement.charges.map(row => "{row.day} {row.fee}") == ["2028-02-01 150.00"]
    expect boss.send(Server.charges.of_yard(february)) == statement
    expect grain.clerk.send(Server.charges.of_customer(grain.id, january)).charges.is_empty()
    expect boss.send(Server.charges.of_yard(january)).charges.is_empty()
  })
}
