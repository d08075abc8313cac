import calls { Edit }
import server/scenarios
import ./charges
import ./gate { bring_in }
import ./main { play }
import ./pull_yard { PullYard, at_first, pull_yard, the_four }
import ./requests { ask_for }

fn previewed(yard: PullYard, chosen: Str) -> PullSheet {
  :ready(sheet) =
    yard.boss.send(Server.pulls.preview(yard.keys(chosen))) else panic("they all wait")
  sheet
}

fn fees(sheet: PullSheet) -> List<Text> {
  sheet.requests.map(it => "{it.customer} {it.number}: {it.fee} for {it.moved}")
}

fn moves_of(sheet: PullSheet) -> List<Text> {
  sheet.list.flat_map(track => track.work.moves.map(move => {
    "{move.step.name} {track.work.track.cars[move.car].mark}"
  }))
}

fn set_aside(sheet: PullSheet) -> List<Text> {
  moves_of(sheet).filter_map(move => "{try move.strip_prefix("set_aside ")}")
}

const fees_of_the_four: List<Text> = [
  "Grain 1: 150.00 for 2",
  "Grain 2: 75.00 for 1",
  "Oil 1: 300.00 for 4",
  "Oil 2: 75.00 for 1",
]

test "a pull digs each track once, and nobody pays for a car that it fetches" with scenarios {
  chosen = each(the_four, "O2 G2 O1 G1")
  play(() => {
    yard = pull_yard()
    sheet = previewed(yard, chosen)
    expect moves_of(sheet) == [
      "set_aside LUM 1", "set_aside LUM 2", "pull_out GR 1", "pull_out GR 2", "set_aside OIL 1",
      "set_aside LUM 3", "pull_out OIL 2", "put_back LUM 3", "put_back OIL 1", "put_back LUM 2",
      "put_back LUM 1", "set_aside LUM 5", "pull_out OIL 3", "pull_out GR 3", "put_back LUM 5",
    ]
    expect sheet.one_by_one == 11 and fees(sheet) == fees_of_the_four
    expect sheet.requests.map(it => it.quoted_fee) == [150, 375, 450, 75]
  })
}

test "a car in a request outside the pull is an ordinary blocker" with scenarios {
  play(() => {
    yard = pull_yard()
    sheet = previewed(yard, "G2 O1")
    expect set_aside(sheet) == ["LUM 1", "LUM 2", "GR 1", "OIL 1", "LUM 3", "LUM 5", "OIL 3"]
    expect fees(sheet) == ["Grain 2: 375.00 for 5", "Oil 1: 375.00 for 5"]
  })
}

test "a choice holds nothing, and what's over one quote doesn't pass to another" with scenarios {
  play(() => {
    yard = pull_yard()
    expect set_aside(previewed(yard, "G1 G2")).size == 4
    bring_in(yard.boss, yard.tracks[0], yard.lumber.id, :flatcar, ["LUM 7", "LUM 8"])
    _ = yard.boss.send(Server.charges.set_rate(Edit.of(75, 100)))
    sheet = previewed(yard, "G1 G2")
    expect set_aside(sheet).size == 6
    expect fees(sheet) == ["Grain 1: 150.00 for 4", "Grain 2: 150.00 for 2"]
  })
}

test "a car counts for a customer's oldest request, whichever was chosen first" with scenarios {
  play(() => {
    yard = pull_yard()
    _ = ask_for(yard.oil, ["OIL 1"])
    sheet = previewed(yard, "O3 O1")
    expect set_aside(sheet).size == 5 and sheet.requests[1].quoted_fee == 300
    expect fees(sheet) == ["Oil 1: 375.00 for 5", "Oil 3: 0.00 for 0"]
  })
}

test "a preview says which request has been canceled" with scenarios {
  play(() => {
    yard = pull_yard()
    yard.oil.clerk.send(Server.requests.cancel(yard.oil.id, 2, ""))
    expect yard.boss.send(Server.pulls.preview(yard.keys(the_four)))
      == :outdated(["Oil, request 2 has been canceled."], yard.keys("G1 G2 O1"))
  })
}

test "a pull is two or more different requests, and only a yardmaster's" with scenarios {
  play(() => {
    yard = pull_yard()
    for (chosen, why) in [
      ("G1 G1", "Grain, request 1 is listed twice."),
      ("G1 G2 G1", "Grain, request 1 is listed twice."),
      ("G1", "Choose two or more requests for a pull."),
      ("", "Choose two or more requests for a pull."),
      ("G1 L1", "There's no such request."),
    ] {
      expect yard.boss.send(Server.pulls.preview(yard.keys(chosen))) fails e and e.message == why
    }

    own = yard.keys("G1 G2")
    expect yard.grain.clerk.send(Server.pulls.preview(own)) fails e and e.kind is :forbidden
  })
}
