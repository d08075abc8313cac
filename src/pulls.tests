import calls { Edit, Seen }
import tasks
import test_tabs { css }
import time { YearMonth }
import server/scenarios { becomes_true, kill, wait }
import ./charges { charged }
import ./customers { Firm }
import ./gate { bring_in }
import ./logbook
import ./main { play }
import ./pull_yard { PullYard, at_first, pull_yard, the_four }
import ./requests { ask_for, requests_of }
import ./work { begin, carry_out }
import ./yard

fn previewed(yard: PullYard, chosen: Str) -> PullSheet {
  :ready(sheet) =
    yard.boss.send(Server.pulls.preview(yard.keys(chosen))) else panic("they all wait")
  sheet
}

fn fees(sheet: PullSheet) -> List<Text> {
  sheet.requests.map(it => "{it.customer} {it.number}: {it.fee} for {it.moved}")
}

fn moves_of(sheet: PullSheet) -> List<Text> {
  sheet.list.flat_map(track => track.work.moves.map(move => {
    "{move.step.name} {track.work.track.cars[move.car].mark}"
  }))
}

fn set_aside(sheet: PullSheet) -> List<Text> {
  moves_of(sheet).filter_map(move => "{try move.strip_prefix("set_aside ")}")
}

pub fn started(yard: PullYard, chosen: Str) -> Text {
  yard.boss.send(Server.pulls.start(yard.keys(chosen)))
}

// The queue, with a star on each request that's being worked.
pub fn queued(yard: PullYard) -> Text {
  yard.boss.send(Server.work.queue())
    .map(it => {
      star = if it.request.progress is :working { "*" } else { "" }
      "{it.request.customer.first_bytes(1)}{it.request.number}{star}"
    })
    .join(" ")
}

fn held(yard: PullYard) -> List<Bool> {
  yard.boss.send(Server.yard.all_tracks()).map(track => track.is_worked)
}

pub fn work_together(yard: PullYard, chosen: Str) {
  yard.boss.send(Server.pulls.finish(started(yard, chosen)))
}

fn fetched(yard: PullYard) -> List<Text> {
  lines = yard.boss.send(Server.logbook.of_yard(none)).lines.filter(line => line.event == "Fetched")
  lines.map(line => "{line.customer}'s {line.mark} from {line.track}")
}

// For each of the firm's ended requests, from the newest, the others that it was pulled with.
fn pulled_with(firm: Firm) -> List<Text> {
  requests_of(firm).ended.map(it => "{it.number}: {it.pulled_with.map(n => "{n}").join(" ")}")
}

const the_five: List<Text> = [
  "Grain's GR 1 from Track 1",
  "Grain's GR 2 from Track 1",
  "Oil's OIL 2 from Track 1",
  "Oil's OIL 3 from Track 2",
  "Grain's GR 3 from Track 2",
]

const without_the_five: List<Text> = ["LUM 1, LUM 2, OIL 1, LUM 3, LUM 4", "LUM 5", "LUM 6, GR 4"]

const all_waiting = "G1 G2 O1 O2 G3"

const fees_of_the_four: List<Text> = [
  "Grain 1: 150.00 for 2",
  "Grain 2: 75.00 for 1",
  "Oil 1: 300.00 for 4",
  "Oil 2: 75.00 for 1",
]

test "a pull digs each track once, and nobody pays for a car that it fetches" with scenarios {
  chosen = each(the_four, "O2 G2 O1 G1")
  play(() => {
    yard = pull_yard()
    sheet = previewed(yard, chosen)
    expect moves_of(sheet) == [
      "set_aside LUM 1", "set_aside LUM 2", "pull_out GR 1", "pull_out GR 2", "set_aside OIL 1",
      "set_aside LUM 3", "pull_out OIL 2", "put_back LUM 3", "put_back OIL 1", "put_back LUM 2",
      "put_back LUM 1", "set_aside LUM 5", "pull_out OIL 3", "pull_out GR 3", "put_back LUM 5",
    ]
    expect sheet.one_by_one == 11 and fees(sheet) == fees_of_the_four
    expect sheet.requests.map(it => it.quoted_fee) == [150, 375, 450, 75]

    work_together(yard, chosen)
    expect charged(yard.boss) == fees_of_the_four and fetched(yard) == the_five
    expect yard.standing() == without_the_five
    expect queued(yard) == "G3" and held(yard) == [false, false, false]
  })
}

test "a car in a request outside the pull is an ordinary blocker" with scenarios {
  play(() => {
    yard = pull_yard()
    sheet = previewed(yard, "G2 O1")
    expect set_aside(sheet) == ["LUM 1", "LUM 2", "GR 1", "OIL 1", "LUM 3", "LUM 5", "OIL 3"]
    expect fees(sheet) == ["Grain 2: 375.00 for 5", "Oil 1: 375.00 for 5"]

    work_together(yard, "G2 O1")
    expect charged(yard.boss) == fees(sheet) and queued(yard) == "G1 O2 G3"
    expect yard.standing()[..2] == ["LUM 1, LUM 2, GR 1, OIL 1, LUM 3, LUM 4", "LUM 5, OIL 3"]
    carry_out(yard.boss, yard.grain, 1)
    expect charged(yard.boss)[0] == "Grain 1: 150.00 for 2"
  })
}

test "a choice holds nothing, and what's over one quote doesn't pass to another" with scenarios {
  play(() => {
    yard = pull_yard()
    expect set_aside(previewed(yard, "G1 G2")).size == 4
    bring_in(yard.boss, yard.tracks[0], yard.lumber.id, :flatcar, ["LUM 7", "LUM 8"])
    _ = yard.boss.send(Server.charges.set_rate(Edit.of(75, 100)))
    sheet = previewed(yard, "G1 G2")
    expect set_aside(sheet).size == 6
    expect fees(sheet) == ["Grain 1: 150.00 for 4", "Grain 2: 150.00 for 2"]
    work_together(yard, "G1 G2")
    expect charged(yard.boss) == fees(sheet)
  })
}

test "a car counts for a customer's oldest request, whichever was chosen first" with scenarios {
  play(() => {
    yard = pull_yard()
    _ = ask_for(yard.oil, ["OIL 1"])
    sheet = previewed(yard, "O3 O1")
    expect set_aside(sheet).size == 5 and sheet.requests[1].quoted_fee == 300
    expect fees(sheet) == ["Oil 1: 375.00 for 5", "Oil 3: 0.00 for 0"]
    work_together(yard, "O3 O1")
    expect charged(yard.boss) == fees(sheet)
    expect pulled_with(yard.oil) == ["3: 1", "1: 3"]
  })
}

test "a start that names a canceled request takes nothing, and says which" with scenarios {
  play(() => {
    yard = pull_yard()
    yard.oil.clerk.send(Server.requests.cancel(yard.oil.id, 2, ""))
    expect yard.boss.send(Server.pulls.preview(yard.keys(the_four)))
      == :outdated(["Oil, request 2 has been canceled."], yard.keys("G1 G2 O1"))
    expect started(yard, the_four) fails e and e.message == "Oil, request 2 has been canceled."
    expect queued(yard) == "G1 G2 O1 G3" and held(yard) == [false, false, false]
  })
}

test "a pull is two or more different requests, and only a yardmaster's" with scenarios {
  play(() => {
    yard = pull_yard()
    for (chosen, why) in [
      ("G1 G1", "Grain, request 1 is listed twice."),
      ("G1 G2 G1", "Grain, request 1 is listed twice."),
      ("G1", "Choose two or more requests for a pull."),
      ("", "Choose two or more requests for a pull."),
      ("G1 L1", "There's no such request."),
    ] {
      expect yard.boss.send(Server.pulls.preview(yard.keys(chosen))) fails e and e.message == why
      expect started(yard, chosen) fails e and e.message == why
    }

    own = yard.keys("G1 G2")
    expect yard.grain.clerk.send(Server.pulls.preview(own)) fails e and e.kind is :forbidden
    expect yard.grain.clerk.send(Server.pulls.start(own)) fails e and e.kind is :forbidden
    expect queued(yard) == all_waiting
  })
}

test "a start takes nothing if a crew has one of its tracks or requests" with scenarios {
  play(() => {
    yard = pull_yard()
    _ = begin(yard.boss, yard.oil, 2)
    expect started(yard, "G1 G2") fails e
      and e.message == "A crew is working Track 2. Finish or stop that request first."
    expect started(yard, "G1 O2") fails e and e.message == "Oil, request 2 is already being worked."
    expect queued(yard) == "G1 G2 O1 O2* G3" and held(yard) == [false, true, false]
    bring_in(yard.boss, yard.tracks[0], yard.lumber.id, :flatcar, ["LUM 7"])
  })
}

test "a pull holds just its tracks, and its requests go back together" with scenarios {
  play(() => {
    yard = pull_yard()
    (boss, grain) = (yard.boss, yard.grain)
    alone = begin(boss, grain, 1)
    boss.send(Server.work.stop(alone))
    id = started(yard, "O2 G1 O1 G2")
    expect queued(yard) == "G1* G2* O1* O2* G3" and held(yard) == [true, true, false]
    for i in 0..2 {
      expect bring_in(boss, yard.tracks[i], yard.lumber.id, :flatcar, ["LUM 7"]) fails e
        and e.message == "A crew is working Track {i + 1}. Finish or stop that pull first."
    }

    expect grain.clerk.send(Server.requests.cancel(grain.id, 1, "")) fails e
      and e.message == "Work on that request has already started."
    for call in [Server.work.finish(alone), Server.work.stop(alone), Server.work.tick(alone, 1)] {
      expect boss.send(call) fails e
        and e.message == "That request is in a pull, and can't be worked alone."
    }

    expect started(yard, "G3 G1") fails e
      and e.message == "Grain, request 1 is already being worked."
    late = ask_for(yard.lumber, ["LUM 4"])
    expect begin(boss, yard.lumber, late) fails e
      and e.message.starts_with("A crew is working Track 1.")
    expect started(yard, "G3 L1") fails e and e.message.starts_with("A crew is working Track 1.")
    other_crew = begin(boss, grain, 3)

    boss.send(Server.pulls.stop(id))
    expect queued(yard) == "G1 G2 O1 O2 G3* L1" and held(yard) == [false, false, true]
    expect yard.standing() == at_first and boss.send(Server.charges.of_yard(none)).charges == []
    boss.send(Server.work.finish(other_crew))
  })
}

test "of two pulls, a lone start and a cancel at the same moment, only one happens" with scenarios {
  play(() => {
    simulate(only: [], () => {
      yard = pull_yard()
      outcomes = ["G1* G2* O1 O2 G3", "G1* G2 O1* O2 G3", "G1* G2 O1 O2 G3", "G2 O1 O2 G3"]
      replies = tasks.map_index(4, i => match i {
        0 => yard.boss.post_call(Server.pulls.start(yard.keys("G1 G2")))
        1 => yard.boss.post_call(Server.pulls.start(yard.keys("O1 G1")))
        2 => yard.boss.post_call(Server.work.start(yard.grain.id, 1))
        else => yard.grain.clerk.post_call(Server.requests.cancel(yard.grain.id, 1, ""))
      })

      expect replies.map(reply => reply.status() == 200) == outcomes.map(it => it == queued(yard))
      expect outcomes.has(queued(yard))
    })
  })
}

test "ticks outlast a restart but not a stop, and nothing from an earlier try counts"
    with scenarios {
  play(() => {
    yard = pull_yard()
    (boss, shown) = (yard.boss, previewed(yard, the_four))
    first = started(yard, the_four)
    for moves_done in [6, 2] { boss.send(Server.pulls.tick(first, moves_done)) }
    kill()
    scenarios.start([])
    expect boss.send(Server.pulls.stage(first)) == :working(6)
    expect boss.send(Server.pulls.sheet(first))?.requests == shown.requests
    expect moves_of(boss.send(Server.pulls.sheet(first)) else panic("it's on")) == moves_of(shown)
    boss.send(Server.pulls.stop(first))
    expect queued(yard) == all_waiting and charged(yard.boss) == []

    second = started(yard, the_four)
    for late in [
      Server.pulls.finish(first),
      Server.pulls.stop(first),
      Server.pulls.tick(first, 7),
      Server.pulls.untick(first, Seen.of(0), 0),
    ] {
      expect boss.send(late) fails e and e.message == "That pull was stopped. Check the queue."
    }

    expect boss.send(Server.pulls.stage(second)) == :working(0) and yard.standing() == at_first
    boss.send(Server.pulls.finish(second))
    expect [first, second].map(id => boss.send(Server.pulls.stage(id))) == [:stopped, :finished]
  })
}

test "a tick stays within the list, and an untick takes only the ticks that were seen"
    with scenarios {
  play(() => {
    yard = pull_yard()
    (boss, id) = (yard.boss, started(yard, the_four))
    expect boss.send(Server.pulls.tick(id, 16)) fails e
      and e.message == "The list doesn't have that many moves."
    boss.send(Server.pulls.tick(id, 15))
    expect boss.send(Server.pulls.untick(id, Seen.of(14), 3)) fails e
      and e.message.starts_with("The ticks have just changed.")
    boss.send(Server.pulls.untick(id, Seen.of(15), 3))
    expect boss.send(Server.pulls.stage(id)) == :working(3)
  })
}

// The yard is six hours behind UTC, where it's February all along.
test "two people who finish a pull at once charge once, in the month that it ends" with scenarios {
  play(() => {
    scenarios.start(["TZ=CST6"])
    wait((time.parse("2028-01-31T23:50:00-06:00") else panic("that's a time")) - Clock.now())
    yard = pull_yard()
    id = started(yard, the_four)
    wait(20m)
    replies = tasks.map_index(2, _ => yard.boss.post_call(Server.pulls.finish(id)))
    expect replies.count(reply => reply.status() == 200) == 1
    expect replies.count(reply => reply.contains("That pull is already done.")) == 1
    expect charged(yard.boss, month: YearMonth.parse("2028-02")) == fees_of_the_four
    expect charged(yard.boss, month: YearMonth.parse("2028-01")) == [] and fetched(yard) == the_five

    ended = requests_of(yard.grain).ended + requests_of(yard.oil).ended
    times = ended.filter_map(it => if it.progress is :done(at, _, _) { some(at) } else { none })
    expect times == List.filled(4, times[0])
  })
}

test "of a finish and a stop at the same moment, only one happens" with scenarios {
  play(() => {
    simulate(only: [], () => {
      yard = pull_yard()
      id = started(yard, the_four)
      ends = [Server.pulls.finish(id), Server.pulls.stop(id)]
      replies = tasks.map_index(2, i => yard.boss.post_call(ends[i]))
      expect replies.count(reply => reply.status() == 200) == 1
      expect (queued(yard), yard.standing())
        == if replies[0].status() == 200 {
          ("G3", without_the_five)
        } else {
          (all_waiting, at_first)
        }
    })
  })
}

test "a pull is finished whole or not at all, even if the server crashes or its disk fails"
    with scenarios {
  play(() => {
    yard = pull_yard()
    finishing = Server.pulls.finish(started(yard, the_four))
    same_call = yard.boss.with_header("idempotency-key", "finish")
    _ = simulate(() => same_call.post_call(finishing))
    if queued(yard) != "G3" {
      expect queued(yard) == "G1* G2* O1* O2* G3" and yard.standing() == at_first
      expect charged(yard.boss) == [] and fetched(yard) == []
      same_call.send(finishing)
    }

    expect queued(yard) == "G3" and yard.standing() == without_the_five
    expect charged(yard.boss) == fees_of_the_four and fetched(yard) == the_five
  })
}

test "a done request names only its customer's other requests in the same pull" with scenarios {
  play(() => {
    yard = pull_yard()
    _ = ask_for(yard.oil, ["OIL 1"])
    yard.boss.send(Server.pulls.stop(started(yard, the_four)))
    work_together(yard, "G1 G3 O1")
    work_together(yard, "G2 O2 O3")
    expect pulled_with(yard.grain) == ["3: 1", "2: ", "1: 3"]
    expect pulled_with(yard.oil) == ["3: 2", "2: 3", "1: "]
  })
}

// ## Through the page

test "a customer sees their own part of a pull, and nothing of anyone else's"
    with scenarios, test_tabs {
  play(() => {
    yard = pull_yard()
    tab = yard.grain.clerk.open_tab("/customers/{yard.grain.id}/requests")
    id = started(yard, the_four)
    expect becomes_true(
      5s,
      () => tab.texts(css(".badge")) == ["Being fetched", "Being fetched", "Waiting"],
    )
    expect tab.texts(css(".request button")) == ["Cancel request"]

    yard.boss.send(Server.pulls.finish(id))
    expect becomes_true(5s, () => tab.texts(css(".badge")) == ["Waiting", "Done", "Done"])
    lines = tab.texts(css("[aria-label='Earlier requests'] .fee > *"))
    expect lines.filter(line => not line.starts_with("Fetched")) == [
      "$75.00", "1 car moved, and 5 quoted", "Pulled with request 1",
      "$150.00", "2 cars moved", "Pulled with request 2",
    ]

    for screen in ["Cars", "Charges", "Log"] { tab.click(screen) }
    received = tab.received_text()
    expect received.contains("GR 3")
    for secret in ["Oil", "OIL ", "Lumber", "LUM ", yard.oil.id[..], id[..]] {
      expect not received.contains(secret)
    }
  })
}
