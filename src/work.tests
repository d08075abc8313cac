import tasks
import server/scenarios { kill }
import /share/money { Usd }
import ./customers { Firm }
import ./gate { bring_in, marks_on }
import ./main { play }
import ./requests { ask_for, requests_of }
import ./sample_yard { Sample, sample_yard }

pub fn begin(sample: Sample, firm: Firm, number: Int) -> Attempt {
  sample.boss.send(Server.work.start(firm.id, number))
  sample.boss.send(Server.work.sheet(firm.id, number)).attempt else panic("it has started")
}

pub fn carry_out(sample: Sample, firm: Firm, number: Int) {
  sample.boss.send(Server.work.finish(begin(sample, firm, number)))
}

// How many cars were moved for each request that's done, and what was charged, newest first.
fn charges(firm: Firm) -> List<(Int, Usd)> {
  requests_of(firm).ended.filter_map(request => {
    if request.progress is :done(_, moved, fee) { (moved, fee) } else { none }
  })
}

test "fetched cars leave, the rest keep their order, and each blocker is charged once"
    with scenarios {
  play(() => {
    sample = sample_yard()
    carry_out(sample, sample.grain, ask_for(sample.grain, ["PG 11", "PG 12", "PG 22"]))
    expect marks_on(sample.boss, sample.tracks[0]) == ["DO 1", "DO 2"]
    expect marks_on(sample.boss, sample.tracks[1]) == ["DO 3", "DO 4", "PG 21", "PG 23"]
    expect charges(sample.grain) == [(5, 375)]
  })
}

test "a car that's buried after the request costs no more, and one that's uncovered costs less"
    with scenarios {
  play(() => {
    sample = sample_yard()
    (buried, uncovered) = (ask_for(sample.grain, ["PG 11"]), ask_for(sample.grain, ["PG 21"]))
    bring_in(sample.boss, sample.tracks[0], sample.oil.id, :tank_car, ["DO 6", "DO 7"])
    carry_out(sample, sample.oil, ask_for(sample.oil, ["DO 4"]))
    for number in [buried, uncovered] { carry_out(sample, sample.grain, number) }
    expect charges(sample.grain) == [(1, 75), (3, 75)]
  })
}

test "nothing else happens on a track while it's worked" with scenarios {
  play(() => {
    sample = sample_yard()
    (boss, grain, oil) = (sample.boss, sample.grain, sample.oil)
    (number, rival) = (ask_for(grain, ["PG 11"]), ask_for(oil, ["DO 2", "DO 5"]))
    attempt = begin(sample, grain, number)
    busy = "A crew is working Track 1. Finish or stop that request first."
    expect bring_in(boss, sample.tracks[0], oil.id, :tank_car, ["DO 6"]) fails e
      and e.message == busy
    expect boss.send(Server.gate.depart(sample.tracks[0], calls.Seen.of("DO 1"))) fails e
      and e.message == busy
    expect boss.send(Server.work.start(oil.id, rival)) fails e and e.message == busy
    expect grain.clerk.send(Server.requests.cancel(grain.id, number, "")) fails e
      and e.message == "Work on that request has already started."
    bring_in(boss, sample.tracks[1], oil.id, :tank_car, ["DO 6"])

    boss.send(Server.work.stop(attempt))
    carry_out(sample, oil, rival)
  })
}

test "a finish from before the work was stopped doesn't count" with scenarios {
  play(() => {
    sample = sample_yard()
    number = ask_for(sample.grain, ["PG 11"])
    first = begin(sample, sample.grain, number)
    sample.boss.send(Server.work.stop(first))
    expect sample.boss.send(Server.work.finish(first)) fails e
      and e.message == "Work on that request hasn't started."
    second = begin(sample, sample.grain, number)
    expect sample.boss.send(Server.work.finish(first)) fails e
      and e.message.starts_with("That work was stopped")
    expect sample.boss.send(Server.work.tick(second, 4)) fails e
      and e.message.starts_with("The list doesn't have")
  })
}

test "a customer can't see the moves, or start or finish the work" with scenarios {
  play(() => {
    sample = sample_yard()
    (grain, clerk) = (sample.grain, sample.grain.clerk)
    number = ask_for(grain, ["PG 11"])
    expect clerk.send(Server.work.sheet(grain.id, number)) fails e and e.kind is :forbidden
    expect clerk.send(Server.work.start(grain.id, number)) fails e and e.kind is :forbidden
    expect clerk.send(Server.work.finish(begin(sample, grain, number))) fails e
      and e.kind is :forbidden
  })
}

test "of a start and a cancel at the same moment, only one happens" with scenarios {
  play(() => {
    simulate(only: [], () => {
      sample = sample_yard()
      (grain, number) = (sample.grain, ask_for(sample.grain, ["PG 11"]))
      replies = tasks.map_index(2, i => if i == 0 {
        sample.boss.post_call(Server.work.start(grain.id, number))
      } else {
        grain.clerk.post_call(Server.requests.cancel(grain.id, number, ""))
      })

      expect replies.count(reply => reply.status() == 200) == 1
      expect requests_of(grain).open.is_empty() == (replies[1].status() == 200)
    })
  })
}

test "work outlasts a restart, and two people who finish it at once charge once" with scenarios {
  play(() => {
    sample = sample_yard()
    attempt = begin(sample, sample.grain, ask_for(sample.grain, ["PG 11"]))
    sample.boss.send(Server.work.tick(attempt, 2))
    kill()
    scenarios.start([])
    expect sample.boss.send(Server.work.sheet(sample.grain.id, 1)).moves_done == 2
    replies = tasks.map_index(2, _ => sample.boss.post_call(Server.work.finish(attempt)))
    expect replies.count(reply => reply.contains("That request is already done.")) == 1
    expect charges(sample.grain) == [(1, 75)]
  })
}

test "a request is finished whole, and once, even if the server crashes or its disk fails"
    with scenarios {
  play(() => {
    sample = sample_yard()
    finishing = Server.work.finish(begin(sample, sample.grain, ask_for(sample.grain, ["PG 11"])))
    same_call = sample.boss.with_header("idempotency-key", "finish")
    _ = simulate(() => same_call.post_call(finishing))
    same_call.send(finishing)
    expect charges(sample.grain) == [(1, 75)]
    expect marks_on(sample.boss, sample.tracks[0]) == ["DO 1", "DO 2", "PG 12"]
  })
}
