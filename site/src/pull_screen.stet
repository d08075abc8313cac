// A pull that has started, which a yardmaster ticks off and then stops or finishes.
import browser
import calls { Seen }
import router
import widgets/toasts
import ../../src/pull_sheet { PullSheet }
import ../../src/pulls
import ./crew_sheet { CrewButtons, confirm_finish, confirm_stop }
import ./layout { Shell, dollars }
import ./pull_details { PullDetails, total_fee }

view PullScreen(id: Text) at "/pulls/{id}" in Shell {
  live sheet = await Server.pulls.sheet(id)
  live stage = await Server.pulls.stage(id)
  live moves_done = if @stage is :working(done) { done } else { 0 }
  live title = if @sheet is some(sheet) {
    "A pull of {sheet.requests.size} requests"
  } else {
    "A pull"
  }

  <title>{@title}</title>
  <main class="flow">
    <header>
      <hgroup>
        <h1>{@title}</h1>
        if @sheet is not none { <p><span class="badge hue-1">"Being fetched"</span></p> }
      </hgroup>
      if @sheet is some(sheet) { <PullButtons id={id} sheet={sheet}/> }
    </header>
    if @sheet is some(sheet) {
      <PullDetails
        sheet={sheet}
        moves_done={@moves_done}
        on.tick={await Server.pulls.tick(id, value)}
        on.untick={
          // allow(unchecked-edit): the ticks are meant to change as the yardmaster watches.
          await Server.pulls.untick(id, Seen.of(@moves_done), value)
        }
      />
    } else {
      <p class="empty">
        if @stage is :finished {
          "This pull is done, and each of its requests has been charged."
        } else {
          "This pull was stopped, and its requests went back to the queue."
        }
      </p>
      <a href="/work">"Go to the queue"</a>
    }
  </main>
}

view PullButtons(id: Text, sheet: PullSheet) {
  fn stop() {
    if await confirm_stop("Stop the pull?", "All {sheet.requests.size} requests") {
      await Server.pulls.stop(id)
      router.push("/work")
    }
  }

  fn finish() {
    (count, fees) = (sheet.requests.size, dollars(total_fee(sheet)))
    if await confirm_finish(sheet.requests.sum(it => it.cars), "{count} requests {fees} in all") {
      await Server.pulls.finish(id)
      toasts.show("{count} requests were charged {fees} in all.", kind: :success)
      router.push("/work")
    }
  }

  <div class="row screen-only">
    <CrewButtons
      stop_label="Stop pull"
      finish_label="Finish pull"
      on.stop={await stop()}
      on.finish={await finish()}
    />
  </div>
}
