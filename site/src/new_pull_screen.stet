// What a pull of the chosen requests would do, before it's started.
import calls
import locale
import router
import ../../src/pull_sheet { PullSheet }
import ../../src/pulls { RequestKey }
import ./layout { Shell }
import ./pull_choice
import ./pull_details { PullDetails }

view NewPullScreen() at "/pulls" in Shell {
  var has_started = false

  fn start() {
    id = await Server.pulls.start(pull_choice.chosen.keys())
    @has_started = true
    pull_choice.set([])
    router.replace("/pulls/{id}")
  }

  <title>"A new pull"</title>
  <main class="flow">
    if @has_started {
      <p class="empty" aria-busy="true">"Opening the pull…"</p>
    } else if pull_choice.chosen.size < 2 {
      <h1>"A new pull"</h1>
      <p class="empty">"Choose two or more waiting requests in the queue."</p>
      <a href="/work">"Go to the queue"</a>
    } else {
      <NewPull keys={pull_choice.chosen.keys()} on.start={await start()}/>
    }
  </main>
}

view NewPull(keys: List<RequestKey>, on.start) {
  live preview = Server.pulls.preview(keys)

  <header>
    <hgroup>
      <h1>"A pull of {keys.size} requests"</h1>
      <p><span class="badge warning">"Not started"</span></p>
    </hgroup>
    <div class="row screen-only">
      <a class="button" href="/work">"Change the choice"</a>
      <button
        class="primary"
        disabled={@preview is not some(:ready(_))}
        on.click={await on.start()}
      >
        "Start pull"
      </button>
    </div>
  </header>
  match @preview {
    some(:ready(sheet)) => <ReadyPull sheet={sheet}/>
    some(:outdated(reasons, waiting)) => {
      <div class="alert warning" role="status">
        <div>
          for i, reason in reasons key i { <p>{reason}</p> }
        </div>
      </div>
      <p>
        <button on.click={pull_choice.set(waiting)}>
          if reasons.size == 1 { "Leave it out" } else { "Leave them out" }
        </button>
      </p>
    }
    none => if @preview.failure is some(failure) {
      <p class="alert danger">{failure.message}</p>
    } else {
      <p class="empty" aria-busy="true">"Working out the moves…"</p>
    }
  }
}

view ReadyPull(sheet: PullSheet) {
  live held = sheet.list.filter_map(it => if it.work.track.is_worked {
    some("{it.work.track.details.name}")
  } else {
    none
  })

  if not @held.is_empty() {
    <p class="alert warning" role="status">
      "A crew is working {locale.list(@held)}, so this pull can't start yet."
    </p>
  }
  <p class="muted">
    "These moves and fees are for the tracks as they are now. Start the pull before the crew goes out, so that nothing else changes them."
  </p>
  <PullDetails sheet={sheet} moves_done={none}/>
}
