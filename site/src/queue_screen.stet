// The yardmaster's queue of open requests, where they choose some for a pull.
import icons { Icon }
import locale
import router
import ../../src/pulls { RequestKey }
import ../../src/work { Queued }
import ./layout { Shell }
import ./pull_choice
import ./request_card { RequestCard }
import ./shared_tracks

view QueueScreen() at "/work" in Shell {
  live queue = await Server.work.queue()
  live tracks = @queue.map(queued => if is_waiting(queued) { copy queued.tracks } else { [] })
  live sharers = shared_tracks.requests_by_track(@tracks)
  live chosen = @queue.filter_map(queued => {
    if is_waiting(queued) and pull_choice.chosen.has(key_of(queued)) {
      some(key_of(queued))
    } else {
      none
    }
  })

  fn choose_linked(first: RequestKey) {
    at = @queue.find_where(queued => key_of(queued) == first) else return
    pull_choice.add(shared_tracks.linked(@tracks, at).map(it => key_of(@queue[it])))
  }

  <title>"Requests"</title>
  <main class="flow">
    <header>
      <hgroup>
        <h1>"Requests"</h1>
        <p>
          "The oldest comes first. Open one for its list of moves, or choose several to work in one pull."
        </p>
      </hgroup>
    </header>
    if @queue.is_empty() { <p class="empty">"Nobody is waiting for a car."</p> }
    <ul class="cards" aria-label="Open requests">
      for at, queued in @queue key key_of(queued) row_height 240 {
        <QueuedCard
          queued={queued}
          sharing={sharing_of(@queue, @sharers, at)}
          on.choose_linked={choose_linked(key_of(queued))}
        />
      }
    </ul>
    if not @chosen.is_empty() { <ChoiceBar chosen={@chosen}/> }
  </main>
}

fn key_of(queued: Queued) -> RequestKey { (copy queued.request.customer_id, queued.request.number) }

fn is_waiting(queued: Queued) -> Bool { queued.request.progress is :waiting }

// `sharing` has a line for each track that other waiting requests are on.
view QueuedCard(queued: Queued, sharing: [Text], on.choose_linked) {
  live request = queued.request
  live title = "{@request.customer}, request {@request.number}"

  <RequestCard request={@request} title={@title}>
    view footer() {
      if not is_waiting(queued) { return }
      <div class="row choosing">
        <label>
          <input
            type="checkbox"
            aria-label="Choose {@title}"
            checked={pull_choice.chosen.has(key_of(queued))}
            on.change={
              if checked {
                pull_choice.add([key_of(queued)])
              } else {
                pull_choice.remove(key_of(queued))
              }
            }
          />
          "Choose for a pull"
        </label>
        if not sharing.is_empty() {
          <button
            class="link"
            aria-label="Choose with all that are linked to {@title}"
            on.click={on.choose_linked()}
          >
            "Choose with all that are linked"
          </button>
          <ul class="sharing">
            for line in sharing { <li>{line}</li> }
          </ul>
        }
      </div>
    }
    <a
      class="button way-in"
      href="/work/{@request.customer_id}/{@request.number}"
      aria-label="Open {@title}"
    >
      "Open request"<Icon name={icons.arrow_right}/>
    </a>
    if queued.pull_id is some(id) {
      <a href="/pulls/{id}" aria-label="Open the pull of {@title}">"Open the pull"</a>
    } else {
      <small>
        "{queued.move_count.with_noun("move", "moves")} on {tracks_in_brief(queued.tracks)}"
      </small>
    }
  </RequestCard>
}

view ChoiceBar(chosen: List<RequestKey>) {
  <div class="card row choice-bar screen-only">
    <strong role="status">"{chosen.size.with_noun("request", "requests")} chosen"</strong>
    if chosen.size < 2 { <span class="muted">"A pull takes two or more."</span> }
    <button class="end" on.click={pull_choice.set([])}>"Clear"</button>
    <button
      class="primary"
      disabled={chosen.size < 2}
      on.click={
        pull_choice.set(chosen)
        router.push("/pulls")
      }
    >
      "See the pull"
    </button>
  </div>
}

// A card names this many of its shared tracks, and as many requests on each.
const most_named = 5

fn sharing_of(queue: [Queued], sharers: Map<Text, List<Size>>, at: Int) -> List<Text> {
  if not is_waiting(queue[at]) { return [] }
  shared = queue[at].tracks.filter(name => sharers[name].size > 1)
  var lines = shared[..min(shared.size, most_named)].map(name => {
    others = sharers[name].filter(other => other != at)
    var titles = others[..min(others.size, most_named)].map(other => {
      "{queue[other].request.customer} request {queue[other].request.number}"
    })

    if others.size > most_named { titles.push("{others.size - most_named} more") }
    "Shares {name} with {locale.list(titles)}"
  })

  if shared.size > most_named {
    lines.push("Shares {(shared.size - most_named).with_noun("more track", "more tracks")}")
  }

  lines
}

fn tracks_in_brief(names: [Text]) -> Text {
  if names.size == 1 { copy names[0] } else { "{names.size} tracks" }
}
