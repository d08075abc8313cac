// The yardmaster's queue of open requests.
import icons { Icon }
import ../../src/work
import ./layout { Shell }
import ./request_card { RequestCard }

view QueueScreen() at "/work" in Shell {
  live queue = await Server.work.queue()

  <title>"Requests"</title>
  <main class="flow">
    <header>
      <hgroup>
        <h1>"Requests"</h1><p>"The oldest comes first. Open one for its list of moves."</p>
      </hgroup>
    </header>
    if @queue.is_empty() { <p class="empty">"Nobody is waiting for a car."</p> }
    <ul class="cards" aria-label="Open requests">
      for queued in @queue key (queued.request.customer_id, queued.request.number) {
        request = queued.request
        title = "{request.customer}, request {request.number}"
        <RequestCard request={request} title={title}>
          <a
            class="button way-in"
            href="/work/{request.customer_id}/{request.number}"
            aria-label="Open {title}"
          >
            "Open request"<Icon name={icons.arrow_right}/>
          </a>
          <small>
            "{queued.move_count.with_noun("move", "moves")} on {tracks_in_brief(queued.tracks)}"
          </small>
        </RequestCard>
      }
    </ul>
  </main>
}

fn tracks_in_brief(names: [Text]) -> Text {
  if names.size == 1 { copy names[0] } else { "{names.size} tracks" }
}
