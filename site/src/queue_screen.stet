// The yardmaster's queue of open requests.
import ../../src/work
import ./layout { Shell }
import ./request_card { RequestCard }

view QueueScreen() at "/work" in Shell {
  live queue = await Server.work.queue()

  <title>"Requests"</title>
  <main class="flow">
    <header>
      <hgroup>
        <h1>"Requests"</h1><p>"The oldest comes first. Open one for its list of moves."</p>
      </hgroup>
    </header>
    if @queue.is_empty() { <p class="empty">"Nobody is waiting for a car."</p> }
    <ul class="cards" aria-label="Open requests">
      for queued in @queue key (queued.request.customer_id, queued.request.number) {
        request = queued.request
        <RequestCard request={request} title="{request.customer}, request {request.number}">
          <a class="button" href="/work/{request.customer_id}/{request.number}">
            "{queued.move_count.with_noun("move", "moves")} on {tracks_in_brief(queued.tracks)}"
          </a>
        </RequestCard>
      }
    </ul>
  </main>
}

fn tracks_in_brief(names: [Text]) -> Text {
  if names.size == 1 { copy names[0] } else { "{names.size} tracks" }
}
