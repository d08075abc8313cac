// One customer's requests.
import ../../src/requests
import ./layout { Shell }
import ./moved_list { MovedCarsButton }
import ./request_card { CancelButton, RequestCard }

view RequestsScreen(
  customer_id: Text,
  before: Text? = none,
) at "/customers/{customer_id}/requests" in Shell {
  live listed = await Server.requests.list(customer_id, before)

  <title>"Requests"</title>
  <main class="flow">
    <header>
      <hgroup><h1>"Requests"</h1><p>{@listed.customer}</p></hgroup>
      <a class="button primary" href="/customers/{customer_id}">"Fetch cars"</a>
    </header>
    if @listed.open.is_empty() { <p class="empty">"No request is open."</p> }
    <ul class="cards" aria-label="Open requests">
      for request in @listed.open key request.number {
        <RequestCard request={request} title="Request {request.number}">
          if request.progress is :waiting { <CancelButton request={request}/> }
        </RequestCard>
      }
    </ul>
    if not @listed.ended.is_empty() {
      <h2>"Earlier"</h2>
      <ul class="cards" aria-label="Earlier requests">
        for request in @listed.ended key request.number {
          <RequestCard request={request} title="Request {request.number}">
            if request.progress is :done(..) {
              <MovedCarsButton
                customer_id={customer_id}
                number={request.number}
                audience={:customer}
              />
            }
          </RequestCard>
        }
      </ul>
    }
    <nav class="row" aria-label="Pages">
      if before is not none {
        <a href="/customers/{customer_id}/requests">"Newest requests"</a>
      }
      if @listed.older is some(older) {
        <a class="end" href="/customers/{customer_id}/requests?before={older}">"Older requests"</a>
      }
    </nav>
  </main>
}
