// One request, as both its customer and the yardmaster see it.
import locale
import widgets/relative_time { RelativeTime }
import ../../src/requests { Progress, ShownRequest }
import ./drawing { CarFigure, Mistake }
import ./layout { Field, FormDialog, dollars }

// `children` are its buttons.
pub view RequestCard(
  request: ShownRequest,
  title: Str,
  children: view(),
  footer: view() = view() {},
) {
  <li class="card request">
    <div class="stack">
      <div>
        <div class="row"><h3>{title}</h3><ProgressBadge progress={request.progress}/></div>
        <p class="muted">
          "Asked for by {request.asked_by} · "
          <RelativeTime at={request.asked_at} is_past={true}/>
          if not request.any_of.is_empty() {
            " · Any {locale.list(request.any_of.map(it => it.kind.counted(it.count)))}"
          }
        </p>
      </div>
      <div class="request-cars">
        for car in request.quote.cars { <CarFigure mark={car.mark} kind={car.kind}/> }
        for i in 0..request.mistakes key i { <Mistake/> }
      </div>
      if not request.note.is_blank() { <p>"“{request.note}”"</p> }
    </div>
    <div class="stack request-fee">
      <Fee request={request}/>
      <div class="row">children()</div>
    </div>
    footer()
  </li>
}

pub view ProgressBadge(progress: Progress) {
  match progress {
    :waiting => <span class="badge warning">"Waiting"</span>
    :working => <span class="badge hue-1">"Being fetched"</span>
    :done(_, _, _) => <span class="badge success">"Done"</span>
    :canceled(_, _, _) => <span class="badge">"Canceled"</span>
  }
}

view Fee(request: ShownRequest) {
  live quote = request.quote

  <p class="fee">
    match request.progress {
      :waiting | :working => {
        <strong>{dollars(@quote.fee())}</strong>
        if @quote.moved > 0 {
          <small>"At most, for {@quote.moved.with_noun("car", "cars")} in the way"</small>
        }
      }
      :done(at, moved, fee) => {
        <strong>{dollars(fee)}</strong>
        <small>
          "{moved.with_noun("car", "cars")} moved"
          if moved != @quote.moved { ", and {@quote.moved} quoted" }
        </small>
        <small>"Fetched {locale.date_time(at)}"</small>
        if not request.pulled_with.is_empty() {
          noun = if request.pulled_with.size == 1 { "request" } else { "requests" }
          <small>
            "Pulled with {noun} {locale.list(request.pulled_with.map(number => "{number}"))}"
          </small>
        }
      }
      :canceled(at, by, reason) => {
        <strong>"No charge"</strong>
        <small>"Canceled by {by}, {locale.date_time(at)}"</small>
        if not reason.is_blank() { <small>"“{reason}”"</small> }
      }
    }
  </p>
}

pub view CancelButton(request: ShownRequest) {
  var is_asking = false

  <button aria-label="Cancel request {request.number}" on.click={@is_asking = true}>
    "Cancel request"
  </button>
  if @is_asking {
    <FormDialog title="Cancel request {request.number}?" on.close={@is_asking = false}>
      <form on.submit={await Server.requests.cancel(request.customer_id, request.number, form)}>
        <p class="muted">"The cars stay where they are, and there's no charge."</p>
        <Field label="Reason" name="reason" placeholder="Optional" autocomplete="off" autofocus/>
        <footer>
          <button class="danger">"Cancel it"</button>
          <button type="button" on.click={@is_asking = false}>"Keep it"</button>
        </footer>
      </form>
    </FormDialog>
  }
}
