// One request's list of moves, which a yardmaster starts, ticks off and finishes.
import browser
import calls { Seen }
import router
import widgets/toasts
import ../../src/work { Attempt, Sheet }
import ./crew_sheet { CrewButtons, Figures, confirm_finish, confirm_stop, tally_of }
import ./layout { Shell, dollars }
import ./move_list { TrackMoves }
import ./moved_list { MovedCarsButton }
import ./request_card { CancelButton, ProgressBadge, RequestCard }

view SheetScreen(customer_id: Text, number: Int) at "/work/{customer_id}/{number}" in Shell {
  live sheet = await Server.work.sheet(customer_id, number)
  live request = @sheet.request
  live title = "{@request.customer}, request {number}"

  <title>{@title}</title>
  <main class="flow">
    <header>
      <hgroup>
        <h1>{@title}</h1>
        <p class="row">
          <ProgressBadge progress={@request.progress}/>"Asked for by {@request.asked_by}"
        </p>
      </hgroup>
      <div class="row screen-only">
        if @sheet.attempt is some(attempt) {
          <WorkButtons attempt={attempt} sheet={@sheet}/>
        } else if @sheet.pull_id is some(id) {
          <a class="button primary" href="/pulls/{id}">"Open the pull"</a>
        } else if @request.progress is :waiting {
          <CancelButton request={@request}/>
          <button class="primary" on.click={await Server.work.start(customer_id, number)}>
            "Start work"
          </button>
        }
      </div>
    </header>
    if @sheet.pull_id is not none {
      <p class="muted">
        "This request is in a pull, which has one list of moves, and is stopped or finished as a whole."
      </p>
    }
    if @sheet.list.is_empty() {
      <ul class="cards">
        <RequestCard request={@request} title="Request {number}">
          if @request.progress is :done(..) {
            <MovedCarsButton customer_id={customer_id} number={number} audience={:yard}/>
          }
        </RequestCard>
      </ul>
    } else {
      <OpenSheet sheet={@sheet}/>
    }
  </main>
}

view OpenSheet(sheet: Sheet) {
  live quote = sheet.request.quote
  live tally = tally_of(sheet.list)

  if not sheet.request.note.is_blank() { <p class="alert">"“{sheet.request.note}”"</p> }
  if sheet.attempt is none {
    <p class="muted">
      "These moves are for the tracks as they are now. Start work before the crew goes out, so that nothing else changes them."
    </p>
  }
  <Figures
    tally={@tally}
    moves_done={sheet.moves_done}
    fee_label={
      if @tally.set_aside == @quote.moved {
        "Fee"
      } else {
        "Fee (quoted at {dollars(@quote.fee())})"
      }
    }
    fee={dollars(@quote.fee_after(@tally.set_aside))}
  />
  for i, work in sheet.list key work.track.id {
    <TrackMoves
      work={work}
      earlier={@tally.earlier[i]}
      moves_done={sheet.attempt.map(_ => sheet.moves_done)}
      on.tick={await Server.work.tick(sheet.attempt else return, value)}
      on.untick={
        // allow(unchecked-edit): the ticks are meant to change as the yardmaster watches.
        await Server.work.untick(sheet.attempt else return, Seen.of(sheet.moves_done), value)
      }
    />
  }
}

// Each question is about the attempt that was on the screen when it was asked.
view WorkButtons(attempt: Attempt, sheet: Sheet) {
  fn stop() {
    asked = copy attempt
    if await confirm_stop("Stop work?", "The request") { await Server.work.stop(asked) }
  }

  fn finish() {
    (asked, request) = (copy attempt, copy sheet.request)
    fee = dollars(request.quote.fee_after(tally_of(sheet.list).set_aside))
    if await confirm_finish(request.quote.cars.size, "{request.customer} {fee}") {
      await Server.work.finish(asked)
      toasts.show("{request.customer} was charged {fee}.", kind: :success)
      router.push("/work")
    }
  }

  <CrewButtons
    stop_label="Stop work"
    finish_label="Finish request"
    on.stop={await stop()}
    on.finish={await finish()}
  />
}
