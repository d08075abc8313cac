// The parts that a request's sheet and a pull's have in common.
import browser
import icons { Icon }
import widgets/dialog
import ../../src/switch_list { TrackWork }
import ./layout { Stat }

// The buttons for work that's under way.
pub view CrewButtons(stop_label: Str, finish_label: Str, on.stop, on.finish) {
  <button class="ghost" on.click={window.print()}><Icon name={icons.printer}/>"Print"</button>
  <button on.click={await on.stop()}>{stop_label}</button>
  <button class="primary" on.click={await on.finish()}>{finish_label}</button>
}

// `waiting` names what goes back to the queue, as in "The request".
pub fn confirm_stop(question: Str, waiting: Str) -> Bool {
  detail = "Only do this if every car is back where it was. {waiting} will wait in the queue."
  await dialog.confirm(question, detail: detail, accept: "Stop")
}

// `charge` says who pays what, as in "Grain $75.00".
pub fn confirm_finish(departures: Int, charge: Str) -> Bool {
  detail = "This records {departures.with_noun("departure", "departures")}, and charges {charge}."
  await dialog.confirm("Have all the moves been made?", detail: detail, accept: "Finish")
}

// The counts of a list of moves, which are numbered through all its tracks. `earlier` has how many
// come before each track's.
pub data Tally { fetched: Size = 0, set_aside: Size = 0, moves: Size = 0, earlier: List<Size> = [] }

pub fn tally_of(list: [TrackWork]) -> Tally {
  var tally = Tally {}
  for work in list {
    tally.earlier.push(tally.moves)
    tally.moves += work.moves.size
    tally.fetched += work.moves.count(move => move.step is :pull_out)
    tally.set_aside += work.moves.count(move => move.step is :set_aside)
  }

  tally
}

// Only a pull has `one_by_one`.
pub view Figures(tally: Tally, moves_done: Int, fee_label: Str, fee: Str, one_by_one: Int? = none) {
  <dl class="stats">
    <Stat label="Cars to fetch" value="{tally.fetched}"/>
    <Stat label="Cars to move aside" value="{tally.set_aside}"/>
    if one_by_one is some(count) { <Stat label="If worked one by one" value="{count}"/> }
    <Stat label="Moves made" value="{moves_done} of {tally.moves}"/>
    <Stat label={fee_label} value={fee}/>
  </dl>
}
