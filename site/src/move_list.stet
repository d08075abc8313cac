// The moves on one track, under a drawing of how far they've got.
import ../../src/moves { Step }
import ../../src/switch_list { TrackWork }
import ./drawing { CarFigure, Look, TrackFigure, YardMap }

// The moves are numbered through the whole list, and `earlier` of them are on other tracks.
// `moves_done` is none until work starts, and each handler gets the number of moves to leave
// ticked. In a pull, `numbers` says which request fetches each car.
pub view TrackMoves(
  work: TrackWork,
  earlier: Int,
  moves_done: Int?,
  on.tick: Size,
  on.untick: Size,
  numbers: [Int?] = [],
) {
  live name = work.track.details.name
  live done = moves_done else 0
  live done_here = (@done - earlier).clamp(0, work.moves.size)

  <div class="stack track-moves">
    <YardMap label="{@name}, with the cars to move">
      <TrackFigure label={@name}>
        view heading() { <a href="/tracks/{work.track.id}">{@name}</a> }
        for at, car in work.track.cars {
          <li><CarFigure mark={car.mark} kind={car.kind} look={look_of(work, at, @done_here)}/></li>
        }
      </TrackFigure>
    </YardMap>
    <ol class="moves" aria-label="Moves on {@name}">
      for i, move in work.moves key i {
        (number, car) = (earlier + i + 1, work.track.cars[move.car])
        <li aria-current={if moves_done is not none and number == @done + 1 { "step" }}>
          <label class.made={number <= @done}>
            if moves_done is not none {
              <input
                type="checkbox"
                aria-label="Move {number} is made"
                checked={number <= @done}
                on.change={
                  if checked { await on.tick(number) } else { await on.untick(number - 1) }
                }
              />
            }
            <span class="move-number">"{number}"</span>
            <span class="order">
              <b class={move.step.name}>{verb(move.step)}</b>" "<strong>{car.mark}</strong>
            </span>
            <small>
              "{destination(move.step, @name)} · {car.kind.label}, {car.customer}"
              if numbers.get(move.car) is some(some(request)) { ", request {request}" }
            </small>
          </label>
        </li>
      }
    </ol>
  </div>
}

// A car fades while it's off the track.
fn look_of(work: TrackWork, at: Int, done: Int) -> Look {
  if work.moves[..done].last_where(move => move.car == at) is some(last) {
    return if last.step is :put_back { :plain } else { :faded }
  }

  if work.wanted[at] { return :fetched }
  if work.moves.any(move => move.car == at) { :blocking } else { :plain }
}

table verb(step: Step) -> Str {
  :set_aside => "Set aside"
  :pull_out  => "Pull out"
  :put_back  => "Put back"
}

fn destination(step: Step, track: Str) -> Text {
  match step {
    :set_aside => "To the lead"
    :pull_out => "For departure"
    :put_back => "To {track}"
  }
}
