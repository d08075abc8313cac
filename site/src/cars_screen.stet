// A customer's cars, with how deep each is buried. A yardmaster can open this for any customer.
import icons { Icon }
import ../../share/blocking
import ../../share/holdings { Spot, TrackView }
import ../../src/account
import ../../src/portal
import ./drawing { CarFigure, Legend, Look, Space, TrackFigure, YardMap }
import ./layout { Shell, dollars }
import ./order_panel { Choice, OrderPanel, outcome_of }
import ./own_cars_table { OwnCarsTable, own_cars }

view CarsScreen(customer_id: Text) at "/customers/{customer_id}" in Shell {
  live holdings = await Server.portal.view_of(customer_id)
  live standing = await Server.account.standing()
  live rows = own_cars(@holdings)
  var choice = Choice {}
  live outcome = outcome_of(@holdings, @choice)
  live wanted = if @outcome is :planned(_, plan) { copy plan.wanted } else { [] }

  fn toggle(mark: Str) {
    if @choice.picks.has(mark) {
      @choice.picks.retain(other => other != mark)
    } else {
      @choice.picks.push(mark)
    }
  }

  <title>"{@holdings.customer}'s cars"</title>
  <main class="flow">
    <header>
      <hgroup>
        <h1>{@holdings.customer}</h1>
        <p>
          "{@rows.size.with_noun("car", "cars")} in the yard. A fetch costs {dollars(@holdings.rate)} for each car that has to be moved out of the way."
        </p>
      </hgroup>
      if @standing is :yardmaster {
        <a class="button" href="/customers/{customer_id}/requests">
          <Icon name={icons.clipboard_list}/>"Their requests"
        </a>
      }
    </header>
    if @rows.is_empty() {
      <p class="empty">"You have no cars in the yard. They'll appear here as they arrive."</p>
    } else {
      <div class="beside">
        <div class="stack">
          <YardMap label="Your tracks">
            for t, track in @holdings.tracks {
              <OwnTrack
                track={track}
                wanted={@wanted.get(t) else []}
                picks={@choice.picks}
                on.toggle={toggle(value)}
              />
            }
          </YardMap>
          <Legend
            entries={[
              (:fetched, "Would be fetched"),
              (:blocking, "Moved aside and put back"),
              (:requested, "Already requested"),
            ]}
          />
          <OwnCarsTable rows={@rows} picks={@choice.picks} on.toggle={toggle(value)}/>
        </div>
        <aside class="follows">
          <OrderPanel
            customer_id={customer_id}
            holdings={@holdings}
            outcome={@outcome}
            choice={edit @choice}
          />
        </aside>
      </div>
    }
  </main>
}

// `wanted` is empty while there's no quote.
view OwnTrack(track: TrackView, wanted: [Bool], picks: [Text], on.toggle: Text) {
  <TrackFigure label={track.name}>
    view heading() { {track.name} }
    for at, spot in track.spots key at {
      look = look_of(spot, wanted, at)
      <li>
        match spot {
          :space => <Space look={look}/>
          :requested(car) => <CarFigure mark={car.mark} kind={car.kind} look={look}/>
          :own(car) => <button
            class="plain pickable"
            aria-label="{car.mark}, {car.kind.label}"
            aria-pressed={picks.has(car.mark)}
            on.click={on.toggle(car.mark)}
          >
            <CarFigure mark={car.mark} kind={car.kind} look={look}/>
          </button>
        }
      </li>
    }
  </TrackFigure>
}

fn look_of(spot: Spot, wanted: [Bool], at: Int) -> Look {
  if at < blocking.reach(wanted) {
    return if wanted[at] { :fetched } else { :blocking }
  }

  if spot is :requested(_) { :requested } else { :plain }
}
