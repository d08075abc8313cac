// A customer's cars, with how deep each is buried. A yardmaster can open this for any customer.
import ../../share/holdings { Holdings, TrackView }
import ../../src/portal
import ./drawing { CarFigure, Space, TrackLine, YardMap }
import ./layout { Shell, Stat, dollars }
import ./own_cars_table { OwnCarsTable, own_cars }

view CarsScreen(customer_id: Text) at "/customers/{customer_id}" in Shell {
  live stored = await Server.portal.view_of(customer_id)
  live rows = own_cars(@stored)

  <title>"{@stored.customer}'s cars"</title>
  <main class="flow">
    <header>
      <hgroup>
        <h1>{@stored.customer}</h1>
        <p>
          "Fetching a car costs {dollars(@stored.rate)} for each car that has to be moved out of its way."
        </p>
      </hgroup>
    </header>
    if @rows.is_empty() {
      <p class="empty">"You have no cars in the yard. They'll appear here as they arrive."</p>
    } else {
      <dl class="stats">
        <Stat label="Cars stored" value="{@rows.size}"/>
        <Stat label="At the front" value="{@rows.count(row => row.in_front == 0)}"/>
      </dl>
      <YardMap label="Your tracks">
        for track in @stored.tracks { <OwnLine track={track}/> }
      </YardMap>
      <OwnCarsTable rows={@rows}/>
    }
  </main>
}

view OwnLine(track: TrackView) {
  <TrackLine label={track.name}>
    view heading() { {track.name} }
    for at, spot in track.spots key at {
      <li>
        if spot.car() is some(car) {
          <CarFigure mark={car.mark} kind={car.kind}/>
        } else {
          <Space/>
        }
      </li>
    }
  </TrackLine>
}
