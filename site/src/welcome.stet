// What a visitor sees: the sign-in form, beside a picture of what the app is for.
import icons { Icon }
import ./drawing { CarFigure, Legend, Space, TrackFigure, YardMap }
import ./sign_in { SignInForm }

pub view Welcome() {
  <main class="welcome">
    <div class="stack">
      <p class="welcome-brand"><Icon name={icons.train_track}/>"Storage Yard"</p>
      <h1>"Find the easiest car to reach"</h1>
      <p class="muted">
        "See how deep each of your cars is buried, and what it costs to fetch. Ask for any car of a type, and we'll name the one with the fewest in its way."
      </p>
      <YardMap label="An example">
        <TrackFigure label="Track 1">
          view heading() { "Track 1" }
          for i in 0..3 { <li><Space/></li> }
          <li><CarFigure mark="ABCX 1207" kind={:covered_hopper}/></li>
        </TrackFigure>
        <TrackFigure label="Track 2">
          view heading() { "Track 2" }
          <li><Space look={:blocking}/></li>
          <li><CarFigure mark="ABCX 3385" kind={:covered_hopper} look={:fetched}/></li>
          <li><CarFigure mark="ABCX 7740" kind={:boxcar}/></li>
          <li><Space/></li>
        </TrackFigure>
      </YardMap>
      <Legend
        entries={[(:fetched, "The cheapest hopper"), (:blocking, "Moved aside and put back")]}
      />
    </div>
    <SignInForm/>
  </main>
}
