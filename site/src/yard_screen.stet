// The yardmaster's first screen, with every track and car.
import icons { Icon }
import text_search
import widgets/tooltips
import ../../src/yard { YardCar, YardTrack }
import ./drawing { CarFigure, Legend, Look, TrackFigure, YardMap }
import ./layout { Shell, Stat }
import ./mark_search { usual_spelling }
import ./track_forms { NewTrack }

view YardScreen(edit search: Text = "") at "/yard" in Shell {
  live all_tracks = await Server.yard.all_tracks()
  live car_count = @all_tracks.sum(track => track.cars.size)
  live capacity = @all_tracks.sum(track => Int(track.details.capacity))
  live mark = usual_spelling(@search)
  live found = @all_tracks.sum(track => track.cars.count(car => is_found(car, @search, @mark)))
  var is_adding = false

  <title>"The yard"</title>
  <main class="flow">
    <header>
      <hgroup>
        <h1>"The yard"</h1>
        <p>"Open a track to record its arrivals and departures."</p>
      </hgroup>
      <button on.click={@is_adding = true}><Icon name={icons.plus}/>"Add a track"</button>
    </header>
    if @all_tracks.is_empty() {
      <p class="empty">
        "There are no tracks yet. Add one, and then record the cars that are on it."
      </p>
    } else {
      <dl class="stats">
        <Stat label="Cars stored" value="{@car_count}"/>
        <Stat label="Room for" value="{@capacity - @car_count}"/>
        <Stat
          label="Cars requested"
          value="{@all_tracks.sum(track => track.cars.count(car => car.is_requested))}"
        />
      </dl>
      <div class="row">
        <input
          class="map-search"
          type="search"
          aria-label="Find cars"
          placeholder="Find a mark, type or customer"
          value={edit @search}
        />
        <p class="muted" role="status">
          if not @search.is_blank() { "{@found.with_noun("car", "cars")} found" }
        </p>
      </div>
      <YardMap label="The yard">
        for track in @all_tracks {
          <TrackInYard track={track} search={@search} mark={@mark}/>
        }
      </YardMap>
      <Legend entries={[(:requested, "Requested")]}/>
    }
  </main>
  <tooltips.Tooltips/>
  if @is_adding { <NewTrack on.close={@is_adding = false}/> }
}

view TrackInYard(track: YardTrack, search: Str, mark: Text?) {
  <TrackFigure label={track.details.name}>
    view heading() {
      <a href="/tracks/{track.id}">{track.details.name}</a>
      <small>"{track.cars.size} of {track.details.capacity}"</small>
      if track.is_worked { <span class="badge hue-1">"Crew at work"</span> }
    }
    for car in track.cars {
      look = if is_found(car, search, mark) { usual_look(car) } else { Look.faded }
      <li data-tip="{car.kind.label}, {car.customer}">
        <CarFigure mark={car.mark} kind={car.kind} look={look}/>
      </li>
    }
  </TrackFigure>
}

pub fn usual_look(car: YardCar) -> Look {
  if car.is_requested { :requested } else { :plain }
}

// `mark` is the search's usual spelling.
fn is_found(car: YardCar, search: Str, mark: Text?) -> Bool {
  described = "{car.mark} {car.mark.replace(" ", "")} {car.kind.label} {car.customer}"
  has_words(described, search) or (mark is some(usual) and has_words(described, usual))
}

fn has_words(text: Str, search: Str) -> Bool {
  search.words().list().all(word => text_search.contains(text, word))
}
