// The drawing of a yard. Each track runs from its open end, on the left, to its buffer stop.
import ../../share/cars { Kind }

// What's happening to a car, which colors the ground that it stands on.
pub type Look = plain | fetched | blocking | requested | arriving | faded

// The tracks scroll sideways together, so that cars at the same depth stay in one column.
pub view YardMap(label: Str, children: view()) {
  <div class="map" role="group" aria-label={label} tabindex="0">
    <div class="map-tracks">
      <p class="map-exit">"← Way out"</p>
      children()
    </div>
  </div>
}

// `heading` names the track, and `children` are its cars, each in an <li>.
pub view TrackFigure(label: Str, heading: view(), children: view()) {
  <div class="track">
    <div class="track-name">heading()</div>
    <ol aria-label={label}>children()</ol>
  </div>
}

pub view CarFigure(mark: Str, kind: Kind, look: Look = :plain) {
  <span class="car" data-look={look.name}>
    <Silhouette kind={kind}/><span class="mark">{mark}</span>
  </span>
}

pub view Silhouette(kind: Kind) {
  <svg class={kind.name} viewBox="0 0 72 30" aria-hidden="true">
    <path class="body" d={outline(kind)}/>
    <path class="lines" d={lines(kind)}/>
    <path class="frame" d="M0 23h72"/>
    for x in [10, 18, 54, 62] { <circle cx={x} cy="26.5" r="3"/> }
  </svg>
}

// Someone else's car, which is drawn the same whatever it is.
pub view Space(look: Look = :plain) {
  <span class="car space" data-look={look.name} role="img" aria-label="Someone else's car">
    <Blank/>
  </span>
}

// A car that was put down to the customer, and may be someone else's.
pub view Mistake() {
  <span class="car mistake"><Blank/><span class="mark">"Recorded by mistake"</span></span>
}

view Blank() {
  <svg viewBox="0 0 72 30" preserveAspectRatio="none" aria-hidden="true">
    <rect x="3" y="6" width="66" height="21" rx="4"/>
  </svg>
}

pub view Legend(entries: [(Look, Str)]) {
  <p class="legend">
    for (look, words) in entries key look.name { <span><i data-look={look.name}></i>{words}</span> }
  </p>
}

table outline(kind: Kind) -> Literal {
  :boxcar or :reefer => "M3 4h66v18H3z"
  :covered_hopper    => "M3 6l4-3h58l4 3v7l-9 9H12l-9-9z"
  :open_hopper       => "M3 8h6q9-7 18-2 9-6 18 0 9-5 18 2h6v6l-9 8H12l-9-8z"
  :tank_car          => "M11 7h21V3h8v4h21a7.5 7.5 0 0 1 0 15H11a7.5 7.5 0 0 1 0-15z"
  :gondola           => "M3 12h66v10H3z"
  :flatcar           => "M3 7h3v11h60V7h3v15H3z"
  :autorack          => "M3 5l4-4h58l4 4v17H3z"
}

table lines(kind: Kind) -> Literal {
  :boxcar         => "M27 7h18v13H27zM36 7v13"
  :reefer         => "M31 7h14v13H31zM7 8h9M7 11h9M7 14h9"
  :covered_hopper => "M8 7h56M26 7v15M46 7v15"
  :open_hopper    => "M6 9h60M18 9v13M30 9v13M42 9v13M54 9v13"
  :tank_car       => "M20 7v15M52 7v15M33 7v15M39 7v15"
  :gondola        => "M14 12v10M25 12v10M36 12v10M47 12v10M58 12v10"
  :flatcar        => "M20 18v4M36 18v4M52 18v4"
  :autorack       => "M6 8h60M6 12h60M6 16h60"
}
