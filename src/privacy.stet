// Proves that a customer's view of the yard doesn't depend on anyone else's cars. Nothing calls
// this.
import server/backend { User }
import /share/holdings { Holdings, TrackView }
import ./portal
import ./state { State, StoredCar, Track }

type Outcome<T, E> = replied(T) | refused(E)

fn outcome<T, E>(call: fn() -> T fails E) -> Outcome<T, E> {
  :replied(call() catch refusal { return :refused(refusal) })
}

// Giving another's car any other mark, type or owner makes no difference to the view, or to its
// refusal. `fails nothing` makes sure that refusals are caught and compared.
pub fn anothers_car_changes_no_view(
  db: State,
  user: User,
  customer_id: Text,
  track_id: Text,
  at: Size,
  other: StoredCar,
) -> ProofOnly<Bool> fails nothing {
  claim result

  var track = db.tracks.get(track_id) else return proof_only(true)
  if at >= track.cars.size or track.cars[at].owner == customer_id or other.owner == customer_id {
    return proof_only(true)
  }

  var changed = copy db
  track.cars[at] = other

  // allow(lost-edit): the copy is only there to be compared
  changed.tracks.put(track_id, track)
  prove look_alike(db, changed, customer_id) and look_alike(changed, db, customer_id)

  first = outcome(() => portal.view_of(user, db, customer_id))
  second = outcome(() => portal.view_of(user, changed, customer_id))
  if first is :replied(was) and second is :replied(now) {
    proof same_tracks(db, changed, customer_id, was, now)
    proof same_tracks(changed, db, customer_id, now, was)
    prove was.customer == now.customer and was.rate == now.rate
    return proof_only(are_alike(was, now))
  }

  proof_only(identical(first, second))
}

// This leaves out the order of the tracks, since a proof can't follow that through an index.
spec fn are_alike(was: Holdings, now: Holdings) -> Bool {
  was.customer == now.customer
    and was.rate == now.rate
    and (every view in was.tracks { now.tracks.has(view) })
    and every view in now.tracks { was.tracks.has(view) }
}

spec fn look_alike(one: State, two: State, customer_id: Str) -> Bool {
  identical(one.requests, two.requests) and every id: Text {
    if one.tracks.row(id) is some(a) {
      two.tracks.row(id) is some(b) and differ_in_others(a, b, customer_id)
    }
  }
}

spec fn differ_in_others(a: Track, b: Track, customer_id: Str) -> Bool {
  a.name == b.name and a.cars.size == b.cars.size and every at in 0..a.cars.size {
    identical(a.cars[at], b.cars[at])
      or (a.cars[at].owner != customer_id and b.cars[at].owner != customer_id)
  }
}

proof fn same_tracks(one: State, two: State, customer_id: Str, was: Holdings, now: Holdings) {
  require look_alike(one, two, customer_id)
  require portal.shows_yard(one, customer_id, was) and portal.shows_yard(two, customer_id, now)
  claim every view in was.tracks { now.tracks.has(view) }

  prove every id: Text {
    if one.tracks.row(id) is some(a) and portal.is_used_by(a, customer_id) {
      two.tracks.row(id) is some(b) and portal.is_used_by(b, customer_id)
    }
  }

  prove every mark: Text { one.is_asked_for(mark) == two.is_asked_for(mark) }
  prove every a: Track, b: Track, x: TrackView {
    if differ_in_others(a, b, customer_id) and portal.shows_track(one, customer_id, a, x) {
      portal.shows_track(two, customer_id, b, x)
    }
  }

  prove every b: Track, x: TrackView, y: TrackView {
    if portal.shows_track(two, customer_id, b, x) and portal.shows_track(two, customer_id, b, y) {
      x == y
    }
  }

  prove every view in was.tracks {
    any id: Text {
      two.tracks.row(id) is some(b)
        and portal.is_used_by(b, customer_id)
        and portal.shows_track(two, customer_id, b, view)
    }
  }
}
