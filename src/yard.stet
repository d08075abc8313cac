// The first screen, which is the whole yard for a yardmaster.
import extra/text_order
import server/backend { User }
import ./access
import ./state { State }

pub data YardTrack { key id: Text, name: Text, capacity: Int }

pub type Home = yard(List<YardTrack>) | customer(Text) | waiting

export query home(user: User, db: State) -> Home {
  if not access.is_yardmaster(user) {
    customer_id = access.employer_of(db, user) else return :waiting
    return :customer(access.viewer(db, user, customer_id).customer_name)
  }

  var tracks = db.tracks.all().map(row => {
    track = row.value()
    YardTrack { id: row.key(), name: track.name, capacity: track.capacity }
  })

  text_order.sort_by(edit tracks, track => track.name)
  :yard(tracks)
}
