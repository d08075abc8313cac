// What's saved of a request, from when it's made until it has ended.
part of state

pub type Note = Text where it.char_count() <= 300, "Keep this to 300 characters."

// The customer's id, and the request's number. Each customer's requests count from 1, so their
// numbers say nothing about anyone else's.
pub type RequestKey = (Text, Int)

// What the customer agreed to, which never changes. `asked_by` is a user's id.
pub data Terms { quote: Quote, any_of: List<AnyOf>, note: Note, asked_by: Text, asked_at: Moment }

pub Terms is store.Row {
  version = 2

  fn upgrade(take old: TermsV1) -> Terms {
    any_of: List<AnyOf> = if old.any_of is some(only) { [copy only] } else { [] }
    Terms {
      quote: old.quote,
      any_of,
      note: old.note,
      asked_by: old.asked_by,
      asked_at: old.asked_at,
    }
  }
}

// These were saved when an order could ask for only one type.
data TermsV1 { quote: Quote, any_of: AnyOf?, note: Note, asked_by: Text, asked_at: Moment }

pub TermsV1 is store.Row

// `id` sorts among the log's ids, whatever the clock does. Older releases didn't save one.
pub data Cancellation { at: Moment, by: Text, reason: Note, id: Text? = none }

// A crew has these tracks to itself.
pub data Work { started_at: Moment, track_ids: List<Text>, moves_done: Size = 0 }

// `moved` is how many cars the crew set aside, or in a pull, how many of those count for this
// request. The record says which they were, unless this was saved before records were kept.
pub data Receipt {
  at: Moment,
  moved: Size,
  fee: Usd,
  pull_id: Text? = none,
  record_id: Text? = none,
}

// The cars that a crew set aside on one track, in the order that it moved them. `track` is the name
// that the track had then. In a pull, a car can count for many customers, so it's saved once, and
// each request has a stretch of the cars.
pub data SetAside { track: TrackName, cars: List<StoredCar>, stretches: Map<RequestKey, Stretch> }

pub data Stretch { from: Size, to: Size }

pub spec fn SetAside.listed_for(self, key: RequestKey) -> [StoredCar] {
  Stretch { from, to } = @stretches.get(key) else return []
  if from <= to <= @cars.size { @cars[from..to] } else { [] }
}

pub fn SetAside.cars_for(self, key: RequestKey) -> [StoredCar] {
  claim identical(result, @listed_for(key))

  Stretch { from, to } = @stretches.get(key) else return []
  @cars[from..to]
}

// A request that's worked alone has its own Work. One that's in a pull has the id of the pull's.
pub type Status = waiting | working(Work) | in_pull(Text) | done(Receipt) | canceled(Cancellation)

pub data Request { terms: Terms, status: Status = :waiting }

pub fn Request.is_open(self) -> Bool { @status is :waiting | :working(_) | :in_pull(_) }

pub fn Request.pull_id(self) -> Text? {
  if @status is :in_pull(id) { copy id } else { none }
}

pub data RequestIndexes {
  // These have only the requests that are open.
  asked_at: store.Index<Moment>,
  customer: store.Index<Text>,
  mark: store.Index<Text>,
  worked_track: store.Index<Text>,
  pull: store.Index<Text>,

  // These have only those that are done.
  done_at: store.Index<Moment>,
  customer_done_at: store.Index<(Text, Moment)>,
  done_in_pull: store.Index<Text>,
  customer_done_in_pull: store.Index<(Text, Text)>,
}

pub RequestIndexes is store.Indexes<RequestKey, Private<Request>> {
  fn add_keys(edit self, _key: RequestKey, stored: Private<Request>) {
    claim every id: Text {
      @worked_track.has(id)
        == ((old self).worked_track.has(id)
          or (opened(stored).status is :working(crew) and crew.track_ids.has(id)))
    }

    claim every mark: Text {
      @mark.has(mark) == ((old self).mark.has(mark) or asks_for(opened(stored), mark))
    }

    claim every id: Text {
      @pull.has(id) == ((old self).pull.has(id) or opened(stored).status == :in_pull(id))
    }

    request = stored.read_for_index(@mark)
    if request.status is :done(receipt) {
      @done_at.add(receipt.at)
      @customer_done_at.add((stored.owner, receipt.at))
      if receipt.pull_id is some(id) {
        @done_in_pull.add(id)
        @customer_done_in_pull.add((stored.owner, copy id))
      }
    }

    if not request.is_open() { return }
    @asked_at.add(request.terms.asked_at)
    @customer.add(stored.owner)
    if request.status is :in_pull(id) { @pull.add(id) }
    for car in request.terms.quote.cars { @mark.add_unique(car.mark) }
    if request.status is :working(work) {
      for id in work.track_ids { @worked_track.add_unique(id) }
    }
  }
}

pub data PullIndexes { worked_track: store.Index<Text> }

pub PullIndexes is store.Indexes<Text, Work> {
  fn add_keys(edit self, _id: Text, work: Work) {
    claim every id: Text {
      @worked_track.has(id) == ((old self).worked_track.has(id) or work.track_ids.has(id))
    }

    for id in work.track_ids { @worked_track.add_unique(id) }
  }
}

// The requests of a pull that's under way.
pub fn State.requests_in(self, pull_id: Text) -> List<RequestKey> {
  claim every key: RequestKey {
    result.has(key) == (@request(key)?.status == some(:in_pull(pull_id)))
  }

  @requests.all_with_key(it => it.pull, pull_id).keys()
}

pub spec fn State.request(self, key: RequestKey) -> Request? { opened(try @requests.row(key)) }

pub spec fn State.cars_of(self, keys: [RequestKey]) -> [Car] {
  keys.flat_map(key => @request(key)?.terms.quote.cars else [])
}

pub fn State.is_requested(self, mark: Str) -> Bool {
  claim result == @is_asked_for(mark)

  @requests.count_by(it => it.mark, mark) > 0
}

// Whether any open request names this car.
pub spec fn State.is_asked_for(self, mark: Str) -> Bool {
  any key: RequestKey {
    @requests.row(key) is some(stored) and asks_for(opened(stored), mark)
  }
}

spec fn asks_for(request: Request, mark: Str) -> Bool {
  request.status is :waiting | :working(_) | :in_pull(_)
    and any car in request.terms.quote.cars { car.mark == mark }
}

pub fn State.is_worked(self, track_id: Str) -> Bool {
  @requests.count_by(it => it.worked_track, track_id) > 0 or @is_pulled(track_id)
}

pub fn State.is_pulled(self, track_id: Str) -> Bool {
  @pulls.count_by(it => it.worked_track, track_id) > 0
}
