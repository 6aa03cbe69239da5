// The tour's dates. Each stop is one show, with its venue's deal and how parcels reach it.
import error
import format
import json { Json }
import sql { Row }
import uuid { Uuid }
import server/db { Tx }
import server/http { Created }
import server/row_ids { Id }
import server/verbs { Verbs }
import ./access { Crew, Manager, Stops }
import ./bodies { NoBody }
import ./quota { Quota }
import ./standing
import ./terms { Attendance, CutRates, Days, Name }

pub fn add_routes(edit router: http.Router<Text>) {
  router.change("POST /tours/:tour/stops", add_stop)
  router.query("GET /tours/:tour/stops", list_stops)
  router.change("PATCH /tours/:tour/stops/:id", change_stop)
  router.change("DELETE /tours/:tour/stops/:id", remove_stop)
}

// Nothing has a default, since a guess could cost the band money or a parcel.
pub data Details {
  venue: Name,
  doors_at: Moment,
  leaves_at: Moment,
  expected_attendance: Attendance,
  cut_percent: CutRates,
  accepts_parcels: Bool,
  transit_days: Days,  // from the printer to this stop
}

pub Details is Json

pub data Stop is Row { id: Uuid, details: Details }

// Stops in the order of their doors, which a search among them relies on.
pub type InOrder = List<Stop> where is_in_order(it)

fn is_in_order(shows: [Stop]) -> Bool {
  claim result == every later in 0..shows.size {
    every earlier in 0..later {
      shows[earlier].details.doors_at <= shows[later].details.doors_at
    }
  }

  every at in 1..shows.size { shows[at - 1].details.doors_at <= shows[at].details.doors_at }
}

pub fn all(crew: Crew, edit tx: Tx) -> List<Stop> {
  tx.all<Stop>("select * from {crew.stops()} order by doors_at")
}

pub fn unsettled(crew: Crew, edit tx: Tx) -> InOrder {
  tx.all<Stop>("""
    select * from {crew.stops()} where id not in (select stop_id from {crew.settlements()})
    order by doors_at
    """)
}

// Fails with 404 if the tour has no such stop.
pub fn find(crew: Crew, edit tx: Tx, id: Uuid) -> Stop {
  error.found(tx.find<Stop>(crew.stops(), id))
}

// Like `find`, but fails with 409 if its night has been settled.
pub fn find_open(crew: Crew, edit tx: Tx, id: Uuid) -> Stop {
  if tx.one<Uuid>("select stop_id from {crew.settlements()} where stop_id = {id}") is not none {
    fail error.conflict("that night has been settled", code: "settled")
  }

  find(crew, edit tx, id)
}

data StopView is Json { id: Id<Stops>, details: format.Flat<Details> }
StopView is row_ids.Searchable { skip details }

fn Stop.view(self) -> StopView {
  StopView { id: Id<Stops>(@id), details: format.Flat(@details) }
}

data StopList is Json { items: List<StopView> }

fn list_stops(crew: Crew, edit tx: Tx) -> StopList {
  StopList { items: all(crew, edit tx).map(stop => stop.view()) }
}

fn add_stop(manager: Manager, edit tx: Tx, details: Details) -> Created<StopView> {
  others = all(manager.crew, edit tx)
  Quota.stops.check(others.size + 1)
  check_times(details, others)
  stop = Stop { id: uuid.v4(Random.bytes(16)), details }
  tx.insert(manager.stops(), stop)
  Created(stop.view())
}

fn change_stop(manager: Manager, edit tx: Tx, id: Uuid, patch: http.Patch<Details>) -> StopView {
  before = find(manager.crew, edit tx, id)
  after = Stop { id, details: patch.applied_to(before.details) }
  check_times(after.details, all(manager.crew, edit tx).filter(other => other.id != id))
  standing.keep_van_counts(
    manager.crew,
    edit tx,
    id,
    same => same.save(manager.stops(), before, after),
  )
  after.view()
}

// A reply couldn't give a later time in RFC 3339.
const year_10000 = Moment.from_seconds(253_402_300_800)

// A departure that's after the next show's doors would send a parcel where the band no longer is.
fn check_times(stop: Details, others: [Stop]) {
  error.check(stop.doors_at < stop.leaves_at, "leaves_at has to be after doors_at")
  error.check(
    Moment.epoch() <= stop.doors_at and stop.leaves_at < year_10000,
    "times have to be in the years 1970 to 9999",
  )
  for other in others {
    Details { doors_at, leaves_at, .. } = other.details
    if stop.doors_at < leaves_at and doors_at < stop.leaves_at {
      fail error.conflict(
        "the band is at another stop from {doors_at} to {leaves_at}",
        code: "stops_overlap",
      )
    }
  }
}

fn remove_stop(manager: Manager, edit tx: Tx, id: Uuid, _: NoBody) {
  _ = find_open(manager.crew, edit tx, id)
  standing.keep_van_counts(manager.crew, edit tx, id, same => {
    same.execute("delete from {manager.crew.lines()} where stop_id = {id}")
  })

  tx.must_change("delete from {manager.stops()} where id = {id}")
}
