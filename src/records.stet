// The pooled record of each departure, which every rider can read.
import time
import server/backend { Now, User }
import ../share/figures { Bus }
import ../share/ranges { Range }
import ./commutes
import ./commutes { Commute, ZoneRules }
import ./departures
import ./saved_ranges { are_ranges_of, ranges_of }
import ./state { State }

// What a rider's screens and forms know of a commute, apart from its buses.
pub data CommuteFacts { commute: Commute, zone_rules: ZoneRules, ranges: List<Range> }

// `buses` are those that are running, earliest first.
pub data CommuteRecord { facts: CommuteFacts, buses: List<Bus> }

pub data BusRecord { facts: CommuteFacts, bus: Bus, is_retired: Bool }
pub data Summary { commute: Commute, bus_count: Int, trip_count: Int }

export query summaries(_: User, db: State) -> List<Summary> {
  commutes.all(db).map(commute => {
    buses = running_buses(db, commute.id, ranges_of(db, commute.id))
    Summary { commute, bus_count: buses.size, trip_count: buses.sum(bus => bus.trips.size) }
  })
}

export query of_commute(_: User, db: State, id: Text) -> CommuteRecord {
  claim succeeds == db.commutes.has(id)
  claim if succeeds { are_running_buses(db, id, result.buses) }
  claim if succeeds { are_ranges_of(db, id, result.facts.ranges) }

  facts = facts_of(db, commutes.find(db, id))
  buses = running_buses(db, id, facts.ranges)
  CommuteRecord { facts, buses }
}

export query of_bus(_: User, db: State, id: Text) -> BusRecord {
  claim succeeds == (db.departures.row(id) is some(saved) and db.commutes.has(saved.commute_id))
  claim if succeeds { result.bus.id == id and is_as_saved(db, result.bus) }
  claim if succeeds {
    are_ranges_of(db, result.facts.commute.id, result.facts.ranges)
  }

  departure = departures.find(db, id)
  facts = facts_of(db, commutes.find(db, departure.commute_id))
  bus = with_trips(db, id, departure, facts.ranges)
  BusRecord { facts, bus, is_retired: departure.is_retired }
}

// For a form on a screen that has none of the commute's buses.
export query commute_facts(_: User, db: State, id: Text) -> CommuteFacts {
  claim succeeds == db.commutes.has(id)
  claim if succeeds { are_ranges_of(db, id, result.ranges) }

  facts_of(db, commutes.find(db, id))
}

export query days_set_aside(_: User, db: State, commute_id: Text) -> List<Range> {
  claim succeeds and are_ranges_of(db, commute_id, result)

  ranges_of(db, commute_id)
}

// This is a query of its own, since one that takes `now` and is shown runs every 2 seconds.
export query time_now(_: User, now: Now) -> Moment { now }

pub fn facts_of(db: State, commute: Commute) -> CommuteFacts {
  CommuteFacts { commute, zone_rules: commute.zone_rules(), ranges: ranges_of(db, commute.id) }
}

pub fn running_buses(db: State, commute_id: Str, commute_ranges: [Range]) -> List<Bus> {
  proved require are_ranges_of(db, commute_id, commute_ranges)
  claim are_running_buses(db, commute_id, result)

  departures.of_commute(db, commute_id)
    .filter(((_, departure)) => not departure.is_retired)
    .map(((id, departure)) => with_trips(db, id, departure, commute_ranges))
}

fn with_trips(db: State, id: Str, departure: state.Departure, commute_ranges: [Range]) -> Bus {
  proved require are_ranges_of(db, departure.commute_id, commute_ranges)
  claim result.id == id
  claim if db.departures.row(id) == departure { is_as_saved(db, result) }

  state.Departure { line, leaves, scheduled_ride, .. } = departure
  (trips, set_aside_trips) = ranges.split(commute_ranges, db.trips_of(id), leaves)
  Bus { id, line, leaves, scheduled_ride, trips, set_aside_trips }
}

// These are all of the commute's departures that aren't retired, and no others.
pub spec fn are_running_buses(db: State, commute_id: Str, buses: [Bus]) -> Bool {
  (every bus in buses { runs_on(db, commute_id, bus.id) and is_as_saved(db, bus) })
    and every id: Text {
      if runs_on(db, commute_id, id) {
        any bus in buses { bus.id == id }
      }
    }
}

spec fn runs_on(db: State, commute_id: Str, id: Text) -> Bool {
  db.departures.row(id) is some(saved) and saved.commute_id == commute_id and not saved.is_retired
}

spec fn is_as_saved(db: State, bus: Bus) -> Bool {
  db.departures.row(bus.id) is some(saved)
    and bus.line == saved.line
    and bus.leaves == saved.leaves
    and bus.scheduled_ride == saved.scheduled_ride
    and db.is_record_of(bus.id, bus.trips, day => not is_set_aside(db, saved, day))
    and db.is_record_of(bus.id, bus.set_aside_trips, day => is_set_aside(db, saved, day))
}

spec fn is_set_aside(db: State, departure: state.Departure, day: time.Date) -> Bool {
  any id: Text {
    db.ranges.row((departure.commute_id, id)) is some(range)
      and ranges.covers(range.first, range.last, day, departure.leaves)
  }
}
