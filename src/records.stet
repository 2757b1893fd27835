// The pooled record of each departure, which every rider can read.
import server/backend { User }
import ../share/advice { Bus }
import ./commutes
import ./commutes { Commute }
import ./departures
import ./state { State }

// `buses` are those that are running, earliest first.
pub data CommuteRecord { commute: Commute, buses: List<Bus> }
pub data BusRecord { commute: Commute, bus: Bus, is_retired: Bool }
pub data Summary { commute: Commute, bus_count: Int, trip_count: Int }

export query summaries(_: User, db: State) -> List<Summary> {
  commutes.all(db).map(commute => {
    buses = running_buses(db, commute.id)
    Summary { commute, bus_count: buses.size, trip_count: buses.sum(bus => bus.trips.size) }
  })
}

export query of_commute(_: User, db: State, id: Text) -> CommuteRecord {
  CommuteRecord { commute: commutes.find(db, id), buses: running_buses(db, id) }
}

export query of_bus(_: User, db: State, id: Text) -> BusRecord {
  departure = departures.find(db, id)
  BusRecord {
    commute: commutes.find(db, departure.commute_id),
    bus: with_trips(db, id, departure),
    is_retired: departure.is_retired,
  }
}

pub fn running_buses(db: State, commute_id: Str) -> List<Bus> {
  departures.of_commute(db, commute_id)
    .filter(((_, departure)) => not departure.is_retired)
    .map(((id, departure)) => with_trips(db, id, departure))
}

fn with_trips(db: State, id: Str, departure: state.Departure) -> Bus {
  state.Departure { line, leaves, scheduled_ride, .. } = departure
  Bus { id, line, leaves, scheduled_ride, trips: db.trips_of(id) }
}
