// The commutes, which everyone can read and organizers keep.
import calls
import tzdata
import server/backend { Staff, Tx, User }
import ../share/service_days { ServiceDays }
import ./state { State }

pub type StopName = state.StopName

// `zone` is none until one has been picked in the form.
pub data Details { origin: StopName, destination: StopName, days: ServiceDays, zone: Text? }

pub data Commute {
  key id: Text,
  origin: StopName,
  destination: StopName,
  days: ServiceDays,
  zone: Text,
}

pub fn shown(id: Str, saved: state.Commute) -> Commute {
  state.Commute { origin, destination, days, zone } = saved
  Commute { id, origin, destination, days, zone }
}

fn checked(details: Details) -> state.Commute {
  Details { origin, destination, days, .. } = details
  zone = details.zone else ""
  if tzdata.load(zone) is none {
    fail calls.invalid("Choose a time zone from the list.", field: "zone")
  }

  state.Commute { origin, destination, days, zone }
}

export query list(_: User, db: State) -> List<Commute> {
  db.commutes.all().map(row => shown(row.key(), row.value()))
}

export mutation add(_: Staff, edit db: State, edit tx: Tx, details: Details) -> Text {
  id = tx.new_id()
  db.commutes.insert(id, checked(details))
  id
}
