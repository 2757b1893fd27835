// The commutes, which organizers keep.
import calls { Edit, Seen }
import fields
import text_search
import tzdata
import server/backend { Now, Staff, Tx }
import ../share/service_days { ServiceDays }
import ./state { State }

pub type StopName = state.StopName

pub data Commute {
  key id: Text,
  origin: StopName,
  destination: StopName,
  days: ServiceDays,
  zone: Text,
}

pub Commute is fields.Fields

// When a zone's clocks change, as a TZif file. A browser's own rules may differ from the server's.
pub type ZoneRules = List<u8>

pub fn Commute.zone_rules(self) -> ZoneRules {
  tzdata.tzif(@zone) else panic("a commute's zone was checked when it was saved")
}

// What the form holds. `zone` is none until one has been picked.
pub data Details {
  origin: StopName,
  destination: StopName,
  days: ServiceDays = :weekdays,
  zone: Text?,
}

pub fn find(db: State, id: Str) -> Commute {
  saved = db.commutes.get(id) else fail calls.not_found("That commute isn't on the timetable.")
  shown(id, saved)
}

pub fn all(db: State) -> List<Commute> {
  claim every id: Text {
    db.commutes.has(id) == (any commute in result { commute.id == id })
  }

  db.commutes.all().to_list().map(((id, saved)) => shown(id, saved))
}

export query list(_: Staff, db: State) -> List<Commute> { all(db) }

export query one(_: Staff, db: State, id: Text) -> Commute { find(db, id) }

export query zones_like(_: Staff, search: Text) -> List<Text> {
  words = search.replace(" ", "_")
  var names = tzdata.names().filter(name => text_search.contains(name, words))
  names.truncate(20)
  names
}

export mutation add(_: Staff, edit db: State, edit tx: Tx, details: Details) -> Text {
  id = tx.new_id()
  db.commutes.insert(id, checked(details))
  id
}

export mutation update(
  _: Staff,
  edit db: State,
  now: Now,
  id: Text,
  change: Edit<Details>,
) -> Details {
  Commute { origin, destination, days, zone, .. } = find(db, id)
  details = change.over(Details { origin, destination, days, zone })
  db.commutes.put(id, checked(details))
  if details.zone != zone and db.has_future_report(id, now) {
    fail calls.invalid(
      "A reported trip would be still to come in that time zone. Check the zone, or try later.",
      field: "zone",
    )
  }

  details
}

export mutation delete(_: Staff, edit db: State, seen: Seen<Commute>) {
  id = seen.value.id
  seen.check_unchanged(find(db, id))
  if db.departures.count_by(it => it.commute, id) > 0 {
    fail calls.invalid("This commute can't be deleted, since it still has departures.")
  }

  db.commutes.remove(id)
  db.remove_goals_for(id)
  _ = db.ranges.remove_range(:under(id))
}

fn shown(id: Str, saved: state.Commute) -> Commute {
  state.Commute { origin, destination, days, zone } = saved
  Commute { id, origin, destination, days, zone }
}

fn checked(details: Details) -> state.Commute {
  Details { origin, destination, days, .. } = details
  zone = details.zone else ""
  if tzdata.load(zone) is none {
    fail calls.invalid("Choose a time zone from the list.", field: "zone")
  }

  state.Commute { origin, destination, days, zone }
}
