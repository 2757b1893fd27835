// The departures on a commute's timetable, which organizers keep.
import calls { Edit, Seen }
import fields
import time
import server/backend { Staff, Tx }
import ../share/clock
import ./commutes
import ./state { State }
import ./twins { twins_of }

pub type LineName = state.LineName

// `due` is when the timetable says that the bus arrives.
pub data Schedule { line: LineName, leaves: time.TimeOfDay, due: time.TimeOfDay }
pub data Departure { key id: Text, schedule: Schedule, is_retired: Bool, is_reported: Bool }

pub Schedule is fields.Fields
pub Departure is fields.Fields

pub fn find(db: State, id: Str) -> state.Departure {
  db.departures.get(id) else fail calls.not_found("That bus isn't on the timetable.")
}

// Each of a commute's departures and its id, earliest first.
pub fn of_commute(db: State, commute_id: Str) -> List<(Text, state.Departure)> {
  claim every (id, departure) in result {
    db.departures.row(id) == departure and departure.commute_id == commute_id
  }

  claim every id: Text {
    if db.departures.row(id) is some(departure) and departure.commute_id == commute_id {
      result.has((id, departure))
    }
  }

  found = db.departures.all_with_key(it => it.commute, commute_id).to_list()
  found.sorted_by(((_, departure)) => departure.leaves)
}

export query list(_: Staff, db: State, commute_id: Text) -> List<Departure> {
  of_commute(db, commute_id).map(((id, saved)) => shown(db, id, saved))
}

export mutation add(
  _: Staff,
  edit db: State,
  edit tx: Tx,
  commute_id: Text,
  schedule: Schedule,
) -> Text {
  _ = commutes.find(db, commute_id)
  (id, departure) = (tx.new_id(), scheduled(commute_id, schedule))
  check_no_twin(db, id, departure)
  db.departures.insert(id, departure)
  id
}

export mutation update(
  _: Staff,
  edit db: State,
  edit tx: Tx,
  id: Text,
  change: Edit<Schedule>,
) -> Schedule {
  saved = find(db, id)
  var edited = scheduled(saved.commute_id, change.over(schedule_of(saved)))
  edited.is_retired = saved.is_retired
  if edited.leaves != saved.leaves and db.is_reported(id) {
    fail calls.invalid(
      "Riders have reported this bus, so its time can't change. Retire it, and add a new one.",
      field: "leaves",
    )
  }

  check_no_twin(db, id, edited)
  if edited.leaves == saved.leaves {
    db.departures.put(id, edited)
  } else {
    // A new time gets a new id, so that a report from an old screen can't land on it.
    _ = commutes.find(db, edited.commute_id)
    db.departures.insert(tx.new_id(), edited)
    db.departures.remove(id)
  }

  schedule_of(edited)
}

export mutation set_retired(_: Staff, edit db: State, seen: Seen<Departure>, is_retired: Bool) {
  id = seen.value.id
  var departure = find(db, id)
  seen.check_unchanged(shown(db, id, departure))
  departure.is_retired = is_retired
  check_no_twin(db, id, departure)
  db.departures.put(id, departure)
}

export mutation delete(_: Staff, edit db: State, seen: Seen<Departure>) {
  id = seen.value.id
  if db.is_reported(id) {
    fail calls.invalid("Riders have reported this bus, so it can't be deleted. Retire it instead.")
  }

  seen.check_unchanged(shown(db, id, find(db, id)))
  db.departures.remove(id)
}

fn shown(db: State, id: Str, saved: state.Departure) -> Departure {
  Departure {
    id,
    schedule: schedule_of(saved),
    is_retired: saved.is_retired,
    is_reported: db.is_reported(id),
  }
}

fn schedule_of(saved: state.Departure) -> Schedule {
  Schedule {
    line: saved.line,
    leaves: clock.time_at(saved.leaves),
    due: clock.time_at(saved.leaves + saved.scheduled_ride),
  }
}

fn scheduled(commute_id: Str, schedule: Schedule) -> state.Departure {
  leaves = clock.minute_of(schedule.leaves)
  scheduled_ride = clock.ride_between(leaves, clock.minute_of(schedule.due))
    else fail calls.invalid(
      "A bus has to be due after it leaves, and within six hours.",
      field: "due",
    )

  state.Departure { commute_id, line: schedule.line, leaves, scheduled_ride }
}

fn check_no_twin(db: State, id: Str, departure: state.Departure) {
  if not twins_of(db, id, departure).is_empty() {
    fail calls.invalid("That line already has a bus at that time.")
  }
}
