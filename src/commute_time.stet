// Reads a commute's clocks, to tell whether what's reported has happened yet.
import time
import tzdata
import zone { LocalTime }
import ../share/clock
import ../share/trips { Outcome }
import ./state { Departure, State }

// What the clocks along a commute show.
pub fn local_time(db: State, commute_id: Str, now: Moment) -> LocalTime? {
  commute = try db.commutes.get(commute_id)
  tzdata.load(commute.zone)?.to_local(now)
}

pub fn has_happened(
  db: State,
  departure_id: Str,
  day: time.Date,
  outcome: Outcome,
  now: Moment,
) -> Bool {
  claim if is_in_calendar(now) { result == is_past(db, departure_id, day, outcome, now) }

  departure = db.departures.get(departure_id) else return false
  local = local_time(db, departure.commute_id, now) else return false
  is_known_by(departure, day, outcome, local)
}

// An arrival can be known from its minute on, and a missing bus from when it should have left.
pub fn is_known_by(
  departure: Departure,
  day: time.Date,
  outcome: Outcome,
  local: LocalTime,
) -> Bool {
  minutes_into_day =
    time.days_between(day, local.date) * clock.day_minutes + clock.minute_of(local.time)
  departure.leaves + (outcome.minutes() else 0) <= minutes_into_day
}

// What `has_happened` means, with sums of its own. The reported time becomes an instant, by the
// offset that the commute's clocks have now, and that instant isn't later than now.
spec fn is_past(
  db: State,
  departure_id: Text,
  day: time.Date,
  outcome: Outcome,
  now: Moment,
) -> Bool {
  departure = db.departures.row(departure_id) else return false
  commute = db.commutes.row(departure.commute_id) else return false
  clocks = tzdata.load(commute.zone) else return false
  minute = match outcome {
    :arrived(ride) => departure.leaves + ride
    :never_came => departure.leaves
  }

  second = time.epoch_day(day) * 86_400 + minute * 60 - clocks.offset_at(now).seconds
  second * 1_000_000 <= now.micros()
}

// From 1970, for some 7,000 years. Local times are clamped at the calendar's ends.
spec fn is_in_calendar(now: Moment) -> Bool { 0 <= now.micros() <= 7000 * 365 * 86_400 * 1_000_000 }
