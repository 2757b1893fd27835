// A rider's own reports. No export here takes a rider's id, so none can reach another's.
import calls { Edit, Seen }
import fields
import time
import server/backend { Now, User }
import ../share/clock
import ../share/trips { Outcome }
import ./commute_time { has_happened, local_time }
import ./commutes
import ./departures
import ./state { State }

// Nobody remembers a bus for longer than this, so an older date is a slip.
const days_remembered = 90

// An outcome as a rider gives it, by the clock.
pub type Arrival = at(time.TimeOfDay) | never_came

pub data Report { departure_id: Text, day: time.Date, arrival: Arrival }

pub data ListedReport {
  report: Report,
  commute: commutes.Commute,
  line: Text,
  leaves: time.TimeOfDay,
}

pub Report is fields.Fields
pub ListedReport is fields.Fields

// Whether this is what the rider has on record for that bus and day.
spec fn is_on_record(db: State, user: User, report: Report) -> Bool {
  db.own_outcome(user, report.departure_id, report.day) is some(outcome)
    and db.departures.row(report.departure_id) is some(departure)
    and means(report.arrival, outcome, departure.leaves)
}

spec fn means(arrival: Arrival, outcome: Outcome, leaves: Int) -> Bool {
  match outcome {
    :never_came => arrival is :never_came
    :arrived(ride) =>
      arrival is :at(shown) and shown.hour * 60 + shown.minute == (leaves + ride) % 1440
  }
}

// The latest bus comes first.
export query mine(user: User, db: State) -> List<ListedReport> {
  claim if succeeds {
    every it in result { is_on_record(db, user, it.report) }
  }

  claim every own: state.OwnReport {
    if succeeds and db.own_outcome(user, own.departure_id, own.day) == own.outcome {
      any it in result {
        it.report.departure_id == own.departure_id and it.report.day == own.day
      }
    }
  }

  saved = db.own_reports(user)
  prove every own in saved {
    db.own_outcome(user, own.departure_id, own.day) == own.outcome
  }

  found = saved.map(own => listed(db, own))
  found.sorted_by(it => (it.report.day, it.leaves)).reversed()
}

export mutation add(user: User, edit db: State, now: Now, report: Report) {
  claim if succeeds { is_on_record(db, user, report) }

  Report { departure_id, day, .. } = report
  check_reportable(db, now, departures.find(db, departure_id), day)
  if db.own_outcome(user, departure_id, day) is not none {
    fail calls.invalid(
      "You've already reported that bus on that day. You can change it in My reports."
    )
  }

  save(edit db, user, now, report)
}

export mutation update(
  user: User,
  edit db: State,
  now: Now,
  departure_id: Text,
  day: time.Date,
  change: Edit<Arrival>,
) -> Arrival {
  claim every was: Arrival {
    every typed: Arrival {
      if succeeds and identical(change, Edit.of(was, typed)) {
        is_on_record(db, user, Report { departure_id, day, arrival: typed })
      }
    }
  }

  arrival = change.over(find_own(db, user, departure_id, day).arrival)
  save(edit db, user, now, Report { departure_id, day, arrival })
  find_own(db, user, departure_id, day).arrival
}

export mutation delete(user: User, edit db: State, seen: Seen<Report>) {
  claim if succeeds {
    db.own_outcome(user, seen.value.departure_id, seen.value.day) is none
  }

  Report { departure_id, day, .. } = seen.value
  seen.check_unchanged(find_own(db, user, departure_id, day))
  db.remove_report(user, departure_id, day)
}

fn check_reportable(db: State, now: Now, departure: state.Departure, day: time.Date) {
  if departure.is_retired {
    fail calls.invalid("That bus has been taken off the timetable.")
  }

  days = commutes.find(db, departure.commute_id).days
  if not days.includes(day, departure.leaves) {
    if clock.is_after_midnight(departure.leaves) {
      fail calls.invalid(
        "That bus leaves after midnight, so it only runs {days.night_label()}.",
        field: "day",
      )
    }

    fail calls.invalid("That bus only runs {days.label}.", field: "day")
  }

  today = local_time(db, departure.commute_id, now)?.date else panic("its commute has a zone")
  if time.days_between(day, today) > days_remembered {
    fail calls.invalid("Choose one of the last {days_remembered} days.", field: "day")
  }
}

fn save(edit db: State, user: User, now: Now, report: Report) {
  Report { departure_id, day, arrival } = report
  outcome = outcome_of(arrival, departures.find(db, departure_id))

  // That a bus never came is the first thing that can be known of it.
  if not has_happened(db, departure_id, day, :never_came, now) {
    fail calls.invalid("That bus isn't due to leave yet. Check the day.")
  }

  if not has_happened(db, departure_id, day, outcome, now) {
    fail calls.invalid("That time is still to come. Report the bus once it has arrived.")
  }

  db.put_report(user, departure_id, day, outcome)
}

fn outcome_of(arrival: Arrival, departure: state.Departure) -> Outcome {
  :at(of_day) = arrival else return :never_came
  ride = clock.ride_between(departure.leaves, clock.minute_of(of_day))
    else fail calls.invalid("A bus arrives after it leaves, and within six hours. Check the time.")

  :arrived(ride)
}

fn find_own(db: State, user: User, departure_id: Str, day: time.Date) -> Report {
  outcome = db.own_outcome(user, departure_id, day)
    else fail calls.not_found("You have no report of that bus on that day.")

  listed(db, state.OwnReport { departure_id, day, outcome }).report
}

fn listed(db: State, own: state.OwnReport) -> ListedReport {
  claim if succeeds {
    result.report.departure_id == own.departure_id
      and result.report.day == own.day
      and db.departures.row(own.departure_id) is some(saved)
      and means(result.report.arrival, own.outcome, saved.leaves)
  }

  departure = departures.find(db, own.departure_id)
  arrival: Arrival = match own.outcome {
    :arrived(ride) => :at(clock.time_at(departure.leaves + ride))
    :never_came => :never_came
  }

  ListedReport {
    report: Report { departure_id: own.departure_id, day: own.day, arrival },
    commute: commutes.find(db, departure.commute_id),
    line: departure.line,
    leaves: clock.time_at(departure.leaves),
  }
}
