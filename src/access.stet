// Who may see what. A rider's reports and goals tell where they are and when, so those tables are
// private to this module, and these functions are the only way to them.
part of state

pub data OwnReport { departure_id: Text, day: time.Date, outcome: Outcome }

// ## What any rider may know

// A departure's record, oldest first. It doesn't say who reported, and leaves out the reports of
// anyone who is disabled. It has the days that are set aside, which records.stet takes out.
pub fn State.trips_of(self, departure_id: Str) -> List<Trip> {
  claim @is_record_of(departure_id, result, _ => true)

  var sightings = List<Sighting>()
  for row in @reports.all().under(departure_id) {
    invariant every seen in sightings { @was_reported(departure_id, seen.day, seen.outcome) }

    // Each of this departure's reports that counts has been taken, or is still to come.
    invariant every key: ReportKey {
      if key.0 == departure_id and @counted_report(key) is some(report) {
        sightings.has(Sighting { day: key.1, outcome: report.outcome })
          or _rest.rows_left().has(key)
      }
    }

    (_, day, rider_id) = row.key()
    if @disabled.has(rider_id) { continue }
    sightings.push(Sighting { day, outcome: row.value().outcome })
  }

  trips.pool(sightings)
}

// The report that there would be if those who are now disabled had never reported.
spec fn State.counted_report(self, key: ReportKey) -> Report? {
  if @disabled.has(key.2) { none } else { @reports.row(key) }
}

spec fn State.was_reported(self, departure_id: Text, day: time.Date, outcome: Outcome) -> Bool {
  any key: ReportKey {
    key.0 == departure_id and key.1 == day and @counted_report(key)?.outcome == outcome
  }
}

// A record is made from this departure's reports that count, all of them, and no others. It's as if
// nobody had reported on a day that isn't included.
pub spec fn State.is_record_of(
  self,
  departure_id: Text,
  record: [Trip],
  includes: fn(time.Date) -> Bool,
) -> Bool {
  has_each_day_once = every i in 0..record.size {
    every j in 0..i { record[i].day != record[j].day }
  }

  has_every_report = every key: ReportKey {
    if key.0 == departure_id and includes(key.1) and @counted_report(key) is some(report) {
      any trip in record {
        trip.day == key.1 and trips.is_as_bad(trip.outcome, report.outcome)
      }
    }
  }

  has_nothing_else = every trip in record {
    includes(trip.day) and @was_reported(departure_id, trip.day, trip.outcome)
  }

  has_each_day_once and has_every_report and has_nothing_else
}

// This and `has_future_report` include a disabled rider's reports, which may count again.
pub fn State.is_reported(self, departure_id: Str) -> Bool { @reports.count_under(departure_id) > 0 }

// Whether any report on this commute is still to come, as one can be after a change of zone.
pub fn State.has_future_report(self, commute_id: Str, now: Moment) -> Bool {
  claim result == any key: ReportKey {
    @reports.row(key) is some(report)
      and @departures.row(key.0)?.commute_id == commute_id
      and not has_happened(self, key.0, key.1, report.outcome, now)
  }

  local = local_time(self, commute_id, now) else panic("the commute has a zone")
  timetable = @departures.all_with_key(it => it.commute, commute_id).to_list()
  prove every (id, departure) in timetable {
    @departures.row(id) == departure and departure.commute_id == commute_id
  }

  prove every id: Text {
    if @departures.row(id) is some(departure) and departure.commute_id == commute_id {
      timetable.has((id, departure))
    }
  }

  prove every key: ReportKey {
    if @reports.row(key) is some(report)
        and @departures.row(key.0) is some(departure)
        and departure.commute_id == commute_id {
      has_happened(self, key.0, key.1, report.outcome, now)
        == is_known_by(departure, key.1, report.outcome, local)
    }
  }

  timetable.any(((id, departure)) => @has_report_after(id, departure, local))
}

fn State.has_report_after(self, id: Str, departure: Departure, local: LocalTime) -> Bool {
  claim result == any key: ReportKey {
    key.0 == id
      and @reports.row(key) is some(report)
      and not is_known_by(departure, key.1, report.outcome, local)
  }

  rows = @reports.all().under(id).to_list()
  rows.any(((key, report)) => not is_known_by(departure, key.1, report.outcome, local))
}

// ## Whose reports count

// Call this in any change that disables or enables an account.
pub fn State.follow_account(edit self, accounts: members.Members, id: Str) {
  claim @follows_account(accounts, id) and @is_same_but_for_disabled(old self)

  is_disabled = accounts.get(id)?.disabled == true
  if is_disabled == @disabled.has(id) { return }
  if is_disabled { @disabled.put(id, ()) } else { @disabled.remove(id) }
}

pub spec fn State.follows_account(self, accounts: members.Members, id: Text) -> Bool {
  @disabled.has(id) == (accounts.get(id) is some(member) and member.disabled)
}

pub spec fn State.is_same_but_for_disabled(self, before: State) -> Bool {
  identical(self, State { ..before, disabled: @disabled })
}

// ## A rider's own reports
// Only the server can make a User, so none of these can be called as someone else.

pub fn State.own_reports(self, user: User) -> List<OwnReport> {
  claim every own: OwnReport {
    result.has(own) == (@reports.row((own.departure_id, own.day, user.id))?.outcome == own.outcome)
  }

  rows = @reports.all_with_key(it => it.rider, user.id).to_list()
  rows.map(((key, report)) => OwnReport {
    departure_id: key.0,
    day: key.1,
    outcome: report.outcome,
  })
}

pub fn State.own_outcome(self, user: User, departure_id: Str, day: time.Date) -> Outcome? {
  @reports.get((departure_id, day, user.id))?.outcome
}

pub fn State.put_report(
  edit self,
  user: User,
  departure_id: Str,
  day: time.Date,
  outcome: Outcome,
) {
  @reports.put((departure_id, day, user.id), Report { outcome })
}

pub fn State.remove_report(edit self, user: User, departure_id: Str, day: time.Date) {
  @reports.remove((departure_id, day, user.id))
}

// ## A rider's own goals

pub fn State.own_goal(self, user: User, commute_id: Str) -> Goal? {
  claim result?.deadline == @goals.row((commute_id, user.id))?.deadline
  claim result?.late_days == @goals.row((commute_id, user.id))?.late_days

  saved = try @goals.get((commute_id, user.id))
  Goal { deadline: saved.deadline, late_days: saved.late_days }
}

pub fn State.put_goal(edit self, user: User, commute_id: Str, goal: Goal) {
  Goal { deadline, late_days } = goal
  @goals.put((commute_id, user.id), SavedGoal { deadline, late_days })
}

pub fn State.remove_goal(edit self, user: User, commute_id: Str) {
  @goals.remove((commute_id, user.id))
}

// This removes everyone's, which the rules allow only if the commute is deleted too.
pub fn State.remove_goals_for(edit self, commute_id: Str) {
  _ = @goals.remove_range(:under(commute_id))
}
