// Who may see what. A rider's reports and goals tell where they are and when, so those tables are
// private to this module, and these functions are the only way to them.
part of state

pub data OwnReport { departure_id: Text, day: time.Date, outcome: Outcome }

// ## What any rider may know

// A departure's record, oldest first. It doesn't say who reported.
pub fn State.trips_of(self, departure_id: Str) -> List<Trip> {
  rows = @reports.all().under(departure_id)
  trips.pool(rows.map(row => Sighting { day: row.key().1, outcome: row.value().outcome }))
}

pub fn State.is_reported(self, departure_id: Str) -> Bool { @reports.count_under(departure_id) > 0 }

// ## A rider's own reports
// Only the server can make a User, so none of these can be called as someone else.

pub fn State.own_reports(self, user: User) -> List<OwnReport> {
  @reports.all_with_key(it => it.rider, user.id).map(row => {
    (departure_id, day, _) = row.key()
    OwnReport { departure_id, day, outcome: row.value().outcome }
  })
}

pub fn State.own_outcome(self, user: User, departure_id: Str, day: time.Date) -> Outcome? {
  @reports.get((departure_id, day, user.id))?.outcome
}

pub fn State.put_report(
  edit self,
  user: User,
  departure_id: Str,
  day: time.Date,
  outcome: Outcome,
) {
  @reports.put((departure_id, day, user.id), Report { outcome })
}

pub fn State.remove_report(edit self, user: User, departure_id: Str, day: time.Date) {
  @reports.remove((departure_id, day, user.id))
}

// ## A rider's own goals

pub fn State.own_goal(self, user: User, commute_id: Str) -> Goal? {
  saved = try @goals.get((commute_id, user.id))
  Goal { deadline: saved.deadline, late_days: saved.late_days }
}

pub fn State.put_goal(edit self, user: User, commute_id: Str, goal: Goal) {
  Goal { deadline, late_days } = goal
  @goals.put((commute_id, user.id), SavedGoal { deadline, late_days })
}

pub fn State.remove_goal(edit self, user: User, commute_id: Str) {
  @goals.remove((commute_id, user.id))
}

// This removes everyone's, which the rules allow only if the commute is deleted too.
pub fn State.remove_goals_for(edit self, commute_id: Str) {
  _ = @goals.remove_range(:under(commute_id))
}
