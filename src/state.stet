// What the server saves, and the rules that it follows. Rows are held in memory, and each change is
// synced to a log on disk before the reply is sent.
part access

import time
import zone { LocalTime }
import server/backend { User }
import server/members
import server/saved_state
import server/store
import ../share/advice { Goal, LateDays }
import ../share/clock { Minute, RideMinutes }
import ../share/service_days { ServiceDays }
import ../share/trips { Outcome, Sighting, Trip }
import ./commute_time { has_happened, is_known_by, local_time }
import ./roles { Role }
import ./saved_ranges { ranges_meeting }
import ./twins { has_plain_twin, twins_of }

// A form shows the message that follows each `where`.
pub type UserName = Text
  where not it.is_blank() and it.char_count() <= 100, "Enter a name of up to 100 characters."

pub type StopName = Text
  where not it.is_blank() and it.char_count() <= 60, "Name the stop, in up to 60 characters."

pub type LineName = Text
  where not it.is_blank() and it.char_count() <= 12, "Name the line, in up to 12 characters."

pub type Reason = Text
  where not it.is_blank() and it.char_count() <= 60, "Give a reason, in up to 60 characters."

// `zone` is the name of the time zone that its timetable is in, such as Europe/Dublin.
pub data Commute { origin: StopName, destination: StopName, days: ServiceDays, zone: Text }

pub data Departure {
  commute_id: Text,
  line: LineName,
  leaves: Minute,
  scheduled_ride: RideMinutes,
  is_retired: Bool = false,
}

pub data DepartureIndexes { commute: store.Index<Text> }

pub DepartureIndexes is store.Indexes<Text, Departure> {
  fn add_keys(edit self, _id: Text, departure: Departure) { @commute.add(departure.commute_id) }
}

// The departure's id, the day on which it left, and the rider's id.
pub type ReportKey = (Text, time.Date, Text)

pub data Report { outcome: Outcome }
pub data ReportIndexes { rider: store.Index<Text> }

pub ReportIndexes is store.Indexes<ReportKey, Report> {
  fn add_keys(edit self, key: ReportKey, _report: Report) { @rider.add(key.2) }
}

pub data SavedGoal { deadline: Minute, late_days: LateDays }

// Days that are set aside, from `first` to `last`, both included.
pub data SavedRange { first: time.Date, last: time.Date, reason: Reason } where first <= last

pub type State {
  // By user id. Show these to others, and not email addresses.
  pub names: store.Table<Text, UserName> = store.Table(),
  pub commutes: store.Table<Text, Commute> = store.Table(),  // by id
  pub departures: store.Table<Text, Departure, store.InMemory, DepartureIndexes> = store.Table(),
  pub ranges: store.Table<(Text, Text), SavedRange> = store.Table(),  // by commute id and its own

  // Only access.stet can reach these. `Private` rows wouldn't do, since their keys are secret too.
  reports: store.Table<ReportKey, Report, store.InMemory, ReportIndexes> = store.Table(),
  goals: store.Table<(Text, Text), SavedGoal> = store.Table(),  // by commute id and rider id

  // The ids of those who are disabled. It follows the accounts, which a query of State can't read.
  disabled: store.Table<Text, ()> = store.Table(),
}

pub State is store.Tables

pub const database = saved_state.Database<State>.new()

// Users sign in with an email address that they've shown is theirs. Their session is in a cookie.
pub const store_options: saved_state.Options = saved_state.Options {
  members: members.Options {
    token_transport: :cookie,
    names: :confirmed_emails,
    // This lets one admin remove another who has left.
    top_role: Role.admin.rank(),
  },
}

pub State is saved_state.Stored {
  keeps_members = true
  keeps_jobs = true
  staff_role = Role.organizer.rank()  // The lowest rank for an export that takes `Staff`.

  // This runs after every change, whichever mutation, job or sign-up made it. If a rule is broken,
  // nothing is saved. Each `proved require` shows that no mutation can get that far.
  fn rules(before: State, after: State, edit tx: saved_state.Tx) {
    State { names, commutes, departures, ranges, reports, goals, disabled } = after
    is_organizer = tx.role >= Role.organizer.rank()

    only_own_name = names.all_changes(before.names, (member_id, _, _) => member_id == tx.user_id)
    kept_names =
      tx.keeps_rule("only an organizer can set someone else's name", only_own_name or is_organizer)
    proved require kept_names

    is_same_timetable = commutes.all_changes(before.commutes, (_, _, _) => false)
      and departures.all_changes(before.departures, (_, _, _) => false)
    kept_timetable =
      tx.keeps_rule("only an organizer can change the timetable", is_organizer or is_same_timetable)
    proved require kept_timetable

    has_same_ranges = ranges.all_changes(before.ranges, (_, _, _) => false)
    kept_who_sets_aside =
      tx.keeps_rule("only an organizer can add or remove a range", is_organizer or has_same_ranges)
    proved require kept_who_sets_aside

    only_own_reports =
      reports.all_changes(before.reports, ((_, _, rider_id), _, _) => rider_id == tx.user_id)
    kept_own_reports = tx.keeps_rule("riders can change only their own reports", only_own_reports)
    proved require kept_own_reports

    follows_accounts = disabled.all_changes(before.disabled, (id, _, _) => {
      disabled.has(id) == (tx.members.get(id)?.disabled == true)
    })

    kept_disabled =
      tx.keeps_rule("reports stop or start counting only with their account", follows_accounts)
    proved require kept_disabled

    only_own_goals = goals.all_changes(before.goals, ((commute_id, rider_id), _, goal) => {
      rider_id == tx.user_id or (goal is none and not commutes.has(commute_id))
    })

    kept_own_goals = tx.keeps_rule("riders can change only their own goals", only_own_goals)
    proved require kept_own_goals

    have_happened = reports.all_changes(before.reports, ((departure_id, day, _), _, report) => {
      outcome = report?.outcome else return true
      has_happened(after, departure_id, day, outcome, tx.now)
    })

    kept_past = tx.keeps_rule("nobody reports what hasn't happened yet", have_happened)
    proved require kept_past

    stay_past = commutes.all_changes(before.commutes, (id, was, now) => {
      was is none
        or now is none
        or was?.zone == now?.zone
        or not after.has_future_report(id, tx.now)
    })

    kept_zones = tx.keeps_rule("a change of zone leaves no report in the future", stay_past)
    proved require kept_zones

    only_running = reports.all_changes(before.reports, ((departure_id, _, _), was, _) => {
      was is not none or departures.get(departure_id)?.is_retired != true
    })

    kept_retired = tx.keeps_rule("a retired departure takes no new reports", only_running)
    proved require kept_retired

    // This covers a departure with no reports too, since one may be on its way.
    keep_their_times = departures.all_changes(before.departures, (_, was, now) => {
      (some(previous), some(current)) = (was, now) else return true
      current.leaves == previous.leaves and current.commute_id == previous.commute_id
    })

    kept_times = tx.keeps_rule("an id always means the same time and commute", keep_their_times)
    proved require kept_times

    // `invariants` has the part of this rule that a start checks too, and says why it's only part.
    have_no_twins = departures.all_changes(before.departures, (id, _, now) => {
      departure = now else return true
      twins_of(after, id, departure).is_empty()
    })

    kept_single = tx.keeps_rule("no bus is listed twice", have_no_twins)
    proved require kept_single
  }

  // These are also tested on all the rows that a new release starts with.
  fn invariants(before: State, after: State, edit checks: saved_state.Checks) {
    State { commutes, departures, ranges, reports, goals, .. } = after

    have_commutes =
      departures.all_new_values(before.departures, it => it.commute_id, id => commutes.has(id))
    commutes_stay = commutes.all_changes(before.commutes, (id, _, _) => {
      commutes.has(id) or departures.count_by(it => it.commute, id) == 0
    })

    kept_commutes =
      checks.keeps_rule("every departure's commute exists", have_commutes and commutes_stay)
    proved require kept_commutes

    have_departures = reports.all_changes(before.reports, ((departure_id, _, _), _, report) => {
      report is none or departures.has(departure_id)
    })

    departures_stay = departures.all_changes(before.departures, (id, _, _) => {
      departures.has(id) or reports.count_under(id) == 0
    })

    kept_departures =
      checks.keeps_rule("every report's departure exists", have_departures and departures_stay)
    proved require kept_departures

    goals_have_commutes = goals.all_changes(before.goals, ((commute_id, _), _, goal) => {
      goal is none or commutes.has(commute_id)
    })

    goals_go_too = commutes.all_changes(before.commutes, (id, _, _) => {
      commutes.has(id) or goals.count_under(id) == 0
    })

    kept_goals =
      checks.keeps_rule("every goal's commute exists", goals_have_commutes and goals_go_too)
    proved require kept_goals

    ranges_have_commutes = ranges.all_changes(before.ranges, ((commute_id, _), _, range) => {
      range is none or commutes.has(commute_id)
    })

    ranges_go_too = commutes.all_changes(before.commutes, (id, _, _) => {
      commutes.has(id) or ranges.count_under(id) == 0
    })

    kept_range_commutes =
      checks.keeps_rule("every range's commute exists", ranges_have_commutes and ranges_go_too)
    proved require kept_range_commutes

    share_no_day = ranges.all_changes(before.ranges, ((commute_id, id), _, now) => {
      range = now else return true
      ranges_meeting(after, commute_id, range.first, range.last).all(other => other.id == id)
    })

    kept_apart = checks.keeps_rule("no two ranges of a commute share a day", share_no_day)
    proved require kept_apart

    // This is weaker than "no bus is listed twice" on purpose, since it can also stop a start. An
    // earlier release let in twins whose lines differ by an invisible character, and a server that
    // has such a pair has to start, so that an organizer can retire one.
    have_no_plain_twins = departures.all_changes(before.departures, (id, _, now) => {
      departure = now else return true
      not has_plain_twin(after, id, departure)
    })

    kept_spellings =
      checks.keeps_rule("no bus is listed twice with one spelling", have_no_plain_twins)
    proved require kept_spellings
  }
}

pub spec fn State.is_same_but_for_ranges(self, before: State) -> Bool {
  identical(self, State { ..before, ranges: @ranges })
}
