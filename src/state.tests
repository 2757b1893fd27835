// These tests break each rule in `State.rules` on purpose. The mutations never do, so nothing else
// would notice if a rule were weakened or removed.
import ../share/clock { at, date }

const organizer = Role.organizer.rank()
const to_town = Commute { origin: "Mill Lane", destination: "Town", days: :weekdays, zone: "UTC" }
const early_bus = Departure { commute_id: "town", line: "42", leaves: 7 * 60, scheduled_ride: 30 }
const later_bus = Departure { ..early_bus, leaves: 8 * 60 }
const retired_bus = Departure { ..early_bus, is_retired: true }
const today = date("2027-03-01")
const no_show = Report { outcome: :never_came }
const snow = SavedRange { first: date("2027-02-08"), last: date("2027-02-10"), reason: "Snow" }

// Ann has reported today's early bus and a retired one, and has a goal for a commute with no buses.
// Another has days set aside.
fn sample_state() -> State {
  var sample = State {}
  sample.commutes.insert("town", to_town)
  sample.departures.insert("early", early_bus)
  sample.reports.insert(("early", today, "ann"), Report { outcome: :arrived(30) })
  sample.departures.insert("retired", retired_bus)
  sample.reports.insert(("retired", today, "ann"), Report { outcome: :arrived(30) })
  sample.departures.insert("unreported", Departure { ..early_bus, line: "7" })
  sample.commutes.insert("new", to_town)
  sample.goals.insert(("new", "ann"), SavedGoal { deadline: 9 * 60, late_days: 1 })
  sample.commutes.insert("hill", to_town)
  sample.ranges.insert(("hill", "snow"), snow)
  sample
}

// Returns whether the rules let `user_id` make this edit to the sample, at 08:00 today.
fn is_allowed(user_id: Str, role: Int = 0, make_edit: fn(edit State)) -> Bool {
  before = sample_state()
  var after = copy before, tx = saved_state.fake_tx(user_id, today.at(at("08:00")), role)
  make_edit(edit after)
  saved_state.run_rules(before, after, edit tx)
  tx.broken_rule is none
}

test "only an organizer can set someone else's name" {
  expect is_allowed("ann", db => db.names.put("ann", "Ann"))
  expect not is_allowed("bo", db => db.names.put("ann", "Ann"))
  expect is_allowed("bo", organizer, db => db.names.put("ann", "Ann"))
}

test "only an organizer can change the timetable" {
  role = each(0, organizer)
  expect is_allowed("bo", role, db => db.commutes.put("other", to_town)) == (role == organizer)
  expect is_allowed("bo", role, db => db.departures.put("other", later_bus)) == (role == organizer)
}

test "only an organizer can add or remove a range" {
  role = each(0, organizer)
  expect is_allowed("bo", role, db => db.ranges.put(("new", "snow"), snow)) == (role == organizer)
  expect is_allowed("bo", role, db => db.ranges.remove(("hill", "snow"))) == (role == organizer)
}

test "every range's commute exists" {
  expect not is_allowed("bo", organizer, db => db.ranges.put(("nowhere", "snow"), snow))
  expect not is_allowed("bo", organizer, db => db.commutes.remove("hill"))
}

test "no two ranges of a commute share a day" {
  (first, last) = (each(6..13), each(6..13))
  if last < first { return }
  other = SavedRange {
    first: snow.first.with_day(first),
    last: snow.first.with_day(last),
    reason: "Ice",
  }

  shares_a_day = [8, 9, 10].any(day => first <= day <= last)
  expect is_allowed("bo", organizer, db => db.ranges.put(("hill", "ice"), other)) != shares_a_day
  expect is_allowed("bo", organizer, db => db.ranges.put(("town", "ice"), other))
}

test "every departure's commute exists" {
  stray = Departure { ..early_bus, commute_id: "nowhere" }
  expect not is_allowed("bo", organizer, db => db.departures.put("stray", stray))
  expect not is_allowed("bo", organizer, db => db.commutes.remove("town"))
}

test "riders can change only their own reports" {
  (user, role) = each(("ann", 0), ("bo", 0), ("admin", Role.admin.rank()))
  is_ann = user == "ann"
  anns: ReportKey = ("early", today, "ann")
  another: ReportKey = ("early", date("2027-02-26"), "ann")
  expect is_allowed(user, role, db => db.reports.put(anns, no_show)) == is_ann
  expect is_allowed(user, role, db => db.reports.put(another, no_show)) == is_ann
  expect is_allowed(user, role, db => db.reports.remove(anns)) == is_ann
}

test "reports stop or start counting only with their account" {
  expect not is_allowed("bo", organizer, db => db.disabled.put("ann", ()))
}

test "riders can change only their own goals, which go when their commute does" {
  user = each("ann", "bo")
  noon = SavedGoal { deadline: 12 * 60, late_days: 1 }
  expect is_allowed(user, organizer, db => db.goals.put(("new", "ann"), noon)) == (user == "ann")
  expect is_allowed(user, organizer, db => db.remove_goals_for("new")) == (user == "ann")
  expect is_allowed(user, organizer, db => {
    db.commutes.remove("new")
    db.remove_goals_for("new")
  })
}

test "nobody reports what hasn't happened yet" {
  key: ReportKey = ("early", today, "ann")
  expect is_allowed("ann", db => db.reports.put(key, Report { outcome: :arrived(60) }))
  expect not is_allowed("ann", db => db.reports.put(key, Report { outcome: :arrived(61) }))
  expect not is_allowed("ann", db => db.reports.put(("early", date("2027-03-02"), "ann"), no_show))
}

test "a change of zone leaves no report in the future" {
  (zone, is_past) = each(("Europe/Berlin", true), ("Atlantic/Azores", false))
  moved = Commute { ..to_town, zone }
  expect is_allowed("bo", organizer, db => db.commutes.put("town", moved)) == is_past
  expect is_allowed("bo", organizer, db => db.commutes.put("new", moved))
}

test "an id always means the same time and commute" {
  id = each("early", "unreported")
  expect is_allowed("bo", organizer, db => db.departures.put(id, retired_bus))
  expect not is_allowed("bo", organizer, db => db.departures.put(id, later_bus))
  expect not is_allowed("bo", organizer, db => {
    db.commutes.put("other", to_town)
    db.departures.put(id, Departure { ..early_bus, commute_id: "other" })
  })
}

test "every report's departure exists" {
  expect not is_allowed("bo", organizer, db => db.departures.remove("early"))
  expect not is_allowed("ann", db => db.reports.put(("ghost", today, "ann"), no_show))
}

test "every goal's commute exists" {
  noon = SavedGoal { deadline: 12 * 60, late_days: 1 }
  expect not is_allowed("ann", db => db.goals.put(("nowhere", "ann"), noon))
  expect not is_allowed("bo", organizer, db => db.commutes.remove("new"))
}

test "a retired departure takes no new reports, but its old ones can be changed or deleted" {
  expect not is_allowed("bo", db => db.reports.put(("retired", today, "bo"), no_show))
  expect is_allowed("ann", db => db.reports.put(("retired", today, "ann"), no_show))
  expect is_allowed("ann", db => db.reports.remove(("retired", today, "ann")))
}

test "no bus is listed twice" {
  for (departure, is_twin) in [
    (early_bus, true),
    (Departure { ..early_bus, line: " 42", scheduled_ride: 45 }, true),
    (Departure { ..early_bus, line: "X1" }, false),
    (Departure { ..early_bus, commute_id: "new" }, false),
    (later_bus, false),
    (retired_bus, false),
  ] {
    expect is_allowed("bo", organizer, db => db.departures.put("other", departure)) != is_twin
  }

  expect not is_allowed("bo", organizer, db => db.departures.put("retired", early_bus))
  expect not is_allowed("bo", organizer, db => {
    db.departures.put("first", Departure { ..later_bus, line: "X1" })
    db.departures.put("second", Departure { ..later_bus, line: "x1" })
  })
}

table Invisible    | text: Str {
  zero_width_space | "\u{200B}"
  non_joiner       | "\u{200C}"
  joiner           | "\u{200D}"
  word_joiner      | "\u{2060}"
  byte_order_mark  | "\u{FEFF}"
  soft_hyphen      | "\u{AD}"
}

// " é2 ", perhaps with something unseen in each gap, even the one between the e and its accent.
fn pasted(gaps: [Invisible?; 6]) -> Text {
  parts = [" ", "e", "\u{301}", "2", " ", ""]
  List.filled_by(6, i => "{gaps[i]?.text else ""}{parts[i]}").join("")
}

test "lines that look the same are the same, whatever is hidden in either" (
  one: [Invisible?; 6],
  other: [Invisible?; 6],
) {
  for (line, is_twin) in [
    (pasted(other), true),
    ("É2", true),
    (pasted(other).replace("2", "3"), false),
    (pasted(other).replace("2", "-2"), false),
  ] {
    expect is_twin != is_allowed("bo", organizer, db => {
      db.departures.put("first", Departure { ..later_bus, line: pasted(one) })
      db.departures.put("second", Departure { ..later_bus, line })
    })
  }
}

test "a plain pair of twins stops a start, and a pair with an invisible difference doesn't" {
  (line, stops) = each((" 42", true), ("42\u{200B}", false), ("4\u{AD}2", false))
  expect has_plain_twin(sample_state(), "other", Departure { ..early_bus, line }) == stops
}
