// These tests break each rule in `State.rules` on purpose. The mutations never do, so nothing else
// would notice if a rule were weakened or removed.

const organizer = Role.organizer.rank()
const to_town = Commute { origin: "Mill Lane", destination: "Town", days: :weekdays, zone: "UTC" }
const early_bus = Departure { commute_id: "town", line: "42", leaves: 7 * 60, scheduled_ride: 30 }

fn sample_state() -> State {
  var sample = State {}
  sample.commutes.insert("town", to_town)
  sample.departures.insert("early", early_bus)
  sample
}

// Returns whether the rules let `user_id` make this edit to the sample.
fn is_allowed(user_id: Str, role: Int = 0, make_edit: fn(edit State)) -> Bool {
  before = sample_state()
  var after = copy before, tx = saved_state.fake_tx(user_id, Moment.epoch(), role)
  make_edit(edit after)
  saved_state.run_rules(before, after, edit tx)
  tx.broken_rule is none
}

test "only an organizer can set someone else's name" {
  expect is_allowed("ann", db => db.names.put("ann", "Ann"))
  expect not is_allowed("bo", db => db.names.put("ann", "Ann"))
  expect is_allowed("bo", organizer, db => db.names.put("ann", "Ann"))
}

test "only an organizer can change the timetable" {
  role = each(0, organizer)
  expect is_allowed("bo", role, db => db.commutes.put("other", to_town)) == (role == organizer)
  expect is_allowed("bo", role, db => db.departures.put("other", early_bus)) == (role == organizer)
}

test "every departure's commute exists" {
  stray = Departure { ..early_bus, commute_id: "nowhere" }
  expect not is_allowed("bo", organizer, db => db.departures.put("stray", stray))
  expect not is_allowed("bo", organizer, db => db.commutes.remove("town"))
}
