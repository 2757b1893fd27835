import time
import ./clock { minute }
import ./trips { Outcome }

fn with_outcomes(leaves: Minute, outcomes: [Outcome]) -> Bus {
  record = List.filled_by(outcomes.size, i => Trip {
    day: time.Date.from_day_number(i),
    outcome: outcomes[i],
    report_count: 1,
  })

  Bus { id: "{leaves}", line: "42", leaves, scheduled_ride: 30, trips: record }
}

// Each ride is in minutes, and 0 is a bus that never came.
pub fn bus_at(leaves: Str, rides: [Int]) -> Bus {
  with_outcomes(
    minute(leaves),
    rides.map(ride => if ride == 0 { Outcome.never_came } else { Outcome.arrived(ride) }),
  )
}

fn advised(buses: [Bus], deadline: Str, late_days: LateDays) -> Minute? {
  recommend(buses, Goal { deadline: minute(deadline), late_days })?.leaves
}

test "accepting more late days gives a later bus, in whatever order they're listed" {
  var buses = [
    bus_at("07:30", [30, 31, 35, 40, 60]),
    bus_at("07:45", [30, 31, 35, 40, 46]),
    bus_at("08:00", [28, 29, 30, 31, 0]),
  ]

  buses.swap(0, each(0..3))
  expect advised(buses, "08:30", each(0, 3)) == minute("07:30")
  expect advised(buses, "08:30", each(4, 7)) == minute("07:45")
  expect advised(buses, "08:30", each(8, 19)) == minute("08:00")
  expect advised(buses, "08:29", 0) is none
}

test "four perfect trips aren't enough, and five are" {
  expect advised([], "09:00", 19) is none
  expect advised([bus_at("08:00", [30; 4])], "09:00", 19) is none
  expect advised([bus_at("08:00", [30; 5])], "09:00", 0) == minute("08:00")
}

test "a bus that never came is late however long it was given, and counts as a trip" {
  buses = [bus_at("08:00", [30, 30, 30, 30, 0])]
  expect advised(buses, "23:00", 3) is none
  expect advised(buses, "23:00", 4) == minute("08:00")
}

test "one late trip in 19 is more than one in twenty" {
  expect advised([bus_at("08:00", List.filled(18, 30) + [45])], "08:30", 1) is none
  expect advised([bus_at("08:00", List.filled(19, 30) + [45])], "08:30", 1) == minute("08:00")
}

test "a bus after midnight is later than one before it" {
  buses = [bus_at("00:05", [20; 5]), bus_at("23:50", [20; 5])]
  expect advised(buses, "00:30", 0) == minute("00:05")
  expect advised(buses, "00:15", 0) == minute("23:50")
  expect advised(buses, "23:55", 0) is none
}

test "of two buses that leave together, the one that's late less often wins" {
  better = bus_at("08:00", List.filled(18, 30) + [45, 45])
  var buses = [copy better, bus_at("08:00", [30, 30, 30, 30, 45])]
  buses.swap(0, each(0, 1))
  expect recommend(buses, Goal { deadline: minute("08:30"), late_days: 4 }) == better
}

test "a tie goes by the exact share of late trips, however long the records are" {
  better = bus_at("08:00", List.filled(1500, 30) + [45])
  var buses = [copy better, bus_at("08:00", List.filled(1499, 30) + [45])]
  buses.swap(0, each(0, 1))
  expect recommend(buses, Goal { deadline: minute("08:30"), late_days: 1 })?.trips.size == 1501
}

test "the dependable ride is the least time in which a bus is good enough" (
  leaves: Minute,
  outcomes: List<Outcome>,
  late_days: LateDays,
) {
  bus = with_outcomes(leaves, outcomes)
  rides = List.filled_by(360, i => i + 1)
  least = rides.first_where(ride => {
    bus.verdict(Goal { deadline: clock.wrapped(leaves + ride), late_days }) is :good_enough
  })

  expect bus.dependable_ride(late_days) == least
}

test "the nearest deadline is the earliest that any bus can be counted on for" {
  buses = [
    bus_at("07:00", [10; 4]),
    bus_at("07:15", [30, 30, 30, 30, 0]),
    bus_at("07:30", [30, 30, 30, 30, 70]),
    bus_at("07:45", [30, 30, 30, 30, 40]),
  ]

  goal = Goal { deadline: minute("07:40"), late_days: 0 }
  expect nearest_deadline(buses, goal) == minute("08:25")
  expect nearest_deadline(buses[..2], goal) is none
}

test "the nearest deadline is the first one from the rider's at which there's a bus to catch" (
  timetable: [(Minute, [Outcome; 5]); 2],
  goal: Goal,
) {
  buses = timetable.map(((leaves, outcomes)) => with_outcomes(leaves, outcomes))
  if recommend(buses, goal) is not none { return }
  deadlines = List.filled_by(24 * 60, wait => clock.wrapped(goal.deadline + wait))
  first = deadlines.first_where(deadline => recommend(buses, Goal { ..goal, deadline }) is not none)
  expect nearest_deadline(buses, goal) == first
}

test "the nearest deadline is found across midnight" {
  buses = [bus_at("00:05", [40; 5]), bus_at("23:50", [30; 5])]
  goal = Goal { deadline: minute(each("23:55", "00:10")), late_days: 0 }
  expect nearest_deadline(buses, goal) == minute("00:20")
}

// Forty trips that were on time, and then these.
fn lately(leaves: Str, rides: [Int]) -> Bus { bus_at(leaves, List.filled(40, 30) + rides) }

fn by_twenty_past(late_days: LateDays) -> Goal { Goal { deadline: minute("08:20"), late_days } }

test "a bus slips when two or more of its last five were late, and that's more than I accept" {
  for (rides, late_days, is_slipping) in [
    ([30, 30, 30, 30, 50], 1, false),
    ([30, 30, 30, 35, 50], 1, false),
    ([30, 30, 30, 36, 50], 1, true),
    ([0, 30, 30, 30, 0], 7, true),
    ([0, 30, 30, 30, 0], 8, false),
    ([0, 30, 30, 30, 0], 0, false),
    ([50, 50, 50, 30, 30], 11, true),
    ([50, 50, 50, 30, 30], 12, false),
    ([50, 50, 50, 50, 50], 19, true),
  ] {
    expect lately("07:45", rides).is_slipping(by_twenty_past(late_days)) == is_slipping
  }

  expect not lately("07:45", [50, 30, 30, 30, 30, 50]).is_slipping(by_twenty_past(2))
}

test "recent trips go by their dates, in whatever order they're listed" {
  var bus = bus_at("07:45", [31, 32, 33, 34, 35, 36, 37])
  bus.trips.swap(each(0..7), each(0..7))
  expect bus.recent_trips().map(trip => trip.outcome.badness()) == [33, 34, 35, 36, 37]
  expect bus_at("07:45", [30; 3]).recent_trips().size == 3
}

test "the safer bus is the latest that meets the goal and isn't slipping" {
  (early, steady) = (lately("07:00", []), lately("07:15", [0]))
  (slipping, latest) = (lately("07:30", [0, 0]), lately("07:45", [50, 50]))
  (untried, goal) = (bus_at("07:20", [30; 4]), by_twenty_past(2))
  expect advise([latest, early, steady, untried, slipping], goal) == :safer(steady, latest)
  expect advise([latest, untried, slipping], goal) == :none_safer(latest)
  expect advise([slipping, lately("07:31", [])], goal) == :steady(lately("07:31", []))
  expect advise([untried], goal) is :no_bus
}

test "of two buses that leave together with equal records, the one that isn't slipping leads" {
  steady = lately("07:45", [50, 50, 30, 30, 30, 30, 30])
  var buses = [copy steady, lately("07:45", [30, 30, 30, 30, 30, 50, 50])]
  buses.swap(0, each(0, 1))
  expect advise(buses, by_twenty_past(2)).leading_bus() == steady
}

// When the fallback leaves, for a rider who has missed the first of these buses.
fn after_missing(buses: [Bus], deadline: Str) -> Minute? {
  fallback(buses, buses[0], minute(deadline))?.leaves
}

test "the fallback is the later bus with the smallest share of late trips, and then the first" {
  var buses = [
    bus_at("07:30", [30; 5]),
    bus_at("07:15", [30; 5]),
    bus_at("07:30", [20; 5]),
    bus_at("07:35", [30, 30, 30, 0, 0]),
    bus_at("07:40", List.filled(12, 30) + [50, 50, 50]),
    bus_at("07:45", [30, 30, 30, 30, 50]),
  ]

  buses.swap(each(1..6), each(1..6))
  expect after_missing(buses, "08:20") == minute("07:40")
  expect after_missing(buses, "08:05") == minute("07:35")
  expect after_missing(buses, "08:00") == minute("07:35")
  expect after_missing(buses[..1], "08:20") is none
}

test "the fallback goes by the exact share of late trips, however long the records are" {
  buses = [
    bus_at("07:30", [30; 5]),
    bus_at("07:40", List.filled(1499, 30) + [0]),
    bus_at("07:45", List.filled(1500, 30) + [0]),
  ]

  expect after_missing(buses, "08:20") == minute("07:45")
}

test "a bus needs five trips to be the fallback" {
  (leading, poor) = (bus_at("07:30", [30; 5]), bus_at("07:50", [50; 5]))
  untried = bus_at("07:45", List.filled(each(0, 1, 4), 30))
  expect after_missing([leading, untried], "08:20") is none
  expect after_missing([leading, untried, poor], "08:20") == minute("07:50")
  expect after_missing([leading, bus_at("07:45", [30; 5]), poor], "08:20") == minute("07:45")
}

test "the fallback leaves before I have to arrive" {
  buses = [bus_at("07:30", [30; 5]), bus_at("08:20", [30; 5])]
  expect after_missing(buses, each("08:19", "08:20")) is none
  expect after_missing(buses, "08:21") == minute("08:20")
}

test "a bus that has stopped coming isn't the fallback, however good its older trips were" {
  (leading, poor) = (bus_at("07:30", [30; 5]), bus_at("07:50", [50; 5]))
  var stopped = lately("07:45", [0; 5])
  stopped.trips.swap(0, each(0, 44))
  expect after_missing([leading, stopped, poor], "08:20") == minute("07:50")
  expect after_missing([leading, stopped, bus_at("07:50", [0; 5])], "08:20") is none

  var rides = [0; 5]
  rides[each(0..5)] = 50
  expect after_missing([leading, lately("07:45", rides), poor], "08:20") == minute("07:45")
}

test "later goes on past midnight, and past 03:00, as it does in the advice" {
  (evening, night) = (bus_at("23:50", [20; 5]), bus_at("00:05", [20; 5]))
  expect after_missing([evening, night], "00:40") == minute("00:05")
  expect after_missing([night, evening], "00:40") is none

  (last, first) = (bus_at("02:50", [20; 5]), bus_at("03:10", [20; 5]))
  expect after_missing([last, first], "03:20") == minute("03:10")
  expect after_missing([first, last], "03:40") is none
  expect after_missing([evening, first, last, night], "03:40") == minute("00:05")
}
