import time
import ./clock { minute }
import ./trips { Outcome }

// ## Buses and goals that the other tests of the advice use too

pub fn with_outcomes(leaves: Minute, outcomes: [Outcome]) -> Bus {
  record = List.filled_by(outcomes.size, i => Trip {
    day: time.Date.from_day_number(i),
    outcome: outcomes[i],
    report_count: 1,
  })

  Bus { id: "{leaves}", line: "42", leaves, scheduled_ride: 30, trips: record }
}

// Each ride is in minutes, and 0 is a bus that never came.
pub fn bus_at(leaves: Str, rides: [Int]) -> Bus {
  with_outcomes(
    minute(leaves),
    rides.map(ride => if ride == 0 { Outcome.never_came } else { Outcome.arrived(ride) }),
  )
}

// Forty trips that were on time, and then these.
pub fn lately(leaves: Str, rides: [Int]) -> Bus { bus_at(leaves, List.filled(40, 30) + rides) }

pub fn by_twenty_past(late_days: LateDays) -> Goal { Goal { deadline: minute("08:20"), late_days } }

// ## Tests

test "the dependable ride is the least time in which a bus is good enough" (
  leaves: Minute,
  outcomes: List<Outcome>,
  late_days: LateDays,
) {
  bus = with_outcomes(leaves, outcomes)
  rides = List.filled_by(360, i => i + 1)
  least = rides.first_where(ride => {
    bus.verdict(Goal { deadline: clock.wrapped(leaves + ride), late_days }) is :good_enough
  })

  expect bus.dependable_ride(late_days) == least
}

test "a bus slips when two or more of its last five were late, and that's more than I accept" {
  for (rides, late_days, is_slipping) in [
    ([30, 30, 30, 30, 50], 1, false),
    ([30, 30, 30, 35, 50], 1, false),
    ([30, 30, 30, 36, 50], 1, true),
    ([0, 30, 30, 30, 0], 7, true),
    ([0, 30, 30, 30, 0], 8, false),
    ([0, 30, 30, 30, 0], 0, false),
    ([50, 50, 50, 30, 30], 11, true),
    ([50, 50, 50, 30, 30], 12, false),
    ([50, 50, 50, 50, 50], 19, true),
  ] {
    expect lately("07:45", rides).is_slipping(by_twenty_past(late_days)) == is_slipping
  }

  expect not lately("07:45", [50, 30, 30, 30, 30, 50]).is_slipping(by_twenty_past(2))
}

test "recent trips go by their dates, in whatever order they're listed" {
  var bus = bus_at("07:45", [31, 32, 33, 34, 35, 36, 37])
  bus.trips.swap(each(0..7), each(0..7))
  expect bus.recent_trips().map(trip => trip.outcome.badness()) == [33, 34, 35, 36, 37]
  expect bus_at("07:45", [30; 3]).recent_trips().size == 3
}
