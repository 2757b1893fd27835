import ./advice { recommend }
import ./clock { minute }
import ./figures { bus_at, with_outcomes }
import ./trips { Outcome }

test "the nearest deadline is the earliest that any bus can be counted on for" {
  buses = [
    bus_at("07:00", [10; 4]),
    bus_at("07:15", [30, 30, 30, 30, 0]),
    bus_at("07:30", [30, 30, 30, 30, 70]),
    bus_at("07:45", [30, 30, 30, 30, 40]),
  ]

  goal = Goal { deadline: minute("07:40"), late_days: 0 }
  expect nearest_deadline(buses, goal) == minute("08:25")
  expect nearest_deadline(buses[..2], goal) is none
}

test "the nearest deadline is the first one from the rider's at which there's a bus to catch" (
  timetable: [(Minute, [Outcome; 5]); 2],
  goal: Goal,
) {
  buses = timetable.map(((leaves, outcomes)) => with_outcomes(leaves, outcomes))
  if recommend(buses, goal) is not none { return }
  deadlines = List.filled_by(24 * 60, wait => clock.wrapped(goal.deadline + wait))
  first = deadlines.first_where(deadline => recommend(buses, Goal { ..goal, deadline }) is not none)
  expect nearest_deadline(buses, goal) == first
}

test "the nearest deadline is found across midnight" {
  buses = [bus_at("00:05", [40; 5]), bus_at("23:50", [30; 5])]
  goal = Goal { deadline: minute(each("23:55", "00:10")), late_days: 0 }
  expect nearest_deadline(buses, goal) == minute("00:20")
}
