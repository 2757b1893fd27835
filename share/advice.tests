import ./clock { minute }
import ./figures { bus_at, by_twenty_past, lately }

fn advised(buses: [Bus], deadline: Str, late_days: LateDays) -> Minute? {
  recommend(buses, Goal { deadline: minute(deadline), late_days })?.leaves
}

test "accepting more late days gives a later bus, in whatever order they're listed" {
  var buses = [
    bus_at("07:30", [30, 31, 35, 40, 60]),
    bus_at("07:45", [30, 31, 35, 40, 46]),
    bus_at("08:00", [28, 29, 30, 31, 0]),
  ]

  buses.swap(0, each(0..3))
  expect advised(buses, "08:30", each(0, 3)) == minute("07:30")
  expect advised(buses, "08:30", each(4, 7)) == minute("07:45")
  expect advised(buses, "08:30", each(8, 19)) == minute("08:00")
  expect advised(buses, "08:29", 0) is none
}

test "four perfect trips aren't enough, and five are" {
  expect advised([], "09:00", 19) is none
  expect advised([bus_at("08:00", [30; 4])], "09:00", 19) is none
  expect advised([bus_at("08:00", [30; 5])], "09:00", 0) == minute("08:00")
}

test "a bus that never came is late however long it was given, and counts as a trip" {
  buses = [bus_at("08:00", [30, 30, 30, 30, 0])]
  expect advised(buses, "23:00", 3) is none
  expect advised(buses, "23:00", 4) == minute("08:00")
}

test "one late trip in 19 is more than one in twenty" {
  expect advised([bus_at("08:00", List.filled(18, 30) + [45])], "08:30", 1) is none
  expect advised([bus_at("08:00", List.filled(19, 30) + [45])], "08:30", 1) == minute("08:00")
}

test "a bus after midnight is later than one before it" {
  buses = [bus_at("00:05", [20; 5]), bus_at("23:50", [20; 5])]
  expect advised(buses, "00:30", 0) == minute("00:05")
  expect advised(buses, "00:15", 0) == minute("23:50")
  expect advised(buses, "23:55", 0) is none
}

test "of two buses that leave together, the one that's late less often wins" {
  better = bus_at("08:00", List.filled(18, 30) + [45, 45])
  var buses = [copy better, bus_at("08:00", [30, 30, 30, 30, 45])]
  buses.swap(0, each(0, 1))
  expect recommend(buses, Goal { deadline: minute("08:30"), late_days: 4 }) == better
}

test "a tie goes by the exact share of late trips, however long the records are" {
  better = bus_at("08:00", List.filled(1500, 30) + [45])
  var buses = [copy better, bus_at("08:00", List.filled(1499, 30) + [45])]
  buses.swap(0, each(0, 1))
  expect recommend(buses, Goal { deadline: minute("08:30"), late_days: 1 })?.trips.size == 1501
}

test "the safer bus is the latest that meets the goal and isn't slipping" {
  (early, steady) = (lately("07:00", []), lately("07:15", [0]))
  (slipping, latest) = (lately("07:30", [0, 0]), lately("07:45", [50, 50]))
  (untried, goal) = (bus_at("07:20", [30; 4]), by_twenty_past(2))
  expect advise([latest, early, steady, untried, slipping], goal) == :safer(steady, latest)
  expect advise([latest, untried, slipping], goal) == :none_safer(latest)
  expect advise([slipping, lately("07:31", [])], goal) == :steady(lately("07:31", []))
  expect advise([untried], goal) is :no_bus
}

test "of two buses that leave together with equal records, the one that isn't slipping leads" {
  steady = lately("07:45", [50, 50, 30, 30, 30, 30, 30])
  var buses = [copy steady, lately("07:45", [30, 30, 30, 30, 30, 50, 50])]
  buses.swap(0, each(0, 1))
  expect advise(buses, by_twenty_past(2)).leading_bus() == steady
}
