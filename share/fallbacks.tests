import ./clock { minute }
import ./figures { bus_at, lately }

// When the fallback leaves, for a rider who has missed the first of these buses.
fn after_missing(buses: [Bus], deadline: Str) -> Minute? {
  fallback(buses, buses[0], minute(deadline))?.leaves
}

test "the fallback is the later bus with the smallest share of late trips, and then the first" {
  var buses = [
    bus_at("07:30", [30; 5]),
    bus_at("07:15", [30; 5]),
    bus_at("07:30", [20; 5]),
    bus_at("07:35", [30, 30, 30, 0, 0]),
    bus_at("07:40", List.filled(12, 30) + [50, 50, 50]),
    bus_at("07:45", [30, 30, 30, 30, 50]),
  ]

  buses.swap(each(1..6), each(1..6))
  expect after_missing(buses, "08:20") == minute("07:40")
  expect after_missing(buses, "08:05") == minute("07:35")
  expect after_missing(buses, "08:00") == minute("07:35")
  expect after_missing(buses[..1], "08:20") is none
}

test "the fallback goes by the exact share of late trips, however long the records are" {
  buses = [
    bus_at("07:30", [30; 5]),
    bus_at("07:40", List.filled(1499, 30) + [0]),
    bus_at("07:45", List.filled(1500, 30) + [0]),
  ]

  expect after_missing(buses, "08:20") == minute("07:45")
}

test "a bus needs five trips to be the fallback" {
  (leading, poor) = (bus_at("07:30", [30; 5]), bus_at("07:50", [50; 5]))
  untried = bus_at("07:45", List.filled(each(0, 1, 4), 30))
  expect after_missing([leading, untried], "08:20") is none
  expect after_missing([leading, untried, poor], "08:20") == minute("07:50")
  expect after_missing([leading, bus_at("07:45", [30; 5]), poor], "08:20") == minute("07:45")
}

test "the fallback leaves before I have to arrive" {
  buses = [bus_at("07:30", [30; 5]), bus_at("08:20", [30; 5])]
  expect after_missing(buses, each("08:19", "08:20")) is none
  expect after_missing(buses, "08:21") == minute("08:20")
}

test "a bus that has stopped coming isn't the fallback, however good its older trips were" {
  (leading, poor) = (bus_at("07:30", [30; 5]), bus_at("07:50", [50; 5]))
  var stopped = lately("07:45", [0; 5])
  stopped.trips.swap(0, each(0, 44))
  expect after_missing([leading, stopped, poor], "08:20") == minute("07:50")
  expect after_missing([leading, stopped, bus_at("07:50", [0; 5])], "08:20") is none

  var rides = [0; 5]
  rides[each(0..5)] = 50
  expect after_missing([leading, lately("07:45", rides), poor], "08:20") == minute("07:45")
}

test "later goes on past midnight, and past 03:00, as it does in the advice" {
  (evening, night) = (bus_at("23:50", [20; 5]), bus_at("00:05", [20; 5]))
  expect after_missing([evening, night], "00:40") == minute("00:05")
  expect after_missing([night, evening], "00:40") is none

  (last, first) = (bus_at("02:50", [20; 5]), bus_at("03:10", [20; 5]))
  expect after_missing([last, first], "03:20") == minute("03:10")
  expect after_missing([first, last], "03:40") is none
  expect after_missing([evening, first, last, night], "03:40") == minute("00:05")
}
