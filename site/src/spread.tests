import ../../share/clock { minute }
import ../../share/figures { bus_at }

test "buses hours apart get separate axes, and those either side of midnight share one" {
  buses = ["00:10", "07:00", "09:00", "09:01", "23:50"].map(leaves => bus_at(leaves, []))
  starts = groups(buses).map(group => group.rows.map(row => row.start))
  expect starts == [[420, 540], [541], [1430, 1450]]
}

test "one very late arrival is put at the end of the axis, and doesn't squash the rest" {
  group = copy groups([bus_at("08:00", [30, 300])])[0]
  expect group.axis == Axis { first: minute("08:20"), last: minute("09:20"), step: 10 }
  expect group.axis.percent(minute("13:00")) == 100.0
}

test "a bus that's always an hour behind its timetable still has a spread of dots" {
  row = Row(bus_at("07:30", [85, 90, 95, 100, 110]))
  axis = axis_for([row])
  expect strips(row, axis).arrivals().count(dot => axis.has(dot.minute)) == 5
}

test "a bus with five arrivals or more has at least half of them drawn at their own times" (
  first_five: [clock.RideMinutes; 5],
  more: List<clock.RideMinutes>,
  scheduled_ride: clock.RideMinutes,
) {
  rides = (first_five[..] + more).map(ride => Int(ride))
  row = Row(Bus { ..bus_at("08:00", rides), scheduled_ride })
  axis = axis_for([row])
  expect 2 * rides.count(ride => axis.has(minute("08:00") + ride)) >= rides.size
}

test "every arrival gets a dot, and no dot hides another" (rides: List<u8>) {
  group = copy groups([bus_at("08:00", rides.map(ride => Int(ride)))])[0]
  drawn = strips(group.rows[0], group.axis)
  expect drawn.arrivals().size == rides.count(ride => ride > 0)
  expect_apart(drawn.older, group.axis, 1.0)

  // A ringed dot is 14 pixels wide, and the narrowest phone has 264 for the axis.
  expect_apart(drawn.recent, group.axis, 100.0 * 14.0 / 264.0)
}

fn expect_apart(dots: [Dot], axis: Axis, percent: F64) {
  places = dots.map(dot => (dot.lane, axis.percent(dot.minute)))
  for i, (lane, x) in places {
    expect places[..i].all(other => other.0 != lane or (other.1 - x).abs() >= percent)
  }
}

test "the recent strip has the last five trips, even those that never came" (rides: List<u8>) {
  row = Row(bus_at("08:00", rides.map(ride => Int(ride))))
  recent = strips(row, axis_for([row])).recent.map(dot => dot.trip)
  expect recent.sorted_by(trip => trip.day) == row.bus.trips[max(0, rides.size - 5)..]
}

test "wherever a slider is dragged, its flag stays there" (
  timetable: [(Minute, clock.RideMinutes); 6],
) {
  buses = timetable.map(((leaves, ride)) => bus_at("{clock.time_at(leaves)}", [ride]))
  for group in groups(buses) {
    for place in group.axis.first..=group.axis.last {
      expect group.place_of(clock.wrapped(place)) == place
    }
  }
}

test "the dots past a row's line are the trips that count as late" (
  leaves: Minute,
  rides: List<clock.RideMinutes>,
  deadline: Minute,
) {
  row = Row(bus_at("{clock.time_at(leaves)}", rides.map(ride => Int(ride))))
  past_line =
    strips(row, axis_for([row])).arrivals().count(dot => dot.minute > row.place_of(deadline))
  expect past_line == row.bus.late_count(deadline)
}
