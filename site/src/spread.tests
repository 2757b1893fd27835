import ../../share/advice { bus_at }
import ../../share/clock { minute }

test "buses hours apart get separate axes, and those either side of midnight share one" {
  buses = ["00:10", "07:00", "09:00", "09:01", "23:50"].map(leaves => bus_at(leaves, []))
  starts = groups(buses, minute("00:45")).map(group => group.rows.map(row => row.start))
  expect starts == [[-10, 10], [420, 540], [541]]
}

test "one very late arrival is put at the end of the axis, and doesn't squash the rest" {
  group = copy groups([bus_at("08:00", [30, 300])], minute("09:00"))[0]
  expect group.axis == Axis { first: minute("08:20"), last: minute("09:20"), step: 10 }
  expect group.axis.percent(minute("13:00")) == 100.0
}

test "every arrival gets a dot, and no dot hides another" (rides: List<u8>) {
  group = copy groups([bus_at("08:00", rides.map(ride => Int(ride)))], minute("09:00"))[0]
  places = dots(group.rows[0], group.axis).map(dot => (dot.lane, group.axis.percent(dot.minute)))
  expect places.size == rides.count(ride => ride > 0)
  for i, (lane, x) in places {
    expect places[..i].all(other => other.0 != lane or (other.1 - x).abs() >= 1.0)
  }
}

// A slider's range is its axis, so if that moved, so would whatever was being dragged.
test "no deadline moves a bus or changes a scale" (times: [Minute; 6], one: Minute, other: Minute) {
  buses = times.map(leaves => bus_at("{clock.time_at(leaves)}", [25, 40]))
  expect as_drawn(buses, one) == as_drawn(buses, other)
}

// Each group's departures, and its labels.
fn as_drawn(buses: [Bus], deadline: Minute) -> List<(List<Minute>, List<Minute>)> {
  groups(buses, deadline).map(group => {
    (group.rows.map(row => row.bus.leaves), group.axis.ticks().map(clock.wrapped))
  })
}
