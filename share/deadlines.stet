// What to offer a rider when no bus will do.
import ./advice { Goal }
import ./clock { Minute, minutes_allowed }
import ./figures { Bus }

// For a goal that no bus meets, this is the nearest deadline at which one would.
pub fn nearest_deadline(buses: [Bus], goal: Goal) -> Minute? {
  shortfalls = buses.filter_map(bus => {
    bus.dependable_ride(goal.late_days)
      .map(ride => ride - minutes_allowed(bus.leaves, goal.deadline))
  })

  clock.wrapped(goal.deadline + (try shortfalls.min()))
}
