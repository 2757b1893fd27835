// Which bus to catch after missing the one that leads the answer.
import ./advice { Goal, LateDays }
import ./advice_spec { is_as_likely, may_follow }
import ./clock { Minute, minutes_allowed }
import ./figures { Bus, fewest_trips, least_often_late }

// The best chance for a rider who has missed `leading`, even if it doesn't meet their goal.
pub fn fallback(buses: [Bus], leading: Bus, deadline: Minute) -> Bus? {
  claim (result is none) == (every bus in buses { not may_follow(bus, leading, deadline) })
  claim if result is some(chosen) {
    buses.has(chosen) and may_follow(chosen, leading, deadline) and every bus in buses {
      if may_follow(bus, leading, deadline) { is_as_likely(chosen, bus, deadline) }
    }
  }

  // Nobody is sent to a bus that has already gone. Waiting by the clock from when the missed one
  // left, they see the fallback leave before they're due.
  claim if result is some(chosen) {
    0
      < (chosen.leaves - leading.leaves).floor_mod(24 * 60)
      < (deadline - leading.leaves).floor_mod(24 * 60)
  }

  // Nor to one whose row says that it leaves too late, or that has stopped coming.
  claim if result is some(chosen) {
    every late_days: LateDays {
      chosen.verdict(Goal { deadline, late_days }) is not :leaves_too_late
    }
  }

  claim if result is some(chosen) {
    any trip in chosen.recent_trips() { trip.outcome is :arrived(_) }
  }

  time_left = minutes_allowed(leading.leaves, deadline)
  later = buses.filter(bus => {
    bus.trips.size >= fewest_trips
      and 0 < minutes_allowed(bus.leaves, deadline) < time_left
      and bus.recent_trips().any(trip => trip.outcome is not :never_came)
  })

  in_order = later.sorted_by(bus => -minutes_allowed(bus.leaves, deadline))
  best = try least_often_late(in_order, deadline)
  prove every bus in in_order { is_as_likely(best, bus, deadline) }
  best
}
