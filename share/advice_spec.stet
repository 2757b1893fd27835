// The rules of the advice, for claims to use. They're written apart from the code that applies
// them, so that one slip can't change both.
import ./advice { Goal }
import ./clock { Minute, minutes_allowed }
import ./figures { Bus }

// ## One bus

spec fn times_late(bus: Bus, deadline: Minute) -> Int {
  allowed = minutes_allowed(bus.leaves, deadline)
  bus.trips.count(trip => not (trip.outcome is :arrived(minutes) and minutes <= allowed))
}

// The brief's standard.
pub spec fn meets(bus: Bus, goal: Goal) -> Bool {
  bus.trips.size >= 5 and times_late(bus, goal.deadline) * 20 <= goal.late_days * bus.trips.size
}

// Each late trip of five is 4 in twenty.
pub spec fn slips(bus: Bus, goal: Goal) -> Bool {
  allowed = minutes_allowed(bus.leaves, goal.deadline)
  late =
    bus.recent_trips().count(trip => not (trip.outcome is :arrived(minutes) and minutes <= allowed))
  meets(bus, goal) and late >= 2 and 4 * late > goal.late_days
}

// "Before" in the owner's words, with no help from clock.stet.
pub spec fn is_before(leaves: Minute, deadline: Minute) -> Bool {
  if (leaves - deadline).floor_mod(24 * 60) <= 6 * 60 { return false }
  if (deadline - leaves).floor_mod(24 * 60) <= 6 * 60 { return true }
  (leaves_at_night, is_due_at_night) = (leaves < 3 * 60, deadline < 3 * 60)
  if leaves_at_night == is_due_at_night { leaves < deadline } else { is_due_at_night }
}

// ## The bus to catch

// It leaves no earlier than the other, and if they leave together, it was late no more often.
pub spec fn is_as_good(bus: Bus, other: Bus, deadline: Minute) -> Bool {
  minutes_allowed(bus.leaves, deadline) <= minutes_allowed(other.leaves, deadline)
    and if bus.leaves == other.leaves {
      times_late(bus, deadline) * other.trips.size <= times_late(other, deadline) * bus.trips.size
    }
}

// Of two good buses, one that isn't slipping leads over one that is. Otherwise the better leads.
pub spec fn may_lead_over(bus: Bus, other: Bus, goal: Goal) -> Bool {
  if slips(bus, goal) == slips(other, goal) {
    is_as_good(bus, other, goal.deadline)
  } else {
    slips(other, goal)
  }
}

// ## The fallback

// It leaves later than the leading bus, and no rule forbids telling a rider to catch it.
pub spec fn may_follow(bus: Bus, leading: Bus, deadline: Minute) -> Bool {
  minutes_allowed(bus.leaves, deadline) < minutes_allowed(leading.leaves, deadline)
    and bus.trips.size >= 5
    and is_before(bus.leaves, deadline)
    and not (every trip in bus.recent_trips() { trip.outcome is :never_came })
}

// It was late on a smaller share of its trips, or on the same share and leaves no later.
pub spec fn is_as_likely(bus: Bus, other: Bus, deadline: Minute) -> Bool {
  share = times_late(bus, deadline) * other.trips.size
  other_share = times_late(other, deadline) * bus.trips.size
  share < other_share
    or (share == other_share
      and minutes_allowed(bus.leaves, deadline) >= minutes_allowed(other.leaves, deadline))
}
