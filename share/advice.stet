// Which bus to catch. The page works this out from the server's trips, so that the answer follows a
// slider at once.
import ./advice_spec { is_as_good, is_before, may_lead_over, meets, slips }
import ./clock { Minute, minutes_allowed }
import ./figures { Bus, least_often_late }

pub type LateDays = Int where 0 <= it <= 19, "Choose from 0 to 19 late days."

// A rider has to arrive by `deadline`, and can accept `late_days` in twenty.
pub data Goal { deadline: Minute, late_days: LateDays }

// A `steady` bus is the latest that meets the goal. So is a `slipping` one, but it needs a warning.
pub type Advice =
  | no_bus
  | steady(Bus)
  | safer(safer: Bus, slipping: Bus)
  | none_safer(slipping: Bus)

// The one to catch.
pub fn Advice.leading_bus(self) -> Bus? {
  match self {
    :no_bus => none
    :steady(bus) | :safer(bus, _) | :none_safer(bus) => bus
  }
}

// What a rider is told.
pub fn advise(buses: [Bus], goal: Goal) -> Advice {
  // It warns of the latest good bus exactly when that's slipping, and calls no slipping bus safer.
  claim match result {
    :no_bus => recommend(buses, goal) is none
    :steady(bus) => recommend(buses, goal) == bus and not slips(bus, goal)
    :safer(safer, slipping) =>
      recommend(buses, goal) == slipping and slips(slipping, goal) and not slips(safer, goal)
    :none_safer(slipping) => recommend(buses, goal) == slipping and slips(slipping, goal)
  }

  // A bus leads whenever one is good enough, and no other good one should lead in its place.
  claim match result.leading_bus() {
    none => every bus in buses { not meets(bus, goal) }
    some(chosen) => buses.has(chosen) and meets(chosen, goal) and every bus in buses {
      if meets(bus, goal) { may_lead_over(chosen, bus, goal) }
    }
  }

  // Being careful never sends anyone to a bus that leaves after they're due.
  claim if result.leading_bus() is some(chosen) { is_before(chosen.leaves, goal.deadline) }

  latest = recommend(buses, goal) else return :no_bus
  if not latest.is_slipping(goal) { return :steady(latest) }
  safer =
    recommend(buses.filter(bus => not bus.is_slipping(goal)), goal) else return :none_safer(latest)

  :safer(safer, latest)
}

// Returns the latest bus whose record meets the goal. That's the one with the least time to spare.
pub fn recommend(buses: [Bus], goal: Goal) -> Bus? {
  claim (result is none) == (every bus in buses { not meets(bus, goal) })
  claim if result is some(chosen) {
    buses.has(chosen) and meets(chosen, goal) and every bus in buses {
      if meets(bus, goal) { is_as_good(chosen, bus, goal.deadline) }
    }
  }

  // Nobody is sent to a bus that leaves after they're due, or that has never been seen to arrive.
  claim if result is some(chosen) {
    is_before(chosen.leaves, goal.deadline)
      and any trip in chosen.trips { trip.outcome is not :never_came }
  }

  // Someone who can never be late isn't sent to a bus that has ever failed to come.
  claim if result is some(chosen) and goal.late_days == 0 {
    every trip in chosen.trips { trip.outcome is not :never_came }
  }

  good = buses.filter(bus => bus.verdict(goal) is :good_enough)
  latest = try good.min_by(bus => minutes_allowed(bus.leaves, goal.deadline))
  tied = good.filter(bus => bus.leaves == latest.leaves)
  prove every bus in buses {
    if meets(bus, goal) and bus.leaves == latest.leaves { tied.has(bus) }
  }

  least_often_late(tied, goal.deadline)
}
