// Which bus to catch. The page works this out from the server's trips, so that the answer follows a
// slider at once.
import ./clock { Minute, RideMinutes, minutes_allowed }
import ./trips { Trip }

pub const fewest_trips = 5
pub const recent_trip_count = 5

pub type LateDays = Int where 0 <= it <= 19, "Choose from 0 to 19 late days."

// A rider has to arrive by `deadline`, and can accept `late_days` in twenty.
pub data Goal { deadline: Minute, late_days: LateDays }

// A departure and its record. `scheduled_ride` is how long the timetable says that it takes.
pub data Bus {
  key id: Text,
  line: Text,
  leaves: Minute,
  scheduled_ride: RideMinutes,
  trips: List<Trip>,
  set_aside_trips: List<Trip> = [],  // These aren't among `trips`, and count toward nothing.
}

pub type Verdict = good_enough | late_too_often | too_few_trips | leaves_too_late

// A `steady` bus is the latest that meets the goal. So is a `slipping` one, but it needs a warning.
pub type Advice =
  | no_bus
  | steady(Bus)
  | safer(safer: Bus, slipping: Bus)
  | none_safer(slipping: Bus)

pub fn Bus.missing_count(self) -> Int { @trips.count(trip => trip.outcome is :never_came) }

pub fn Bus.late_count(self, deadline: Minute) -> Int {
  allowed = minutes_allowed(@leaves, deadline)
  @trips.count(trip => trip.outcome.is_late(allowed))
}

pub fn Bus.verdict(self, goal: Goal) -> Verdict {
  if minutes_allowed(@leaves, goal.deadline) <= 0 { return :leaves_too_late }
  if @trips.size < fewest_trips { return :too_few_trips }
  if @late_count(goal.deadline) * 20 > goal.late_days * @trips.size { return :late_too_often }
  :good_enough
}

// The five trips with the latest dates, or all of them if there are fewer.
pub fn Bus.recent_trips(self) -> List<Trip> {
  claim result.size == min(5, @trips.size)
  claim every trip in result {
    result.count(it => it == trip) <= @trips.count(it => it == trip)
  }

  claim every trip in @trips {
    result.has(trip) or every recent in result { trip.day <= recent.day }
  }

  by_day = @trips.sorted_by(trip => trip.day)
  by_day[max(0, by_day.size - recent_trip_count)..]
}

pub fn Bus.recent_late_count(self, deadline: Minute) -> Int {
  allowed = minutes_allowed(@leaves, deadline)
  @recent_trips().count(trip => trip.outcome.is_late(allowed))
}

// Whether its whole record is good enough, but its recent trips aren't.
pub fn Bus.is_slipping(self, goal: Goal) -> Bool {
  claim result == slips(self, goal)

  if @verdict(goal) is not :good_enough { return false }
  late = @recent_late_count(goal.deadline)
  late >= 2 and late * 20 > goal.late_days * recent_trip_count
}

// The brief's standard, written apart from the code that applies it.
spec fn meets(bus: Bus, goal: Goal) -> Bool {
  bus.trips.size >= 5 and times_late(bus, goal.deadline) * 20 <= goal.late_days * bus.trips.size
}

spec fn times_late(bus: Bus, deadline: Minute) -> Int {
  allowed = minutes_allowed(bus.leaves, deadline)
  bus.trips.count(trip => not (trip.outcome is :arrived(minutes) and minutes <= allowed))
}

// Each late trip of five is 4 in twenty.
spec fn slips(bus: Bus, goal: Goal) -> Bool {
  allowed = minutes_allowed(bus.leaves, goal.deadline)
  late =
    bus.recent_trips().count(trip => not (trip.outcome is :arrived(minutes) and minutes <= allowed))
  meets(bus, goal) and late >= 2 and 4 * late > goal.late_days
}

// "Before" in the owner's words, with no help from clock.stet.
spec fn is_before(leaves: Minute, deadline: Minute) -> Bool {
  if (leaves - deadline).floor_mod(24 * 60) <= 6 * 60 { return false }
  if (deadline - leaves).floor_mod(24 * 60) <= 6 * 60 { return true }
  (leaves_at_night, is_due_at_night) = (leaves < 3 * 60, deadline < 3 * 60)
  if leaves_at_night == is_due_at_night { leaves < deadline } else { is_due_at_night }
}

// What a rider is told.
pub fn advise(buses: [Bus], goal: Goal) -> Advice {
  claim match result {
    :no_bus => recommend(buses, goal) is none
    :steady(bus) => recommend(buses, goal) == bus and not slips(bus, goal)
    :safer(_, slipping) | :none_safer(slipping) =>
      recommend(buses, goal) == slipping and slips(slipping, goal)
  }

  // A safer bus is the best of those that meet the standard and aren't slipping.
  claim if result is :safer(safer, _) {
    buses.has(safer) and meets(safer, goal) and not slips(safer, goal) and every bus in buses {
      if meets(bus, goal) and not slips(bus, goal) { is_as_good(safer, bus, goal.deadline) }
    }
  }

  // Nobody is sent to a slipping bus, or to none, while one that isn't slipping would do.
  claim if any bus in buses { meets(bus, goal) and not slips(bus, goal) } {
    result.leading_bus() is some(chosen) and not slips(chosen, goal)
  }

  // Being careful never sends anyone to a bus that leaves after they're due, or is often late.
  claim if result.leading_bus() is some(chosen) {
    buses.has(chosen) and meets(chosen, goal) and is_before(chosen.leaves, goal.deadline)
  }

  latest = recommend(buses, goal) else return :no_bus
  if not latest.is_slipping(goal) { return :steady(latest) }
  safer =
    recommend(buses.filter(bus => not bus.is_slipping(goal)), goal) else return :none_safer(latest)

  :safer(safer, latest)
}

// It leaves no earlier than the other, and if they leave together, it was late no more often.
spec fn is_as_good(bus: Bus, other: Bus, deadline: Minute) -> Bool {
  minutes_allowed(bus.leaves, deadline) <= minutes_allowed(other.leaves, deadline)
    and if bus.leaves == other.leaves {
      times_late(bus, deadline) * other.trips.size <= times_late(other, deadline) * bus.trips.size
    }
}

// The one to catch.
pub fn Advice.leading_bus(self) -> Bus? {
  match self {
    :no_bus => none
    :steady(bus) | :safer(bus, _) | :none_safer(bus) => bus
  }
}

// Returns the latest bus whose record meets the goal. That's the one with the least time to spare.
pub fn recommend(buses: [Bus], goal: Goal) -> Bus? {
  claim (result is none) == (every bus in buses { not meets(bus, goal) })
  claim if result is some(chosen) { buses.has(chosen) and meets(chosen, goal) }
  claim if result is some(chosen) {
    every bus in buses {
      if meets(bus, goal) {
        minutes_allowed(chosen.leaves, goal.deadline) <= minutes_allowed(bus.leaves, goal.deadline)
      }
    }
  }

  // No good bus that leaves in the same minute was late on a smaller share of its trips.
  claim if result is some(chosen) {
    every bus in buses {
      if meets(bus, goal) and bus.leaves == chosen.leaves {
        times_late(chosen, goal.deadline) * bus.trips.size
          <= times_late(bus, goal.deadline) * chosen.trips.size
      }
    }
  }

  // Nobody is sent to a bus that leaves after they're due, or that has never been seen to arrive.
  claim if result is some(chosen) {
    is_before(chosen.leaves, goal.deadline)
      and any trip in chosen.trips { trip.outcome is not :never_came }
  }

  // Someone who can never be late isn't sent to a bus that has ever failed to come.
  claim if result is some(chosen) and goal.late_days == 0 {
    every trip in chosen.trips { trip.outcome is not :never_came }
  }

  good = buses.filter(bus => bus.verdict(goal) is :good_enough)
  latest = try good.min_by(bus => minutes_allowed(bus.leaves, goal.deadline))
  tied = good.filter(bus => bus.leaves == latest.leaves)
  prove every bus in buses {
    if meets(bus, goal) and bus.leaves == latest.leaves { tied.has(bus) }
  }

  least_often_late(tied, goal.deadline)
}

// The best chance for a rider who has missed `leading`, even if it doesn't meet their goal.
pub fn fallback(buses: [Bus], leading: Bus, deadline: Minute) -> Bus? {
  claim (result is none) == (every bus in buses { not may_follow(bus, leading, deadline) })
  claim if result is some(chosen) {
    buses.has(chosen) and may_follow(chosen, leading, deadline) and every bus in buses {
      if may_follow(bus, leading, deadline) { is_as_likely(chosen, bus, deadline) }
    }
  }

  // Nobody is sent to a bus that has already gone. Waiting by the clock from when the missed one
  // left, they see the fallback leave before they're due.
  claim if result is some(chosen) {
    0
      < (chosen.leaves - leading.leaves).floor_mod(24 * 60)
      < (deadline - leading.leaves).floor_mod(24 * 60)
  }

  // Nor to one whose row says that it leaves too late, or that has stopped coming.
  claim if result is some(chosen) {
    every late_days: LateDays {
      chosen.verdict(Goal { deadline, late_days }) is not :leaves_too_late
    }
  }

  claim if result is some(chosen) {
    any trip in chosen.recent_trips() { trip.outcome is :arrived(_) }
  }

  time_left = minutes_allowed(leading.leaves, deadline)
  later = buses.filter(bus => {
    bus.trips.size >= fewest_trips
      and 0 < minutes_allowed(bus.leaves, deadline) < time_left
      and bus.recent_trips().any(trip => trip.outcome is not :never_came)
  })

  in_order = later.sorted_by(bus => -minutes_allowed(bus.leaves, deadline))
  best = try least_often_late(in_order, deadline)
  prove every bus in in_order { is_as_likely(best, bus, deadline) }
  best
}

// It leaves later than the leading bus, and no rule forbids telling a rider to catch it.
spec fn may_follow(bus: Bus, leading: Bus, deadline: Minute) -> Bool {
  minutes_allowed(bus.leaves, deadline) < minutes_allowed(leading.leaves, deadline)
    and bus.trips.size >= 5
    and is_before(bus.leaves, deadline)
    and not (every trip in bus.recent_trips() { trip.outcome is :never_came })
}

// It was late on a smaller share of its trips, or on the same share and leaves no later.
spec fn is_as_likely(bus: Bus, other: Bus, deadline: Minute) -> Bool {
  share = times_late(bus, deadline) * other.trips.size
  other_share = times_late(other, deadline) * bus.trips.size
  share < other_share
    or (share == other_share
      and minutes_allowed(bus.leaves, deadline) >= minutes_allowed(other.leaves, deadline))
}

// Of several that are as good as each other, this returns the first.
fn least_often_late(buses: [Bus], deadline: Minute) -> Bus? {
  proved require every bus in buses { bus.trips.size > 0 }
  claim (result is none) == buses.is_empty()
  claim if result is some(best) {
    buses.has(best) and every bus in buses { not bus.is_late_less_often(best, deadline) }
  }

  claim if result is some(best) {
    any at in 0..buses.size {
      buses[at] == best and every i in 0..at { best.is_late_less_often(buses[i], deadline) }
    }
  }

  if buses.is_empty() { return none }
  var best = 0
  for done, bus in buses {
    // None of the buses so far beats the best one.
    invariant every i in 0..done { not buses[i].is_late_less_often(buses[best], deadline) }

    // It beats all those before it.
    invariant every i in 0..best { buses[best].is_late_less_often(buses[i], deadline) }

    if bus.is_late_less_often(buses[best], deadline) { best = done }
  }

  buses[best]
}

// This multiplies across, since dividing would round two close shares to the same number.
fn Bus.is_late_less_often(self, other: Bus, deadline: Minute) -> Bool {
  i128(@late_count(deadline)) * other.trips.size < i128(other.late_count(deadline)) * @trips.size
}

// The least time to allow this bus for its record to be good enough. There's none if it has too few
// trips, or has failed to come too often.
pub fn Bus.dependable_ride(self, late_days: LateDays) -> RideMinutes? {
  if @trips.size < fewest_trips { return none }
  worst_first = @trips.sorted_by(trip => -trip.outcome.badness())
  may_be_late = late_days * @trips.size / 20
  worst_first[may_be_late].outcome.minutes()
}

// For a goal that no bus meets, this is the nearest deadline at which one would.
pub fn nearest_deadline(buses: [Bus], goal: Goal) -> Minute? {
  shortfalls = buses.filter_map(bus => {
    bus.dependable_ride(goal.late_days)
      .map(ride => ride - minutes_allowed(bus.leaves, goal.deadline))
  })

  clock.wrapped(goal.deadline + (try shortfalls.min()))
}
