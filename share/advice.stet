// Which bus to catch. The page works this out from the server's trips, so that the answer follows a
// slider at once.
import ./clock { Minute, RideMinutes, minutes_allowed }
import ./trips { Trip }

pub const fewest_trips = 5

pub type LateDays = Int where 0 <= it <= 19, "Choose from 0 to 19 late days."

// A rider has to arrive by `deadline`, and can accept `late_days` in twenty.
pub data Goal { deadline: Minute, late_days: LateDays }

// A departure and its record. `scheduled_ride` is how long the timetable says that it takes.
pub data Bus {
  key id: Text,
  line: Text,
  leaves: Minute,
  scheduled_ride: RideMinutes,
  trips: List<Trip>,
}

pub type Verdict = good_enough | late_too_often | too_few_trips | leaves_too_late

pub fn Bus.missing_count(self) -> Int { @trips.count(trip => trip.outcome is :never_came) }

pub fn Bus.late_count(self, deadline: Minute) -> Int {
  allowed = minutes_allowed(@leaves, deadline)
  @trips.count(trip => trip.outcome.is_late(allowed))
}

pub fn Bus.verdict(self, goal: Goal) -> Verdict {
  if minutes_allowed(@leaves, goal.deadline) <= 0 { return :leaves_too_late }
  if @trips.size < fewest_trips { return :too_few_trips }
  if @late_count(goal.deadline) * 20 > goal.late_days * @trips.size { return :late_too_often }
  :good_enough
}

// The brief's standard, written apart from the code that applies it.
spec fn meets(bus: Bus, goal: Goal) -> Bool {
  bus.trips.size >= 5 and times_late(bus, goal.deadline) * 20 <= goal.late_days * bus.trips.size
}

spec fn times_late(bus: Bus, deadline: Minute) -> Int {
  allowed = minutes_allowed(bus.leaves, deadline)
  bus.trips.count(trip => not (trip.outcome is :arrived(minutes) and minutes <= allowed))
}

// "Before" in the owner's words, with no help from clock.stet.
spec fn is_before(leaves: Minute, deadline: Minute) -> Bool {
  if (leaves - deadline).floor_mod(24 * 60) <= 6 * 60 { return false }
  if (deadline - leaves).floor_mod(24 * 60) <= 6 * 60 { return true }
  (leaves_at_night, is_due_at_night) = (leaves < 3 * 60, deadline < 3 * 60)
  if leaves_at_night == is_due_at_night { leaves < deadline } else { is_due_at_night }
}

// Returns the latest bus whose record meets the goal. That's the one with the least time to spare.
pub fn recommend(buses: [Bus], goal: Goal) -> Bus? {
  claim (result is none) == (every bus in buses { not meets(bus, goal) })
  claim if result is some(chosen) { buses.has(chosen) and meets(chosen, goal) }
  claim if result is some(chosen) {
    every bus in buses {
      if meets(bus, goal) {
        minutes_allowed(chosen.leaves, goal.deadline) <= minutes_allowed(bus.leaves, goal.deadline)
      }
    }
  }

  // No good bus that leaves in the same minute was late on a smaller share of its trips.
  claim if result is some(chosen) {
    every bus in buses {
      if meets(bus, goal) and bus.leaves == chosen.leaves {
        times_late(chosen, goal.deadline) * bus.trips.size
          <= times_late(bus, goal.deadline) * chosen.trips.size
      }
    }
  }

  // Nobody is sent to a bus that leaves after they're due, or that has never been seen to arrive.
  claim if result is some(chosen) {
    is_before(chosen.leaves, goal.deadline)
      and any trip in chosen.trips { trip.outcome is not :never_came }
  }

  // Someone who can never be late isn't sent to a bus that has ever failed to come.
  claim if result is some(chosen) and goal.late_days == 0 {
    every trip in chosen.trips { trip.outcome is not :never_came }
  }

  good = buses.filter(bus => bus.verdict(goal) is :good_enough)
  latest = try good.min_by(bus => minutes_allowed(bus.leaves, goal.deadline))
  least_often_late(good.filter(bus => bus.leaves == latest.leaves), goal.deadline)
}

// Of several that are as good as each other, this returns the first.
fn least_often_late(buses: [Bus], deadline: Minute) -> Bus? {
  proved require every bus in buses { bus.trips.size > 0 }
  claim (result is none) == buses.is_empty()
  claim if result is some(best) {
    buses.has(best) and every bus in buses { not bus.is_late_less_often(best, deadline) }
  }

  if buses.is_empty() { return none }
  var best = 0
  for done, bus in buses {
    // None of the buses so far beats the best one.
    invariant every i in 0..done { not buses[i].is_late_less_often(buses[best], deadline) }

    if bus.is_late_less_often(buses[best], deadline) { best = done }
  }

  buses[best]
}

// This multiplies across, since dividing would round two close shares to the same number.
fn Bus.is_late_less_often(self, other: Bus, deadline: Minute) -> Bool {
  i128(@late_count(deadline)) * other.trips.size < i128(other.late_count(deadline)) * @trips.size
}

// The least time to allow this bus for its record to be good enough. There's none if it has too few
// trips, or has failed to come too often.
pub fn Bus.dependable_ride(self, late_days: LateDays) -> RideMinutes? {
  if @trips.size < fewest_trips { return none }
  worst_first = @trips.sorted_by(trip => -trip.outcome.badness())
  may_be_late = late_days * @trips.size / 20
  worst_first[may_be_late].outcome.minutes()
}

// For a goal that no bus meets, this is the nearest deadline at which one would.
pub fn nearest_deadline(buses: [Bus], goal: Goal) -> Minute? {
  shortfalls = buses.filter_map(bus => {
    bus.dependable_ride(goal.late_days)
      .map(ride => ride - minutes_allowed(bus.leaves, goal.deadline))
  })

  clock.wrapped(goal.deadline + (try shortfalls.min()))
}
