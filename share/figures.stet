// A bus, and the figures that come from its own trips.
import ./advice { Goal, LateDays }
import ./advice_spec { slips }
import ./clock { Minute, RideMinutes, minutes_allowed }
import ./trips { Trip }

pub const fewest_trips = 5
pub const recent_trip_count = 5

// A departure and its record. `scheduled_ride` is how long the timetable says that it takes.
pub data Bus {
  key id: Text,
  line: Text,
  leaves: Minute,
  scheduled_ride: RideMinutes,
  trips: List<Trip>,
  set_aside_trips: List<Trip> = [],  // These aren't among `trips`, and count toward nothing.
}

pub type Verdict = good_enough | late_too_often | too_few_trips | leaves_too_late

pub fn Bus.missing_count(self) -> Int { @trips.count(trip => trip.outcome is :never_came) }

pub fn Bus.late_count(self, deadline: Minute) -> Int {
  allowed = minutes_allowed(@leaves, deadline)
  @trips.count(trip => trip.outcome.is_late(allowed))
}

pub fn Bus.verdict(self, goal: Goal) -> Verdict {
  if minutes_allowed(@leaves, goal.deadline) <= 0 { return :leaves_too_late }
  if @trips.size < fewest_trips { return :too_few_trips }
  if @late_count(goal.deadline) * 20 > goal.late_days * @trips.size { return :late_too_often }
  :good_enough
}

// The five trips with the latest dates, or all of them if there are fewer.
pub fn Bus.recent_trips(self) -> List<Trip> {
  claim result.size == min(5, @trips.size)
  claim every trip in result {
    result.count(it => it == trip) <= @trips.count(it => it == trip)
  }

  claim every trip in @trips {
    result.has(trip) or every recent in result { trip.day <= recent.day }
  }

  by_day = @trips.sorted_by(trip => trip.day)
  by_day[max(0, by_day.size - recent_trip_count)..]
}

pub fn Bus.recent_late_count(self, deadline: Minute) -> Int {
  allowed = minutes_allowed(@leaves, deadline)
  @recent_trips().count(trip => trip.outcome.is_late(allowed))
}

// Whether its whole record is good enough, but its recent trips aren't.
pub fn Bus.is_slipping(self, goal: Goal) -> Bool {
  claim result == slips(self, goal)

  if @verdict(goal) is not :good_enough { return false }
  late = @recent_late_count(goal.deadline)
  late >= 2 and late * 20 > goal.late_days * recent_trip_count
}

// The least time to allow this bus for its record to be good enough. There's none if it has too few
// trips, or has failed to come too often.
pub fn Bus.dependable_ride(self, late_days: LateDays) -> RideMinutes? {
  if @trips.size < fewest_trips { return none }
  worst_first = @trips.sorted_by(trip => -trip.outcome.badness())
  may_be_late = late_days * @trips.size / 20
  worst_first[may_be_late].outcome.minutes()
}

// ## Comparing buses

// Of several that are as good as each other, this returns the first.
internal fn least_often_late(buses: [Bus], deadline: Minute) -> Bus? {
  proved require every bus in buses { bus.trips.size > 0 }
  claim (result is none) == buses.is_empty()
  claim if result is some(best) {
    buses.has(best) and every bus in buses { not bus.is_late_less_often(best, deadline) }
  }

  claim if result is some(best) {
    any at in 0..buses.size {
      buses[at] == best and every i in 0..at { best.is_late_less_often(buses[i], deadline) }
    }
  }

  if buses.is_empty() { return none }
  var best = 0
  for done, bus in buses {
    // None of the buses so far beats the best one.
    invariant every i in 0..done { not buses[i].is_late_less_often(buses[best], deadline) }

    // It beats all those before it.
    invariant every i in 0..best { buses[best].is_late_less_often(buses[i], deadline) }

    if bus.is_late_less_often(buses[best], deadline) { best = done }
  }

  buses[best]
}

// This multiplies across, since dividing would round two close shares to the same number.
fn Bus.is_late_less_often(self, other: Bus, deadline: Minute) -> Bool {
  i128(@late_count(deadline)) * other.trips.size < i128(other.late_count(deadline)) * @trips.size
}
