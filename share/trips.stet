// How riders' reports become a departure's record.
import time
import ./clock { RideMinutes }

pub type Outcome = arrived(RideMinutes) | never_came

// What one rider said of a departure, without who they are.
pub data Sighting { day: time.Date, outcome: Outcome }

// One departure on one day.
pub data Trip { key day: time.Date, outcome: Outcome, report_count: Int }

// `allowed` is how many minutes the bus had to get there.
pub fn Outcome.is_late(self, allowed: Int) -> Bool {
  claim result != (self is :arrived(minutes) and minutes <= allowed)

  match self {
    :arrived(minutes) => minutes > allowed
    :never_came => true
  }
}

pub fn Outcome.minutes(self) -> RideMinutes? {
  if self is :arrived(minutes) { minutes } else { none }
}

// The worse of two outcomes has the higher number.
pub fn Outcome.badness(self) -> Int {
  if self is :arrived(minutes) { minutes } else { clock.longest_ride + 1 }
}

pub spec fn is_as_bad(outcome: Outcome, other: Outcome) -> Bool {
  outcome is :never_came or (outcome is :arrived(a) and other is :arrived(b) and a >= b)
}

// Makes one trip for each day that was reported.
pub fn pool(sightings: [Sighting]) -> List<Trip> {
  // No day is counted twice.
  claim every i in 0..result.size {
    every j in 0..i { result[i].day != result[j].day }
  }

  // No report is lost, or made to look better than it was.
  claim every seen in sightings {
    any trip in result {
      trip.day == seen.day and is_as_bad(trip.outcome, seen.outcome)
    }
  }

  // No outcome is made up.
  claim every trip in result {
    sightings.has(Sighting { day: trip.day, outcome: trip.outcome })
  }

  var by_day = Map<time.Date, Trip>()
  for done, seen in sightings {
    invariant every earlier in sightings[..done] {
      by_day.get(earlier.day) is some(kept) and is_as_bad(kept.outcome, earlier.outcome)
    }

    invariant every day, kept in by_day {
      kept.day == day and sightings.has(Sighting { day, outcome: kept.outcome })
    }

    var trip = by_day.get(seen.day)
      else Trip { day: seen.day, outcome: seen.outcome, report_count: 0 }
    if seen.outcome.badness() > trip.outcome.badness() { trip.outcome = seen.outcome }
    trip.report_count += 1
    by_day[seen.day] = trip
  }

  by_day.values()
}
