// The days of a commute that an organizer has set aside, as for roadworks or snow.
import fields
import time
import ./clock { Minute }
import ./trips { Trip }

// These are the commute's days, which run from 03:00 to 02:59. Both ends are included.
pub data Range { key id: Text, first: time.Date, last: time.Date, reason: Text }

pub Range is fields.Fields

// The range that covers this time, on this date of the calendar. A trip goes by when it leaves.
pub fn covering(ranges: [Range], date: time.Date, minute: Minute) -> read Range? {
  from ranges

  claim (result is none)
    == (every range in ranges { not covers(range.first, range.last, date, minute) })
  claim if result is some(range) {
    ranges.has(range) and covers(range.first, range.last, date, minute)
  }

  day = try clock.commute_day(date, minute)
  ranges.first_where(range => range.first <= day <= range.last)
}

// Returns the trips that count, and then those that are set aside.
pub fn split(ranges: [Range], reported: [Trip], leaves: Minute) -> (List<Trip>, List<Trip>) {
  claim result.0 == reported.filter(trip => covering(ranges, trip.day, leaves) is none)
  claim result.1 == reported.filter(trip => covering(ranges, trip.day, leaves) is not none)

  var counted = List<Trip>(), set_aside = List<Trip>()
  for trip in reported {
    if covering(ranges, trip.day, leaves) is none {
      counted.push(trip)
    } else {
      set_aside.push(trip)
    }
  }

  (counted, set_aside)
}

// The time is from 03:00 on the first day, and before 03:00 on the morning after the last.
pub spec fn covers(first: time.Date, last: time.Date, date: time.Date, minute: Int) -> Bool {
  time.epoch_day(first) * 1440 + 180
    <= time.epoch_day(date) * 1440 + minute
    < (time.epoch_day(last) + 1) * 1440 + 180
}
