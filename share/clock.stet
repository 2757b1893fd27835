// Timetables and reports go by whole minutes on the local clock.
import time

pub const day_minutes = 24 * 60

// No commute takes this long, so a longer one is a slip, such as PM for AM.
pub const longest_ride = 6 * 60

// A commute's day runs from 03:00 to 02:59, so a bus that leaves before this ends the evening.
pub const day_start = 3 * 60

// A time of day, counted from midnight.
pub type Minute = Int where 0 <= it < day_minutes

// How long after its scheduled departure a bus arrives.
pub type RideMinutes = Int where 1 <= it <= longest_ride

pub fn minute_of(of_day: time.TimeOfDay) -> Minute { of_day.hour * 60 + of_day.minute }

// What the clock shows at a minute that may be on the day before or the day after.
pub fn wrapped(minute: Int) -> Minute { minute.floor_mod(day_minutes) }

pub fn is_after_midnight(minute: Minute) -> Bool { minute < day_start }

// The commute's day that a time on this date is in. The calendar's first night is in none.
pub fn commute_day(date: time.Date, minute: Minute) -> time.Date? {
  if is_after_midnight(minute) { date.plus_days(-1) } else { date }
}

// Minutes from the midnight before the commute's day, so 00:05 is 24:05.
pub fn place_in_day(minute: Minute) -> Int { day_start + wrapped(minute - day_start) }

pub fn time_at(minute: Int) -> time.TimeOfDay {
  time.TimeOfDay.from_ms_since_midnight(wrapped(minute) * 60_000)
}

// A ride may pass midnight. This returns none if it would take no time, or too long.
pub fn ride_between(leaves: Minute, arrives: Minute) -> RideMinutes? {
  claim every ride in 1..=longest_ride {
    (result == ride) == ((leaves + ride) % day_minutes == arrives)
  }

  RideMinutes.of((arrives - leaves).floor_mod(day_minutes))
}

// How long a bus has to get there by the deadline, which is negative if it leaves afterward. The
// two are in one commute's day unless they're close together across its end, as 02:50 and 03:20
// are.
pub fn minutes_allowed(leaves: Minute, deadline: Minute) -> Int {
  claim (leaves + result).floor_mod(day_minutes) == deadline
  claim every gap in -longest_ride..=longest_ride {
    if (leaves + gap).floor_mod(day_minutes) == deadline { result == gap }
  }

  // Any further apart, and no day begins between them.
  claim result.abs() <= longest_ride
    or (leaves - day_start).floor_div(day_minutes)
      == (leaves + result - day_start).floor_div(day_minutes)

  same_day = place_in_day(deadline) - place_in_day(leaves)
  if same_day + day_minutes <= longest_ride { return same_day + day_minutes }
  if same_day - day_minutes >= -longest_ride { return same_day - day_minutes }
  same_day
}
