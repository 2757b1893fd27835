// Sets and reads the simulated server's clock.
import time
import tzdata
import server/scenarios { checkpoint, move_clock, start }
import ../../share/clock { at, date }

// An instant in UTC, from a text such as "2027-03-02 09:00".
pub fn utc(text: Str) -> Moment { time.parse("{text}:00Z") else panic("not a time") }

fn server_now() -> Moment {
  Moment.checked_from_ms(checkpoint().at) else panic("not a time")
}

pub fn time_until(instant: Moment) -> Duration { instant - server_now() }

pub fn move_clock_to(instant: Moment) { move_clock(time_until(instant)) }

// Starts an installed server at this time in UTC.
pub fn start_on(day: Str, of_day: Str) {
  move_clock_to(date(day).at(at(of_day)))
  start([])
}

// What the server's own rules make of its own time, as "2027-01-08 09:42".
pub fn server_time_in(zone: Str) -> Text {
  tzdata.load(zone)?.format("%F %H:%M", server_now()) else panic("not a zone")
}

// The zones that drawn tests choose from.
pub table Zone | title: Str {
  havana       | "America/Havana"
  new_york     | "America/New_York"
  nepal        | "Asia/Kathmandu"
  samoa        | "Pacific/Pago_Pago"
}

// How wrong a device's clock is, which is up to two days either way.
pub type MinutesOff = Int where -2880 <= it <= 2880
