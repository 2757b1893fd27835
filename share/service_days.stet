// The days of the week on which a commute's timetable applies.
import time

// `first` and `last` count from 1 for Monday.
pub table ServiceDays | label: Str              | first: Int | last: Int {
  weekdays            | "Monday to Friday"      | 1          | 5
  except_sundays      | "Monday to Saturday"    | 1          | 6
  daily               | "Monday to Sunday"      | 1          | 7
  weekends            | "Saturdays and Sundays" | 6          | 7
  saturdays           | "Saturdays"             | 6          | 6
  sundays             | "Sundays"               | 7          | 7
}

pub fn ServiceDays.includes(self, day: time.Date) -> Bool { @first <= day.weekday() <= @last }
