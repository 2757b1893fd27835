// The days of the week on which a commute's timetable applies.
import time
import ./clock { Minute }

// `first` and `last` count from 1 for Monday.
pub table ServiceDays | label: Str              | first: Int | last: Int {
  weekdays            | "Monday to Friday"      | 1          | 5
  except_sundays      | "Monday to Saturday"    | 1          | 6
  daily               | "Monday to Sunday"      | 1          | 7
  weekends            | "Saturdays and Sundays" | 6          | 7
  saturdays           | "Saturdays"             | 6          | 6
  sundays             | "Sundays"               | 7          | 7
}

// The calendar days on which a bus after midnight leaves.
pub table ServiceDays.night_label(self) -> Str {
  :weekdays       => "Tuesday to Saturday"
  :except_sundays => "Tuesday to Sunday"
  :daily          => "Monday to Sunday"
  :weekends       => "Sundays and Mondays"
  :saturdays      => "Sundays"
  :sundays        => "Mondays"
}

// Whether a bus leaves on this date. One after midnight runs in the night after each of these days.
pub fn ServiceDays.includes(self, date: time.Date, leaves: Minute) -> Bool {
  // The calendar begins on a Saturday, so its first night is a Friday's.
  weekday = clock.commute_day(date, leaves)?.weekday() else 5
  @first <= weekday <= @last
}
