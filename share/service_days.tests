import ./clock { date, minute }

// March 1, 2027 is a Monday, so these are numbered from 1 for Monday.
fn days_in_a_week(days: ServiceDays) -> Text {
  week = date("2027-03-01").through(date("2027-03-07"))
  week.filter(day => days.includes(day, minute("07:30"))).map(day => "{day.day}").join(" ")
}

test days_in_a_week {
  :weekdays       => "1 2 3 4 5"
  :except_sundays => "1 2 3 4 5 6"
  :daily          => "1 2 3 4 5 6 7"
  :weekends       => "6 7"
  :saturdays      => "6"
  :sundays        => "7"
}

test "a night bus runs on the calendar's first date as it does a week later" {
  (days, leaves) = (each(ServiceDays.all), minute("00:05"))
  expect days.includes(date("0000-01-01"), leaves) == days.includes(date("0000-01-08"), leaves)
}
