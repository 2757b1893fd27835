pub fn at(text: Str) -> time.TimeOfDay { time.TimeOfDay.parse(text) else panic("not a time") }
pub fn minute(text: Str) -> Minute { minute_of(at(text)) }
pub fn date(text: Str) -> time.Date { time.Date.parse(text) else panic("not a date") }

test "a ride may pass midnight, but can't end before it starts or take over six hours" {
  expect ride_between(minute("07:40"), minute("08:12")) == 32
  expect ride_between(minute("23:50"), minute("00:20")) == 30
  expect ride_between(minute("07:40"), minute("13:40")) == 360
  expect ride_between(minute("07:40"), minute(each("07:39", "07:40", "13:41", "20:12"))) is none
}

test "a bus and a deadline are in one day from 03:00, unless they're within six hours" {
  expect minutes_allowed(minute("07:40"), minute("08:30")) == 50
  expect minutes_allowed(minute("08:40"), minute("08:30")) == -10
  expect minutes_allowed(minute("07:00"), minute("23:00")) == 16 * 60
  expect minutes_allowed(minute("17:30"), minute("08:30")) == -9 * 60
  expect minutes_allowed(minute("23:50"), minute("00:20")) == 30
  expect minutes_allowed(minute("00:05"), minute("23:55")) == -10
  expect minutes_allowed(minute("22:30"), minute("04:30")) == 6 * 60
  expect minutes_allowed(minute("22:30"), minute("04:31")) == -18 * 60 + 1
  expect minutes_allowed(minute("02:59"), minute("12:00")) == -15 * 60 + 1
  expect minutes_allowed(minute("03:00"), minute("12:00")) == 9 * 60
  expect minutes_allowed(minute("12:00"), minute("02:59")) == 15 * 60 - 1
  expect minutes_allowed(minute("12:00"), minute("03:00")) == -9 * 60
  expect minutes_allowed(minute("07:30"), minute("01:30")) == -6 * 60
  expect minutes_allowed(minute("07:30"), minute("01:29")) == 18 * 60 - 1
}

test "the clock goes round at midnight" {
  expect time_at(-10) == at("23:50") and time_at(1460) == at("00:20")
}
