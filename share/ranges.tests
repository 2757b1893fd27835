import ./clock { date, minute }

fn is_covered(first: Str, last: Str, day: Str, of_day: Str) -> Bool {
  range = Range { id: "1", first: date(first), last: date(last), reason: "Snow" }
  covering([range], date(day), minute(of_day)) is not none
}

test "a range runs from 03:00 on its first day to 02:59 after its last, even into a new year" {
  for (day, of_day, is_inside) in [
    ("2026-12-29", "23:59", false),
    ("2026-12-30", "02:59", false),
    ("2026-12-30", "03:00", true),
    ("2026-12-31", "00:00", true),
    ("2026-12-31", "23:59", true),
    ("2027-01-01", "02:59", true),
    ("2027-01-01", "03:00", false),
    ("2027-01-02", "00:00", false),
  ] {
    expect is_covered("2026-12-30", "2026-12-31", day, of_day) == is_inside
  }
}

test "a range can reach both ends of the calendar" {
  expect is_covered("0000-01-01", "9999-12-31", each("0000-01-01", "9999-12-31"), "03:00")
  expect not is_covered("0000-01-01", "9999-12-31", "0000-01-01", "02:59")
}
