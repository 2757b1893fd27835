// Words that several screens use.
import locale
import time
import ../../share/advice { Goal }
import ../../share/clock
import ../../share/figures { Bus }
import ../../src/commutes { Commute }

pub fn commute_name(commute: Commute) -> Text { "{commute.origin} → {commute.destination}" }

pub fn time_text(minute: Int) -> Text { locale.time(clock.time_at(minute)) }

pub fn standard_text(late_days: Int) -> Text {
  if late_days == 0 {
    "never late"
  } else {
    "late at most {late_days.with_noun("day", "days")} in 20"
  }
}

pub fn record_text(bus: Bus, goal: Goal) -> Text {
  late = bus.late_count(goal.deadline)
  match bus.verdict(goal) {
    :leaves_too_late => "leaves too late"
    :too_few_trips =>
      "needs {(figures.fewest_trips - bus.trips.size).with_noun("more trip", "more trips")}"
    :good_enough | :late_too_often => "late on {late} of {bus.trips.size} trips"
  }
}

pub fn recent_text(bus: Bus, goal: Goal) -> Text {
  "late on {bus.recent_late_count(goal.deadline)} of its last {figures.recent_trip_count}"
}

pub fn day_text(day: time.Date) -> Text { "{locale.date(day, :short_weekday)}, {locale.date(day)}" }
