// What an answer says while today is set aside.
import test_tabs { BrowserTab, css }
import server/scenarios { becomes_true, host, wait }
import ../share/clock { Minute, at }
import ./account { joined }
import ./commutes { Details }
import ./helpers/clocks { MinutesOff, Zone, server_time_in, start_on }
import ./helpers/screen {
  catch_the, no_bus, not_counting, or_else_catch, sign_of, today_is, warning_of,
}
import ./helpers/town { daily_in, reporting, saving_goal, setting_aside, timetable, to_town }
import ./helpers/winter { or_quarter_to, play_missing_week, play_winter }
import ./main { install }

with scenarios, test_tabs

test "an answer says that today is set aside, above its fallback, and is otherwise the same" {
  (last, line) = each(("2027-01-15", today_is("Roadworks")), ("2027-01-08", Text("")))
  play_missing_week(winter => {
    winter.set_aside("2027-01-04", last, "Roadworks")
    expect winter.answer()
      == catch_the("7:45 AM 42", "8:20 AM", "35 of its 35")
        + not_counting("5 trips")
        + line
        + or_else_catch("7:45 AM", "8:00 AM on line 42", "8:20 AM", "0 of its 35")

    winter.save_goal("07:50", 2)
    expect winter.answer() == no_bus("7:50 AM", "late at most 2 days in 20") + line
  })
}

fn says_so(tab: BrowserTab, reason: Str) -> Bool { sign_of(tab).contains(today_is(reason)) }

test "an open screen follows the ranges, and the line leaves a slipping bus's warning alone" {
  play_winter(winter => {
    winter.report(["2027-01-07", "2027-01-08"])
    left_open = [winter.open_commute(), winter.ann.open_tab("/")]
    warned = catch_the("7:30 AM 42", "8:20 AM", "40 of its 40")
      + warning_of("7:45 AM on line 42", "8:20 AM", "38 of its 40", 2)
    fallback = or_quarter_to("8:20 AM", "38 of its 40")
    winter.set_aside("2027-01-11", "2027-01-11", "Snow")
    told = warned + today_is("Snow") + fallback
    expect becomes_true(15s, () => left_open.all(tab => sign_of(tab) == told))

    winter.remove_first_range()
    expect becomes_true(15s, () => left_open.all(tab => sign_of(tab) == warned + fallback))
  })
}

test "the line comes and goes at 03:00 by its own commute's clock, on a screen that's left open" {
  // New York is five hours behind UTC.
  (day, is_there_at_first) = each(("2027-01-11", false), ("2027-01-12", true))
  install(() => {
    start_on(day, "07:59")
    (town, other) = (
      timetable(["07:30"], daily_in("America/New_York")),
      timetable(["07:30"], daily_in("America/New_York")),
    )

    _ = town.organizer.send(setting_aside(town.id, "2027-01-11", "2027-01-11", "Snow"))
    ann = joined("ann")
    for id in [town.id, other.id] { ann.send(saving_goal(id, "08:20", 2)) }

    (commute, first, others) =
      (ann.open_tab("/commutes/{town.id}"), ann.open_tab("/"), ann.open_tab("/commutes/{other.id}"))

    for (pause, is_there) in [(50s, is_there_at_first), (1m, not is_there_at_first)] {
      wait(pause)
      expect says_so(commute, "Snow") == is_there and not says_so(others, "Snow")
      expect first.texts(css(".sign")).map(sign => sign.contains("Today is")) == [is_there, false]
    }
  })
}

// From Friday, January 8, to Monday, January 11.
type Day = Int where 8 <= it <= 11

fn january(day: Int) -> Text { "2027-01-{day.zero_pad(2)}" }

test "every answer names the range that covers the commute's present moment, and no other" (
  zone: Zone,
  today: Day,
  now: Minute,
  is_set_aside: [Bool; 4],
  has_bus_to_catch: Bool,
  phone_is_off_by: MinutesOff,
) {
  set_time_limit(5m)
  install(() => {
    start_on(january(today), "{clock.time_at(now)}")
    town = timetable(["07:30"], Details { ..to_town, zone: zone.title })
    (ann, phone) = (joined("ann"), host("phone"))
    ann.send(saving_goal(town.id, "08:20", 2))
    if has_bus_to_catch {
      for day in 14..=18 {
        ann.send(reporting(town.bus_ids[0], "2026-12-{day}", "08:00"))
      }
    }

    var lines = List<Text>()
    for day in 8..=11 {
      if not is_set_aside[day - 8] { continue }
      _ = town.organizer.send(setting_aside(town.id, january(day), january(day), "Day {day}"))
      if "{january(day)} 03:00" <= server_time_in(zone.title) <= "{january(day + 1)} 02:59" {
        lines.push("Today is set aside for “Day {day}”. This answer is for ordinary days.")
      }
    }

    phone.move_clock(1m * phone_is_off_by)
    phone.run_function(() => {
      for address in ["/", "/commutes/{town.id}"] {
        sign = ann.open_tab(address).texts(css(".sign p"))
        expect (sign[0] == "Catch the") == has_bus_to_catch
        expect sign.filter(line => line.starts_with("Today")) == lines
      }
    })
  })
}
