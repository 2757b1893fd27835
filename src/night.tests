// A commute's day runs from 03:00 to 02:59.
import test_tabs { css }
import server/scenarios
import ../share/service_days { ServiceDays }
import ./account { joined }
import ./commutes { Details }
import ./helpers/clocks { start_on }
import ./helpers/screen { sign_of }
import ./helpers/town { report_days, reporting, timetable, to_town }
import ./main { install, play }

with scenarios, test_tabs

test "a bus just after midnight is the evening's last, and not the morning's first" {
  play(() => {
    (town, ann) = (timetable(["17:45", "00:05"]), joined("ann"))
    report_days(ann, town.bus_ids[0], "18:15 18:15 18:15 18:15 18:15")
    for day in ["02", "03", "04", "05", "09"] {
      ann.send(reporting(town.bus_ids[1], "2027-02-{day}", "00:35"))
    }

    tab = ann.open_tab("/commutes/{town.id}?arrive=18:00&late=2")
    expect sign_of(tab).starts_with("No bus to count on")
    expect tab.texts(css(".bus small")) == ["late on 5 of 5 trips", "leaves too late"]
    expect tab.is_visible("Try arriving by 6:15 PM")
    for (deadline, headline) in [
      ("18:15", "5:45 PM 42"),
      ("00:20", "5:45 PM 42"),
      ("00:35", "12:05 AM 42"),
      ("04:00", "12:05 AM 42"),
      ("06:05", "12:05 AM 42"),
      ("06:06", "No bus to count on"),
    ] {
      tab.type("I must arrive by", deadline)
      expect tab.texts(css(".headline")) == [headline]
    }
  })
}

test "Friday night's bus can be reported on a weekday commute, and Sunday night's can't" {
  install(() => {
    start_on("2027-01-11", "12:00")
    (town, ann) = (timetable(["00:05", "02:59", "03:00"]), joined("ann"))
    for (bus, arrives) in [(town.bus_ids[0], "00:35"), (town.bus_ids[1], "03:29")] {
      for day in ["2027-01-09", "2027-01-05"] { ann.send(reporting(bus, day, arrives)) }
      for day in ["2027-01-10", "2027-01-11"] {
        expect ann.send(reporting(bus, day, arrives)) fails e
          and e.message == "That bus leaves after midnight, so it only runs Tuesday to Saturday."
      }
    }

    expect ann.send(reporting(town.bus_ids[2], "2027-01-09", "03:30")) fails e
      and e.message == "That bus only runs Monday to Friday."
    ann.send(reporting(town.bus_ids[2], "2027-01-11", "03:30"))
  })
}

// The dates on which a bus leaves in the week from Monday, February 1, and what they're called.
table dates_of(days: ServiceDays, is_at_night: Bool) -> (Str, Str) {
  :weekdays       | false => ("12345", "Monday to Friday")
  :weekdays       | true  => ("23456", "Tuesday to Saturday")
  :except_sundays | false => ("123456", "Monday to Saturday")
  :except_sundays | true  => ("234567", "Tuesday to Sunday")
  :daily          | _     => ("1234567", "Monday to Sunday")
  :weekends       | false => ("67", "Saturdays and Sundays")
  :weekends       | true  => ("71", "Sundays and Mondays")
  :saturdays      | false => ("6", "Saturdays")
  :saturdays      | true  => ("7", "Sundays")
  :sundays        | false => ("7", "Sundays")
  :sundays        | true  => ("1", "Mondays")
}

test "a bus can be reported for just the dates on which it leaves, and a refusal names them" {
  days = each(ServiceDays.all)
  play(() => {
    town = timetable(["00:00", "02:59", "03:00", "23:59"], Details { ..to_town, days })
    ann = joined("ann")
    for i, bus in town.bus_ids {
      (dates, named) = dates_of(days, i < 2)
      for day in 1..=7 {
        report = reporting(bus, "2027-02-0{day}", "never")
        if dates.contains("{day}") {
          ann.send(report)
        } else {
          expect ann.send(report) fails e and e.message.ends_with("only runs {named}.")
        }
      }
    }
  })
}

test "the report form says which date to give, for a bus after midnight only" {
  play(() => {
    town = timetable(["02:59", "03:00"])
    tab = joined("ann").open_tab("/commutes/{town.id}")
    tab.click("Report a bus")
    tab.type("Which bus", "2:59 AM, line 42")
    expect tab.has_text(css("dialog"), "it leaves Tuesday to Saturday. Give the calendar date")
    tab.type("Which bus", "3:00 AM, line 42")
    expect not tab.has_text(css("dialog"), "calendar date")
  })
}
