// What “Just now” fills in. A scene starts on Monday, March 1, 2027, unless it says otherwise.
import calls { Edit }
import test_server
import test_tabs { BrowserTab, css }
import time
import tzdata
import server/scenarios { host, move_clock, wait }
import ../share/clock { at, date }
import ./account { joined }
import ./helpers/clocks {
  MinutesOff, Zone, move_clock_to, server_time_in, start_on, time_until, utc,
}
import ./helpers/town { daily_in, moving, report_of, reporting, reports_by, timetable }
import ./main { install, play }
import ./records

with scenarios, test_tabs

// ## It reports the ride that has just ended

fn daily_bus(leaves: Str) -> Text { copy timetable([leaves], daily_in("UTC")).bus_ids[0] }

// Goes to the end of a ride that left on March 3, and returns what the clocks then show.
fn ride_on_march_3(leaves: Str, ride: clock.RideMinutes) -> Text {
  arrives = date("2027-03-03").at(at(leaves)) + 1m * ride
  move_clock_to(arrives)
  "{time.time_of_day(arrives)}"
}

test "a report that's made with “Just now” is of the ride that ended this minute" (
  ride: clock.RideMinutes,
  is_night_bus: Bool,
  was_left_open: Bool,
  has_other_day: Bool,
) {
  set_time_limit(5m)
  play(() => {
    leaves = if is_night_bus { "23:40" } else { "07:30" }
    (bus, ann) = (daily_bus(leaves), joined("ann"))
    tab = ann.open_tab("/buses/{bus}")
    if was_left_open { tab.click("Report this bus") }
    arrives = ride_on_march_3(leaves, ride)
    if not was_left_open { tab.click("Report this bus") }
    if has_other_day { tab.type("Day it was due to leave", "2027-02-26") }
    tab.click("Just now")
    tab.click("Send report")
    expect reports_by(ann) == [report_of(bus, "2027-03-03", arrives)]
  })
}

test "“Just now” means today in a dialog that was left open overnight" {
  play(() => {
    (town, ann) = (timetable(["07:30"]), joined("ann"))
    tab = ann.open_tab("/buses/{town.bus_ids[0]}")
    tab.click("Report this bus")
    move_clock(23h)
    tab.click("Just now")
    tab.click("Send report")
    expect reports_by(ann) == [report_of(town.bus_ids[0], "2027-03-02", "08:00")]
  })
}

test "after “Just now” the day follows the bus, until the rider chooses a day" {
  (first, second, day) = each((0, 1, "2027-03-04"), (1, 0, "2027-03-03"))
  play(() => {
    (town, ann) = (timetable(["23:40", "00:05"]), joined("ann"))
    labels = ["11:40 PM, line 42", "12:05 AM, line 42"]
    _ = ride_on_march_3("23:40", 50)
    tab = ann.open_tab("/commutes/{town.id}")
    tab.click("Report a bus")
    tab.type("Which bus", labels[first])
    tab.click("Just now")
    tab.type("Which bus", labels[second])
    expect tab.value("Day it was due to leave") == day

    tab.type("Day it was due to leave", "2027-03-01")
    tab.type("Which bus", labels[first])
    expect tab.value("Day it was due to leave") == "2027-03-01"
  })
}

test "“Just now” corrects a report of the latest ride, and not of an earlier one" {
  (leaves, day) = (each("07:30", "23:40"), each("2027-03-02", "2027-03-03"))
  play(() => {
    (bus, ann) = (daily_bus(leaves), joined("ann"))
    arrives = ride_on_march_3(leaves, 50)
    ann.send(reporting(bus, day, "never"))
    tab = ann.open_tab("/reports")
    tab.click(css(`button[aria-label^="Change your report"]`))
    for label in ["Edit", "It got there", "Just now", "Save"] { tab.click(label) }
    if day == "2027-03-03" {
      expect reports_by(ann) == [report_of(bus, day, arrives)]
    } else {
      expect reports_by(ann) == [report_of(bus, day, "never")]
      expect tab.has_text(css("dialog"), "That ride was on an earlier day")
    }
  })
}

test "“Just now” reports Friday night's bus for the Saturday" {
  install(() => {
    start_on("2027-01-16", "00:35")
    (town, ann) = (timetable(["00:05"]), joined("ann"))
    tab = ann.open_tab("/buses/{town.bus_ids[0]}")
    for label in ["Report this bus", "Just now", "Send report"] { tab.click(label) }
    expect reports_by(ann) == [report_of(town.bus_ids[0], "2027-01-16", "00:35")]
  })
}

// ## It goes by the clock that reports are accepted by

test "today and “Just now” go by the commute's clock, and not the device's" {
  play(() => {
    // It's just after 23:00 on February 28 in Honolulu.
    night = timetable(["22:30"], daily_in("Pacific/Honolulu"))
    ann = joined("ann")
    tab = ann.open_tab("/commutes/{night.id}")
    tab.click("Report a bus")
    tab.type("Which bus", "10:30 PM, line 42")
    tab.click("Just now")
    tab.click("Send report")
    expect reports_by(ann) == [report_of(night.bus_ids[0], "2027-02-28", "23:00")]
  })
}

// The day and the time in an open report.
fn filled_in(tab: BrowserTab) -> Text {
  "{tab.value("Day it was due to leave")} {tab.value("Reached Town Hall at")}"
}

test "“Just now” is the time that the server takes it to be, even where browsers disagree" {
  (zone, leaves, arrives, ride) =
    each(("America/Havana", "08:56", "09:42", 46), ("America/New_York", "08:00", "08:42", 42))
  install(() => {
    start_on("2027-01-08", "13:42")
    (bus, ann) = (copy timetable([leaves], daily_in(zone)).bus_ids[0], joined("ann"))
    tab = ann.open_tab("/buses/{bus}")
    for label in ["Report this bus", "Just now"] { tab.click(label) }
    expect filled_in(tab) == "2027-01-08 {arrives}"

    tab.click("Send report")
    expect ann.send(Server.records.of_bus(bus)).bus.trips.map(it => it.outcome) == [:arrived(ride)]
  })
}

test "“Just now” doesn't go by a phone whose clock is ten minutes slow" {
  install(() => {
    start_on("2027-01-08", "08:10")
    (bus, ann, phone) = (copy timetable(["07:30"]).bus_ids[0], joined("ann"), host("phone"))
    phone.move_clock(-10m)
    phone.run_function(() => {
      tab = ann.open_tab("/buses/{bus}")
      for label in ["Report this bus", "Just now", "Send report"] { tab.click(label) }
    })

    expect reports_by(ann) == [report_of(bus, "2027-01-08", "08:10")]
  })
}

test "“Just now” goes by the server's rules in every zone, in winter and in summer" {
  set_time_limit(5m)
  day = each("2027-01-08", "2027-07-08")
  install(() => {
    start_on(day, "13:42")
    town = timetable(["07:30"], daily_in("UTC"))
    tab = joined("ann").open_tab("/commutes/{town.id}")
    tab.click("Report a bus")
    var last_zone = "UTC", wrong = List<Text>()
    for zone in tzdata.names() {
      _ = town.organizer.send(moving(town, last_zone, zone))
      last_zone = zone
      wait(1s)
      before = server_time_in(zone)
      tab.click("Just now")
      if not [before, server_time_in(zone)].has(filled_in(tab)) { wrong.push(zone) }
    }

    expect wrong == []
  })
}

type DayOfYear = Int where 0 <= it < 365

test "whatever my device's clock says, “Just now” is the last minute that can be reported" (
  zone: Zone,
  day: DayOfYear,
  minute: clock.Minute,
  phone_is_off_by: MinutesOff,
  is_correction: Bool,
) {
  set_time_limit(5m)
  install(() => {
    start_on(
      "{date("2027-01-01").plus_days(day) else panic("not a day")}",
      "{clock.time_at(minute)}",
    )
    now = utc(server_time_in(zone.title))
    (left, arrives) = (now - 30m, "{time.time_of_day(now)}")
    bus = copy timetable(["{time.time_of_day(left)}"], daily_in(zone.title)).bus_ids[0]
    (ann, phone, day_left) = (joined("ann"), host("phone"), "{time.date(left)}")
    too_soon = reporting(bus, day_left, "{time.time_of_day(now + 1m)}")
    expect ann.send(too_soon) fails e and e.message.contains("still to come")

    if is_correction { ann.send(reporting(bus, day_left, "never")) }
    phone.move_clock(1m * phone_is_off_by)
    phone.run_function(() => {
      if is_correction {
        tab = ann.open_tab("/reports")
        tab.click(css(`button[aria-label^="Change your report"]`))
        for label in ["Edit", "It got there", "Just now", "Save"] { tab.click(label) }
      } else {
        tab = ann.open_tab("/buses/{bus}")
        tab.click("Report this bus")
        expect tab.value("Day it was due to leave") == "{time.date(now)}"
        for label in ["Just now", "Send report"] { tab.click(label) }
      }
    })

    expect reports_by(ann) == [report_of(bus, day_left, arrives)]
  })
}

test "“Just now” keeps the server's time with no signal, and as the clocks go forward" {
  install(() => {
    // New York's clocks go from 02:00 to 03:00 at 07:00 UTC.
    start_on("2027-03-14", "06:58")
    bus = copy timetable(["01:45"], daily_in("America/New_York")).bus_ids[0]
    (ann, phone) = (joined("ann"), host("phone"))
    phone.move_clock(-10m)
    phone.run_function(() => {
      tab = ann.open_tab("/buses/{bus}")
      tab.set_network(:offline)
      wait(3m)
      for label in ["Report this bus", "Just now"] { tab.click(label) }
      expect filled_in(tab) == "2027-03-14 03:01"
    })
  })
}

test "an open form keeps the server's time when the device's clock is put right" {
  (phone_is_off_by, was_hidden) = (each(-25h, 25h), each(false, true))
  install(() => {
    start_on("2027-01-08", "08:10")
    (bus, ann, phone) = (copy timetable(["07:30"]).bus_ids[0], joined("ann"), host("phone"))
    phone.move_clock(phone_is_off_by)
    tab = phone.run_function(() => ann.open_tab("/buses/{bus}"))

    // Outside `run_function`, and during any `wait`, a tab has the server's own clock.
    tab.click("Report this bus")
    if was_hidden {
      tab.hide()
      tab.show()
    } else {
      wait(35s)
    }

    expect tab.value("Day it was due to leave") == "2027-01-08"
    tab.click("Just now")
    expect filled_in(tab) == "2027-01-08 08:10"
  })
}

test "“Just now” waits for the server's time, and a slow answer doesn't put that behind" {
  install(() => {
    start_on("2027-01-08", "08:10")
    (bus, ann) = (copy timetable(["07:30"]).bus_ids[0], joined("ann"))
    tab = ann.open_tab("/buses/{bus}")
    tab.set_network(:lost_request(test_server.every_time), only: "time_now")
    tab.reload()
    tab.click("Report this bus")
    expect tab.is_disabled("Just now")

    tab.set_network(:ok)
    wait(time_until(utc("2027-01-08 08:11")) - 3s)
    tab.hide()
    tab.set_network(:late_reply(1500ms), only: "time_now")
    tab.show()
    wait(3s)
    tab.click("Just now")
    expect filled_in(tab) == "2027-01-08 08:11"
  })
}
