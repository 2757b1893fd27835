// A commute has one clock, which is the one that reports are accepted by.
import calls { Edit }
import test_server
import test_tabs { BrowserTab, css }
import time
import tzdata
import server/scenarios { host, wait }
import ../share/clock { date }
import ./account { joined }
import ./helpers/clocks { MinutesOff, Zone, server_time_in, start_on, time_until, utc }
import ./helpers/town { daily_in, moving, report_of, reporting, reports_by, timetable }
import ./main { install }
import ./records

with scenarios, test_tabs

// The day and the time in an open report.
fn filled_in(tab: BrowserTab) -> Text {
  "{tab.value("Day it was due to leave")} {tab.value("Reached Town Hall at")}"
}

test "“Just now” is the time that the server takes it to be, even where browsers disagree" {
  (zone, leaves, arrives, ride) =
    each(("America/Havana", "08:56", "09:42", 46), ("America/New_York", "08:00", "08:42", 42))
  install(() => {
    start_on("2027-01-08", "13:42")
    (bus, ann) = (copy timetable([leaves], daily_in(zone)).bus_ids[0], joined("ann"))
    tab = ann.open_tab("/buses/{bus}")
    for label in ["Report this bus", "Just now"] { tab.click(label) }
    expect filled_in(tab) == "2027-01-08 {arrives}"

    tab.click("Send report")
    expect ann.send(Server.records.of_bus(bus)).bus.trips.map(it => it.outcome) == [:arrived(ride)]
  })
}

test "“Just now” doesn't go by a phone whose clock is ten minutes slow" {
  install(() => {
    start_on("2027-01-08", "08:10")
    (bus, ann, phone) = (copy timetable(["07:30"]).bus_ids[0], joined("ann"), host("phone"))
    phone.move_clock(-10m)
    phone.run_function(() => {
      tab = ann.open_tab("/buses/{bus}")
      for label in ["Report this bus", "Just now", "Send report"] { tab.click(label) }
    })

    expect reports_by(ann) == [report_of(bus, "2027-01-08", "08:10")]
  })
}

test "“Just now” goes by the server's rules in every zone, in winter and in summer" {
  set_time_limit(5m)
  day = each("2027-01-08", "2027-07-08")
  install(() => {
    start_on(day, "13:42")
    town = timetable(["07:30"], daily_in("UTC"))
    tab = joined("ann").open_tab("/commutes/{town.id}")
    tab.click("Report a bus")
    var last_zone = "UTC", wrong = List<Text>()
    for zone in tzdata.names() {
      _ = town.organizer.send(moving(town, last_zone, zone))
      last_zone = zone
      wait(1s)
      before = server_time_in(zone)
      tab.click("Just now")
      if not [before, server_time_in(zone)].has(filled_in(tab)) { wrong.push(zone) }
    }

    expect wrong == []
  })
}

type DayOfYear = Int where 0 <= it < 365

test "whatever my device's clock says, “Just now” is the last minute that can be reported" (
  zone: Zone,
  day: DayOfYear,
  minute: clock.Minute,
  phone_is_off_by: MinutesOff,
  is_correction: Bool,
) {
  set_time_limit(5m)
  install(() => {
    start_on(
      "{date("2027-01-01").plus_days(day) else panic("not a day")}",
      "{clock.time_at(minute)}",
    )
    now = utc(server_time_in(zone.title))
    (left, arrives) = (now - 30m, "{time.time_of_day(now)}")
    bus = copy timetable(["{time.time_of_day(left)}"], daily_in(zone.title)).bus_ids[0]
    (ann, phone, day_left) = (joined("ann"), host("phone"), "{time.date(left)}")
    too_soon = reporting(bus, day_left, "{time.time_of_day(now + 1m)}")
    expect ann.send(too_soon) fails e and e.message.contains("still to come")

    if is_correction { ann.send(reporting(bus, day_left, "never")) }
    phone.move_clock(1m * phone_is_off_by)
    phone.run_function(() => {
      if is_correction {
        tab = ann.open_tab("/reports")
        tab.click(css(`button[aria-label^="Change your report"]`))
        for label in ["Edit", "It got there", "Just now", "Save"] { tab.click(label) }
      } else {
        tab = ann.open_tab("/buses/{bus}")
        tab.click("Report this bus")
        expect tab.value("Day it was due to leave") == "{time.date(now)}"
        for label in ["Just now", "Send report"] { tab.click(label) }
      }
    })

    expect reports_by(ann) == [report_of(bus, day_left, arrives)]
  })
}

test "“Just now” keeps the server's time with no signal, and as the clocks go forward" {
  install(() => {
    // New York's clocks go from 02:00 to 03:00 at 07:00 UTC.
    start_on("2027-03-14", "06:58")
    bus = copy timetable(["01:45"], daily_in("America/New_York")).bus_ids[0]
    (ann, phone) = (joined("ann"), host("phone"))
    phone.move_clock(-10m)
    phone.run_function(() => {
      tab = ann.open_tab("/buses/{bus}")
      tab.set_network(:offline)
      wait(3m)
      for label in ["Report this bus", "Just now"] { tab.click(label) }
      expect filled_in(tab) == "2027-03-14 03:01"
    })
  })
}

test "an open form keeps the server's time when the device's clock is put right" {
  (phone_is_off_by, was_hidden) = (each(-25h, 25h), each(false, true))
  install(() => {
    start_on("2027-01-08", "08:10")
    (bus, ann, phone) = (copy timetable(["07:30"]).bus_ids[0], joined("ann"), host("phone"))
    phone.move_clock(phone_is_off_by)
    tab = phone.run_function(() => ann.open_tab("/buses/{bus}"))

    // Outside `run_function`, and during any `wait`, a tab has the server's own clock.
    tab.click("Report this bus")
    if was_hidden {
      tab.hide()
      tab.show()
    } else {
      wait(35s)
    }

    expect tab.value("Day it was due to leave") == "2027-01-08"
    tab.click("Just now")
    expect filled_in(tab) == "2027-01-08 08:10"
  })
}

test "“Just now” waits for the server's time, and a slow answer doesn't put that behind" {
  install(() => {
    start_on("2027-01-08", "08:10")
    (bus, ann) = (copy timetable(["07:30"]).bus_ids[0], joined("ann"))
    tab = ann.open_tab("/buses/{bus}")
    tab.set_network(:lost_request(test_server.every_time), only: "time_now")
    tab.reload()
    tab.click("Report this bus")
    expect tab.is_disabled("Just now")

    tab.set_network(:ok)
    wait(time_until(utc("2027-01-08 08:11")) - 3s)
    tab.hide()
    tab.set_network(:late_reply(1500ms), only: "time_now")
    tab.show()
    wait(3s)
    tab.click("Just now")
    expect filled_in(tab) == "2027-01-08 08:11"
  })
}
