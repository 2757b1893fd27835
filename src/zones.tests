// What has happened yet, on the days when the clocks change, and when a commute's zone does.
import calls { Edit }
import server/scenarios { move_clock }
import ../share/clock { at, date }
import ./account { joined }
import ./departures
import ./helpers/clocks { move_clock_to, utc }
import ./helpers/town { daily_in, moving, report_of, reporting, reports_by, timetable }
import ./main { play }
import ./records
import ./reports { Arrival }

with scenarios

// Expects a report to be refused just before a time in UTC, such as "2027-03-02 09:00", and to be
// saved at that time.
fn expect_first_known(zone: Str, day: Str, leaves: Str, arrives: Str, first_known: Str) {
  bus = copy timetable([leaves], daily_in(zone)).bus_ids[0]
  move_clock_to(utc(first_known) - 20s)
  ann = joined("ann")
  reason = if arrives == "never" { "isn't due to leave yet" } else { "still to come" }
  expect ann.send(reporting(bus, day, arrives)) fails e and e.message.contains(reason)

  move_clock(20s)
  ann.send(reporting(bus, day, arrives))
  expect reports_by(ann) == [report_of(bus, day, arrives)]
}

test "a bus can be reported from the minute that its commute's clocks get there" {
  // New York's clocks go from 02:00 to 03:00 on March 14, and from 02:00 to 01:00 on November 7.
  (zone, day, leaves, arrives, first_known) = each(
    ("America/New_York", "2027-03-13", "07:30", "08:04", "2027-03-13 13:04"),
    ("America/New_York", "2027-03-14", "07:30", "08:04", "2027-03-14 12:04"),
    ("America/New_York", "2027-03-14", "07:30", "never", "2027-03-14 11:30"),
    ("America/New_York", "2027-03-14", "01:45", "03:15", "2027-03-14 07:15"),
    ("America/New_York", "2027-03-13", "23:40", "03:05", "2027-03-14 07:05"),
    ("America/New_York", "2027-03-14", "02:30", "never", "2027-03-14 07:00"),  // a skipped time
    ("America/New_York", "2027-11-07", "01:10", "01:40", "2027-11-07 05:40"),  // a repeated time
    ("America/New_York", "2027-11-07", "00:45", "02:00", "2027-11-07 07:00"),
    ("America/New_York", "2027-11-07", "07:30", "08:04", "2027-11-07 13:04"),
    ("Asia/Kathmandu", "2027-03-02", "07:30", "08:04", "2027-03-02 02:19"),
    ("Pacific/Kiritimati", "2027-03-02", "00:00", "never", "2027-03-01 10:00"),
    ("Pacific/Pago_Pago", "2027-12-31", "23:59", "05:59", "2028-01-01 16:59"),
  )

  play(() => expect_first_known(zone, day, leaves, arrives, first_known))
}

test "once the clocks have gone back, a time in the repeated hour waits for its second turn" {
  play(
    () => expect_first_known("America/New_York", "2027-11-07", "01:10", "01:40", "2027-11-07 06:40")
  )
}

test "the last 90 days are counted on the commute's calendar" {
  // When it's March 1 in UTC, it's still February 28 in Honolulu.
  play(() => {
    (town, ann) = (timetable(["07:30"], daily_in("Pacific/Honolulu")), joined("ann"))
    expect ann.send(reporting(town.bus_ids[0], "2026-11-29", "never")) fails e
      and e.message.contains("the last 90 days")
    ann.send(reporting(town.bus_ids[0], "2026-11-30", "never"))
  })
}

// ## A change of zone

test "reports keep their days and times in a new zone, and its clocks judge the next ones" {
  play(() => {
    (town, ann) = (timetable(["07:30"], daily_in("UTC")), joined("ann"))
    bus = town.bus_ids[0]
    ann.send(reporting(bus, "2027-03-01", "08:04"))
    record = ann.send(Server.records.of_bus(bus)).bus
    to_ten = Server.reports.update(
      bus,
      date("2027-03-01"),
      Edit.of(Arrival.at(at("08:04")), :at(at("10:00"))),
    )
    expect ann.send(to_ten) fails e and e.message.contains("still to come")

    _ = town.organizer.send(moving(town, "UTC", "Europe/Berlin"))
    expect ann.send(Server.records.of_bus(bus)).bus == record
    expect reports_by(ann) == [report_of(bus, "2027-03-01", "08:04")]
    expect ann.send(to_ten) == :at(at("10:00"))
  })
}

test "a commute can't move to a zone in which one of its reports is still to come" {
  (leaves, arrives) = each(("07:30", "08:04"), ("08:04", "never"))
  is_retired = each(false, true)
  play(() => {
    (town, other) =
      (timetable(["07:00", leaves], daily_in("UTC")), timetable([leaves], daily_in("UTC")))
    joined("ann").send(reporting(town.bus_ids[1], "2027-03-01", arrives))

    // Ann's report matters even while a worse one hides it, since Bo may delete his.
    joined("bo").send(reporting(town.bus_ids[1], "2027-03-01", "never"))
    town.organizer.send(Server.departures.set_retired(town.seen(1), is_retired))

    // It's just after 08:00 in the Azores.
    westward = moving(town, "UTC", "Atlantic/Azores")
    expect town.organizer.send(westward) fails e and e.message.contains("still to come in that")
    _ = other.organizer.send(moving(other, "UTC", "Atlantic/Azores"))

    move_clock(4m)
    expect town.organizer.send(westward).zone == "Atlantic/Azores"
  })
}
