// A scene starts on Monday, March 1, 2027, just after 09:00 UTC.
import calls
import test_tabs { css }
import server/scenarios { move_clock, wait }
import ../share/clock { at, date }
import ./account { joined }
import ./helpers/screen { rows_of, sign_of }
import ./helpers/town {
  leaving_at, report_of, reported_town, reporting, reports_by, timetable, to_town,
}
import ./main { play }

with scenarios

test "a report that can't be right is refused, with the reason" {
  play(() => {
    (town, ann) = (timetable(["08:30", "09:15"]), joined("ann"))
    for (bus, day, arrives, reason) in [
      (0, "2027-03-01", "09:01", "That time is still to come"),
      (1, "2027-03-01", "never", "isn't due to leave yet"),
      (0, "2027-03-02", "08:55", "isn't due to leave yet"),
      (0, "9999-12-31", "08:55", "isn't due to leave yet"),
      (0, "2027-02-26", "08:30", "arrives after it leaves"),
      (0, "2027-02-26", "20:55", "within six hours"),
      (0, "2027-02-27", "never", "only runs Monday to Friday"),
      (0, "2026-11-30", "08:55", "the last 90 days"),
    ] {
      expect ann.send(reporting(town.bus_ids[bus], day, arrives)) fails e
        and e.message.contains(reason)
    }

    expect ann.send(reporting("no-such-bus", "2027-02-26", "09:00")) fails e
      and e.kind is :not_found
    for day in ["2027-03-01", "2027-02-26", "2026-12-01"] {
      ann.send(reporting(town.bus_ids[0], day, "09:00"))
    }

    expect ann.send(reporting(town.bus_ids[0], "2027-03-01", "never")) fails e
      and e.message.contains("already reported")
    expect reports_by(ann).size == 3
  })
}

test "the future is judged by the commute's clock, even for a ride past midnight" {
  play(() => {
    // It's just after midnight in Anchorage.
    night =
      timetable(["23:40"], commutes.Details { ..to_town, days: :daily, zone: "America/Anchorage" })
    ann = joined("ann")
    late_ride = reporting(night.bus_ids[0], "2027-02-28", "00:10")
    expect ann.send(late_ride) fails e and e.message.contains("still to come")
    wait(10m)
    ann.send(late_ride)
    expect reports_by(ann) == [report_of(night.bus_ids[0], "2027-02-28", "00:10")]
  })
}

test "nobody else can change or delete a report, not even an admin" {
  play(() => {
    (town, ann) = (timetable(["07:30"]), joined("ann"))
    anns = report_of(town.bus_ids[0], "2027-03-01", "08:04")
    ann.send(Server.reports.add(anns))
    changing =
      Server.reports.update(anns.departure_id, anns.day, Edit.of(anns.arrival, :never_came))
    for other in [joined("bo"), copy town.organizer] {
      expect other.send(changing) fails e and e.kind is :not_found
      expect other.send(Server.reports.delete(Seen.of(anns))) fails e and e.kind is :not_found
      expect reports_by(other).is_empty()
    }

    expect reports_by(ann) == [anns]
  })
}

test "a report can be corrected long afterward, but not to a time that's still to come" {
  play(() => {
    (town, ann) = (timetable(["07:30"]), joined("ann"))
    bus = town.bus_ids[0]
    for day in ["2026-12-01", "2027-03-01"] { ann.send(reporting(bus, day, "never")) }
    to_ten = Edit.of(Arrival.never_came, :at(at("10:00")))
    expect ann.send(Server.reports.update(bus, date("2027-03-01"), to_ten)) fails e
      and e.message.contains("still to come")

    wait(24h)
    expect ann.send(Server.reports.update(bus, date("2026-12-01"), to_ten)) == :at(at("10:00"))
  })
}

test "a reported departure can be retired, but not deleted or moved" {
  play(() => {
    (town, ann) = (timetable(["07:30"]), joined("ann"))
    (bus, before_report) = (copy town.bus_ids[0], town.seen(0))
    ann.send(reporting(bus, "2027-03-01", "08:04"))
    expect town.organizer.send(Server.departures.delete(before_report)) fails e
      and e.message.contains("Retire it instead")

    moving = Server.departures.update(bus, Edit.of(leaving_at("07:30"), leaving_at("07:35")))
    expect town.organizer.send(moving) fails e and e.message.contains("its time can't change")

    town.organizer.send(Server.departures.set_retired(town.seen(0), true))
    expect ann.send(reporting(bus, "2027-02-26", "08:04")) fails e
      and e.message == "That bus has been taken off the timetable."
    ann.send(Server.reports.delete(Seen.of(reports_by(ann)[0])))
  })
}

// ## Through the page

test "a fifth trip makes a bus the one to catch, on another rider's screen too" with test_tabs {
  play(() => {
    (town, ann, bo) = reported_town()
    address = "/commutes/{town.id}?arrive=08:30&late=0"
    (tab, watching) = (ann.open_tab(address), bo.open_tab(address))
    tab.click("Report a bus")
    expect tab.value("Which bus") == town.bus_ids[0]
    tab.type("Which bus", "8:05 AM, line 42")
    tab.type("Reached Town Hall at", "20:27")
    tab.click("Send report")
    expect tab.has_text(css("dialog"), "within six hours")

    tab.type("Reached Town Hall at", "08:27")
    tab.click("Send report")
    expect reports_by(ann)[0] == report_of(town.bus_ids[3], "2027-03-01", "08:27")
    expect sign_of(tab).starts_with("Catch the / 8:05 AM")
    expect scenarios.becomes_true(15s, () => sign_of(watching).starts_with("Catch the / 8:05 AM"))
  })
}

test "a dialog that was left open overnight lets the rider choose the new day" with test_tabs {
  play(() => {
    town = timetable(["07:30"])
    tab = joined("ann").open_tab("/buses/{town.bus_ids[0]}")
    tab.click("Report this bus")
    move_clock(23h)
    wait(1m)
    expect tab.attribute("Day it was due to leave", "max") == "2027-03-02"
  })
}

test "a rider reports that a bus never came, corrects that, and deletes it" with test_tabs {
  play(() => {
    (town, ann) = (timetable(["07:30"]), joined("ann"))
    ann.send(reporting(town.bus_ids[0], "2027-03-01", "08:04"))
    joined("bo").send(reporting(town.bus_ids[0], "2027-03-01", "08:20"))
    tab = ann.open_tab("/commutes/{town.id}")
    tab.click("Report a bus")
    tab.type("Which bus", "7:30 AM, line 42")
    tab.type("Day it was due to leave", "2027-02-26")
    tab.click("It never came")
    tab.click("Send report")
    tab.click("My reports")
    monday: Text = "Mon, Mar 1, 2027 Mill Lane → Town Hall 7:30 AM 42 8:04 AM"
    friday = "Fri, Feb 26, 2027 Mill Lane → Town Hall 7:30 AM 42"
    expect rows_of(tab) == [monday, "{friday} Never came"]

    tab.click("Change your report of the 7:30 AM on Feb 26, 2027")
    tab.click("Edit")
    tab.click("It got there")
    tab.type("Reached Town Hall at", "08:41")
    tab.click("Save")
    expect rows_of(tab) == [monday, "{friday} 8:41 AM"]

    tab.click("Change your report of the 7:30 AM on Feb 26, 2027")
    tab.click("Delete")
    tab.click("Delete")
    expect rows_of(tab) == [monday]
  })
}
