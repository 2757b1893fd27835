// What happens on an old screen, and when the network or the server fails.
import calls { Edit, Seen }
import test_tabs { css }
import server/scenarios { kill, start, wait }
import ../share/clock { at }
import ./account { joined }
import ./departures
import ./goals
import ./helpers/screen { catch_the, or_else_catch, sign_of }
import ./helpers/town {
  half_past_eight, leaving_at, report_of, reported_town, reporting, reports_by, timetable,
}
import ./main { play }
import ./reports

with scenarios

test "a report is saved once, even if the server crashes or its disk fails" {
  play(() => {
    (town, ann) = (timetable(["07:30"]), joined("ann"))
    (same_call, report) = (
      ann.with_header("idempotency-key", "first"),
      reporting(town.bus_ids[0], "2027-02-26", "08:04"),
    )
    _ = simulate(() => same_call.post_call(report))
    same_call.send(report)
    expect reports_by(ann) == [report_of(town.bus_ids[0], "2027-02-26", "08:04")]
  })
}

test "a rider is thanked for one report, whatever the network does" with test_tabs {
  play(() => {
    (town, ann) = (timetable(["07:30"]), joined("ann"))
    tab = ann.open_tab("/buses/{town.bus_ids[0]}")
    tab.click("Report this bus")
    tab.click("It never came")
    tab.set_network(each(:lost_request(1), :lost_reply(1), :repeat(5s)))
    tab.click("Send report")
    expect scenarios.becomes_true(
      45s,
      () => tab.is_visible("Thanks. Your report is on the record."),
    )
    wait(45s)
    expect reports_by(ann) == [report_of(town.bus_ids[0], "2027-03-01", "never")]
  })
}

test "a rider whose report is overtaken by the bus's retirement is told so" with test_tabs {
  play(() => {
    (town, ann) = (timetable(["07:30"]), joined("ann"))
    tab = ann.open_tab("/buses/{town.bus_ids[0]}")
    tab.click("Report this bus")
    tab.click("It never came")
    tab.set_network(:late_request(2s))
    tab.click("Send report")
    town.organizer.send(Server.departures.set_retired(town.seen(0), true))
    wait(5s)
    expect tab.has_text(css("body"), "That bus has been taken off the timetable.")
    expect reports_by(ann).is_empty()
  })
}

test "a report isn't filed against a bus that was moved while it was on its way" with test_tabs {
  play(() => {
    (town, ann) = (timetable(["07:30"]), joined("ann"))
    tab = ann.open_tab("/commutes/{town.id}")
    tab.click("Report a bus")
    tab.type("Which bus", "7:30 AM, line 42")
    tab.click("It never came")
    tab.set_network(:late_request(2s))
    tab.click("Send report")
    move = Edit.of(leaving_at("07:30"), leaving_at("08:15"))
    _ = town.organizer.send(Server.departures.update(town.bus_ids[0], move))
    wait(5s)
    expect reports_by(ann) == []
    expect tab.has_text(css("dialog"), "That bus isn't on the timetable.")
  })
}

test "a correction from one device isn't undone from another's old screen" {
  play(() => {
    (town, ann) = (timetable(["07:30"]), joined("ann"))
    first = report_of(town.bus_ids[0], "2027-02-26", "08:04")
    (bus, day) = (first.departure_id, first.day)
    ann.send(Server.reports.add(first))
    _ = ann.send(Server.reports.update(bus, day, Edit.of(first.arrival, :at(at("08:14")))))

    stale = Server.reports.update(bus, day, Edit.of(first.arrival, :never_came))
    expect ann.send(stale) fails e and e.code == "changed_elsewhere"
    expect ann.send(Server.reports.delete(Seen.of(first))) fails e and e.code == "changed_elsewhere"
    expect reports_by(ann) == [report_of(bus, "2027-02-26", "08:14")]
  })
}

test "timetables, reports and goals last through a restart" with test_tabs {
  play(() => {
    (town, ann, bo) = reported_town()
    ann.send(Server.goals.save(town.id, half_past_eight))
    kill()
    start([])
    expect sign_of(ann.open_tab("/"))
      == catch_the("7:45 AM 42", "8:30 AM", "4 of its 5")
        + or_else_catch("7:45 AM", "8:00 AM on line 42", "8:30 AM", "3 of its 6")
    expect reports_by(bo).size == 7
  })
}
