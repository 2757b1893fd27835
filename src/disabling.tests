// What disabling someone does to their reports.
import calls { Edit }
import test_tabs { css }
import server/scenarios { TestClient, becomes_true, kill, start }
import ./account { joined, signed_in }
import ./commutes { Details }
import ./departures
import ./helpers/screen { catch_the, no_fallback, rows_of, sign_of }
import ./helpers/town {
  leaving_at, report_days, reporting, reports_by, saving_goal, timetable, to_town,
}
import ./main { play }
import ./people { invited }
import ./records

with scenarios, test_tabs

// How many reports each of the bus's trips has.
fn report_counts(rider: TestClient, bus_id: Str) -> List<Int> {
  rider.send(Server.records.of_bus(bus_id)).bus.trips.map(trip => trip.report_count)
}

test "false reports stop counting while their rider is disabled, and count again afterward" {
  play(() => {
    (town, ann, (bo, bo_id)) = (timetable(["07:30", "07:45"]), joined("ann"), invited("bo"))
    report_days(ann, town.bus_ids[0], "08:00 ".repeat(10).trim())
    report_days(ann, town.bus_ids[1], "08:15 ".repeat(10).trim())
    for bus in town.bus_ids {
      report_days(bo, bus, "never never")
      bo.send(reporting(bus, "2027-02-26", "never"))
    }

    as_made = reports_by(bo)
    ann.send(saving_goal(town.id, "08:20", 2))
    tabs = [ann.open_tab("/"), ann.open_tab("/commutes/{town.id}")]
    expect tabs.all(tab => sign_of(tab).starts_with("No bus to count on"))
    expect town.bus_ids.map(bus => report_counts(ann, bus).size) == [11, 11]

    // Screens that are already open follow.
    town.organizer.send(Server.people.set_disabled(bo_id, true))
    told = catch_the("7:45 AM 42", "8:20 AM", "10 of its 10") + no_fallback("7:45 AM")
    expect becomes_true(15s, () => tabs.all(tab => sign_of(tab) == told))

    kill()
    start([])
    for tab in tabs { tab.reload() }
    expect tabs.all(tab => sign_of(tab) == told)
    for bus in town.bus_ids { expect report_counts(ann, bus) == [1; 10] }
    expect tabs[1].texts(css(".bus .missing")) == ["", ""]
    expect town.organizer.open_tab("/").has_text(css(".commute small"), "20 trips reported")

    town.organizer.send(Server.people.set_disabled(bo_id, false))
    expect becomes_true(15s, () => tabs.all(tab => sign_of(tab).starts_with("No bus to count on")))
    expect town.bus_ids.map(bus => report_counts(ann, bus).size) == [11, 11]
    expect as_made.size == 6 and reports_by(signed_in("bo")) == as_made
  })
}

test "a day that only a disabled rider reported has no trip, but its bus still can't go or move" {
  play(() => {
    (town, ann, (bo, bo_id)) = (timetable(["08:00", "08:15"]), joined("ann"), invited("bo"))
    report_days(ann, town.bus_ids[0], "08:30 08:30 08:30 08:30")
    bo.send(reporting(town.bus_ids[0], "2027-02-26", "08:30"))
    bo.send(reporting(town.bus_ids[1], "2027-03-01", "08:45"))
    tab = ann.open_tab("/commutes/{town.id}?arrive=08:30&late=2")
    expect sign_of(tab).starts_with("Catch the / 8:00 AM")

    town.organizer.send(Server.people.set_disabled(bo_id, true))
    tab.reload()
    expect sign_of(tab).starts_with("No bus to count on") and tab.count(css(".dots circle")) == 4
    expect tab.texts(css(".bus small")) == ["needs 1 more trip", "needs 5 more trips"]

    expect town.organizer.send(Server.departures.delete(town.seen(1))) fails e
      and e.message.contains("Retire it instead")
    move = Edit.of(leaving_at("08:15"), leaving_at("08:20"))
    expect town.organizer.send(Server.departures.update(town.bus_ids[1], move)) fails e
      and e.message.contains("its time can't change")
    westward = Edit.of(to_town, Details { ..to_town, zone: "Atlantic/Azores" })
    expect town.organizer.send(Server.commutes.update(town.id, westward)) fails e
      and e.message.contains("still to come in that")
  })
}

test "a trip is the worst of the reports that are left" {
  play(() => {
    (town, ann, (bo, bo_id)) = (timetable(["07:30"]), joined("ann"), invited("bo"))
    bus = town.bus_ids[0]
    report_days(ann, bus, "08:01")
    report_days(joined("cy"), bus, "08:04")
    report_days(bo, bus, "08:40")
    town.organizer.send(Server.people.set_disabled(bo_id, true))
    expect rows_of(ann.open_tab("/buses/{bus}")) == ["Mon, Feb 1, 2027 8:04 AM 4 min behind 2"]
  })
}

test "organizers and riders are told what disabling does, and what it may give away" {
  play(() => {
    tab = signed_in("admin").open_tab("/people")
    for words in ["count toward no trip", "count again", "may work out what they reported"] {
      expect tab.has_text(css("hgroup"), words)
    }

    tab.click("My reports")
    expect tab.has_text(css("hgroup"), "may work out what you reported")
  })
}
