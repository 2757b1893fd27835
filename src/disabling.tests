// What disabling someone does to their reports.
import test_tabs { css }
import server/scenarios { TestClient, becomes_true, kill, start }
import ../share/advice { Goal }
import ../share/clock { minute }
import ./account { joined, signed_in }
import ./departures { timetable }
import ./main { play }
import ./people { invited }
import ./records { report_days, sign_of }
import ./reports { reporting, reports_by }
import ./goals

with scenarios, test_tabs

// How many reports each of the bus's trips has.
fn report_counts(rider: TestClient, bus_id: Str) -> List<Int> {
  rider.send(Server.records.of_bus(bus_id)).bus.trips.map(trip => trip.report_count)
}

test "false reports stop counting while their rider is disabled, and count again afterward" {
  play(() => {
    (town, ann, (bo, bo_id)) = (timetable(["07:30", "07:45"]), joined("ann"), invited("bo"))
    report_days(ann, town.bus_ids[0], "08:00 ".repeat(10).trim())
    report_days(ann, town.bus_ids[1], "08:15 ".repeat(10).trim())
    for bus in town.bus_ids {
      report_days(bo, bus, "never never")
      bo.send(reporting(bus, "2027-02-26", "never"))
    }

    as_made = reports_by(bo)
    ann.send(Server.goals.save(town.id, Goal { deadline: minute("08:20"), late_days: 2 }))
    tabs = [ann.open_tab("/"), ann.open_tab("/commutes/{town.id}")]
    expect tabs.all(tab => sign_of(tab).starts_with("No bus to count on"))
    expect town.bus_ids.map(bus => report_counts(ann, bus).size) == [11, 11]

    // Screens that are already open follow.
    town.organizer.send(Server.people.set_disabled(bo_id, true))
    told = "Catch the / 7:45 AM 42 / It got there by 8:20 AM on 10 of its 10 trips."
    expect becomes_true(15s, () => tabs.all(tab => sign_of(tab) == told))

    kill()
    start([])
    for tab in tabs { tab.reload() }
    expect tabs.all(tab => sign_of(tab) == told)
    for bus in town.bus_ids { expect report_counts(ann, bus) == [1; 10] }
    expect tabs[1].texts(css(".bus .missing")) == ["", ""]
    expect town.organizer.open_tab("/").has_text(css(".commute small"), "20 trips reported")

    town.organizer.send(Server.people.set_disabled(bo_id, false))
    expect becomes_true(15s, () => tabs.all(tab => sign_of(tab).starts_with("No bus to count on")))
    expect town.bus_ids.map(bus => report_counts(ann, bus).size) == [11, 11]
    expect as_made.size == 6 and reports_by(signed_in("bo")) == as_made
  })
}
