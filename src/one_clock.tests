// A commute has one clock, which is the one that reports are accepted by.
import test_tabs { BrowserTab }
import server/scenarios { host }
import ./account { joined }
import ./departures { timetable }
import ./main { install, start_on }
import ./records
import ./reports { report_of, reports_by }
import ./zones { daily_in }

with scenarios, test_tabs

// The day and the time in an open report.
fn filled_in(tab: BrowserTab) -> Text {
  "{tab.value("Day it was due to leave")} {tab.value("Reached Town Hall at")}"
}

test "“Just now” is the time that the server takes it to be, even where browsers disagree" {
  (zone, leaves, arrives, ride) =
    each(("America/Havana", "08:56", "09:42", 46), ("America/New_York", "08:00", "08:42", 42))
  install(() => {
    start_on("2027-01-08", "13:42")
    (bus, ann) = (copy timetable([leaves], daily_in(zone)).bus_ids[0], joined("ann"))
    tab = ann.open_tab("/buses/{bus}")
    for label in ["Report this bus", "Just now"] { tab.click(label) }
    expect filled_in(tab) == "2027-01-08 {arrives}"

    tab.click("Send report")
    expect ann.send(Server.records.of_bus(bus)).bus.trips.map(it => it.outcome) == [:arrived(ride)]
  })
}

test "“Just now” doesn't go by a phone whose clock is ten minutes slow" {
  install(() => {
    start_on("2027-01-08", "08:10")
    (bus, ann, phone) = (copy timetable(["07:30"]).bus_ids[0], joined("ann"), host("phone"))
    phone.move_clock(-10m)
    phone.run_function(() => {
      tab = ann.open_tab("/buses/{bus}")
      for label in ["Report this bus", "Just now", "Send report"] { tab.click(label) }
    })

    expect reports_by(ann) == [report_of(bus, "2027-01-08", "08:10")]
  })
}
