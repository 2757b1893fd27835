// Long tables are in pages, and every row has to stay within reach.
import calls { Seen }
import test_tabs { BrowserTab }
import server/scenarios { wait }
import ../share/clock { date }
import ./account { joined }
import ./departures { rows_of, timetable }
import ./main { play }
import ./reports { reporting, reports_by }

with scenarios, test_tabs

fn reachable_rows(tab: BrowserTab) -> Int {
  var count = rows_of(tab).size
  while tab.is_visible("Next page") and tab.is_enabled("Next page") {
    tab.click("Next page")
    count += rows_of(tab).size
  }

  count
}

test "a rider who has ten reports to a page, and deletes one of 26, can reach the other 25" {
  play(() => {
    (town, ann) = (timetable(["07:30"]), joined("ann"))
    days = date("2027-01-01").through(date("2027-02-28")).filter(day => day.weekday() <= 5)
    for day in days[..26] { ann.send(reporting(town.bus_ids[0], "{day}", "08:00")) }
    tab = ann.open_tab("/reports")
    tab.type("Rows per page", "10")
    ann.send(Server.reports.delete(Seen.of(reports_by(ann)[0])))
    wait(5s)
    expect reachable_rows(tab) == 25
  })
}
