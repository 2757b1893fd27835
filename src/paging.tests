// Long tables are in pages, and every row has to stay within reach.
import calls { Seen }
import test_tabs { BrowserTab, css }
import server/scenarios { wait }
import ../share/clock { date }
import ./account { joined }
import ./departures
import ./helpers/screen { rows_of }
import ./helpers/town { reporting, reports_by, setting_aside, timetable }
import ./main { play }
import ./reports

with scenarios, test_tabs

// How many rows each page has, from the one that's showing to the last.
fn page_sizes(tab: BrowserTab) -> List<Int> {
  var sizes: List<Int> = [rows_of(tab).size]
  while tab.is_visible("Next page") and tab.is_enabled("Next page") {
    tab.click("Next page")
    sizes.push(rows_of(tab).size)
  }

  sizes
}

test "a table has no paging controls until it has more than 25 rows" {
  size = each(25, 26)
  play(() => {
    town = timetable(List.filled_by(size, i => "07:{i.zero_pad(2)}").map(it => it[..]))
    expect town.organizer.open_tab("/timetable/{town.id}").is_visible("Rows per page")
      == (size > 25)
  })
}

test "a rider who has ten reports to a page, and deletes one of 26, can reach the other 25" {
  play(() => {
    (town, ann) = (timetable(["07:30"]), joined("ann"))
    days = date("2027-01-01").through(date("2027-02-28")).filter(day => day.weekday() <= 5)
    for day in days[..26] { ann.send(reporting(town.bus_ids[0], "{day}", "08:00")) }
    tab = ann.open_tab("/reports")
    tab.type("Rows per page", "10")
    ann.send(Server.reports.delete(Seen.of(reports_by(ann)[0])))
    wait(5s)
    expect page_sizes(tab).sum() == 25
  })
}

test "an organizer who has ten ranges to a page, and removes one of 26, can reach the other 25" {
  play(() => {
    town = timetable([])
    for day in date("2027-01-01").through(date("2027-01-26")) {
      _ = town.organizer.send(setting_aside(town.id, "{day}", "{day}", "Snow"))
    }

    tab = town.organizer.open_tab("/timetable/{town.id}")
    tab.type("Rows per page", "10")
    tab.click("Remove “Snow” from Jan 26, 2027")
    tab.click(css("dialog button", text: "Remove"))
    expect page_sizes(tab) == [10, 10, 5]
  })
}

type Table = reports | trips | departures

test "every row of every table can be reached after one is deleted, whatever the page size" {
  (table, page_size) = (each(Table.reports, Table.trips, Table.departures), each(10, 25, 50))
  size = each(26, 27)
  play(() => {
    town = timetable(List.filled_by(size, i => "07:{i.zero_pad(2)}").map(it => it[..]))
    (admin, bus) = (town.organizer, town.bus_ids[0])
    days = date("2027-01-01").through(date("2027-02-28")).filter(day => day.weekday() <= 5)
    for day in days[..size] { admin.send(reporting(bus, "{day}", "08:00")) }
    tab = admin.open_tab(match table {
      :reports => "/reports"
      :trips => "/buses/{bus}"
      :departures => "/timetable/{town.id}"
    })

    tab.type("Rows per page", "{page_size}")
    admin.send(Server.reports.delete(Seen.of(reports_by(admin)[0])))
    admin.send(Server.departures.delete(town.seen(1)))
    wait(5s)
    expect page_sizes(tab).sum() == size - 1
  })
}
