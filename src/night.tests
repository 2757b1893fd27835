// A commute's day runs from 03:00 to 02:59.
import test_tabs { css }
import server/scenarios
import ./account { joined }
import ./departures { timetable }
import ./main { play }
import ./records { report_days, sign_of }
import ./reports { reporting }

with scenarios, test_tabs

test "a bus just after midnight is the evening's last, and not the morning's first" {
  play(() => {
    (town, ann) = (timetable(["17:45", "00:05"]), joined("ann"))
    report_days(ann, town.bus_ids[0], "18:15 18:15 18:15 18:15 18:15")
    for day in ["02", "03", "04", "05", "09"] {
      ann.send(reporting(town.bus_ids[1], "2027-02-{day}", "00:35"))
    }

    tab = ann.open_tab("/commutes/{town.id}?arrive=18:00&late=2")
    expect sign_of(tab).starts_with("No bus to count on")
    expect tab.texts(css(".bus small")) == ["late on 5 of 5 trips", "leaves too late"]
    expect tab.is_visible("Try arriving by 6:15 PM")
    for (deadline, headline) in [
      ("18:15", "5:45 PM 42"),
      ("00:20", "5:45 PM 42"),
      ("00:35", "12:05 AM 42"),
      ("04:00", "12:05 AM 42"),
      ("06:05", "12:05 AM 42"),
      ("06:06", "No bus to count on"),
    ] {
      tab.type("I must arrive by", deadline)
      expect tab.texts(css(".headline")) == [headline]
    }
  })
}
