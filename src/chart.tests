// These read the drawing back. helpers/town.tests says what was reported.
import test_tabs { BrowserTab, css }
import server/scenarios
import ./account { joined }
import ./goals
import ./helpers/screen { catch_the, no_fallback, sign_of }
import ./helpers/town { half_past_eight, reported_town, timetable }
import ./main { play }

with scenarios, test_tabs

// Rows count from 1, after the scale.
fn in_bus(row: Int, selector: Str) -> Text { css(".bus:nth-child({row + 1}) {selector}") }

test "each departure has a dot for each arrival, and says how often it was late" {
  play(() => {
    (town, ann, _) = reported_town()
    tab = ann.open_tab("/commutes/{town.id}?arrive=08:30&late=4")
    expect tab.texts(css(".bus small")) == [
      "late on 0 of 5 trips",
      "late on 1 of 5 trips",
      "late on 3 of 6 trips",
      "needs 1 more trip",
      "leaves too late",
    ]

    rows = [1, 2, 3, 4, 5]
    expect rows.map(row => tab.count(in_bus(row, "circle"))) == [5, 5, 5, 4, 0]
    expect rows.map(row => tab.count(in_bus(row, "circle.late"))) == [0, 1, 2, 0, 0]
    expect tab.texts(css(".bus .missing")) == ["", "", "1 never came", "", ""]
    expect tab.texts(css(".chosen strong")) == ["7:45 AM"]
    expect tab.attribute(in_bus(2, ".plot"), "aria-label") == "5 arrivals, from 8:15 AM to 8:31 AM"
  })
}

test "the dots, the labels and the deadline share one scale" {
  play(() => {
    (town, ann, _) = reported_town()
    tab = ann.open_tab("/commutes/{town.id}?arrive=08:30&late=4")

    // The axis runs from 07:45 to 09:15, which puts 08:30 in the middle.
    expect tab.texts(css(".tick")) == ["8:00 AM", "8:15 AM", "8:30 AM", "8:45 AM", "9:00 AM"]
    expect tab.attribute(css(".tick", text: "8:30 AM"), "style")?.contains("left: 50%") == true
    for (row, selector, attribute) in [
      (2, `circle[data-tip="8:30 AM on Feb 4, 2027"]`, "cx"),
      (2, ".deadline", "x1"),
      (3, ".due", "x1"),
    ] {
      expect percent_in(tab, in_bus(row, selector), attribute) == 50.0
    }

    expect 16.6 < percent_in(tab, in_bus(1, `circle[data-tip^="8:00"]`), "cx") < 16.7
  })
}

fn percent_in(tab: BrowserTab, target: Str, attribute: Str) -> F64 {
  tab.attribute(target, attribute)?.replace("%", "").to_float() else panic("not a percentage")
}

test "dragging the deadline changes the answer" {
  play(() => {
    (town, ann, _) = reported_town()
    tab = ann.open_tab("/commutes/{town.id}?arrive=08:30&late=4")
    tab.type("Move the deadline", "{8 * 60 + 50}")
    expect tab.value("I must arrive by") == "08:50" and tab.count(css("circle.late")) == 0
    expect sign_of(tab) == catch_the("8:00 AM 42", "8:50 AM", "5 of its 6") + no_fallback("8:00 AM")
  })
}

test "a slider stays with its buses as the deadline is dragged past midnight" {
  play(() => {
    town = timetable(["07:00", "23:30"])
    tab = joined("ann").open_tab("/commutes/{town.id}?arrive=23:59")
    slider = css(".group:nth-child(2) input")
    tab.type(slider, "{24 * 60}")
    tab.type(slider, "{24 * 60 + 1}")
    expect tab.value("I must arrive by") == "00:01"
    expect tab.texts(css(".bus strong")) == ["7:00 AM", "11:30 PM"]
  })
}

test "a bus is drawn against my deadline on the first screen, and the timetable's on its own" {
  play(() => {
    (town, ann, _) = reported_town()
    ann.send(Server.goals.save(town.id, half_past_eight))
    tab = ann.open_tab("/")
    expect tab.texts(css(".flag")) == ["By 8:30 AM"]
    expect tab.count(css(".single circle")) == 5 and tab.count(css("circle.late")) == 1

    tab.visit("/buses/{town.bus_ids[1]}")
    expect tab.texts(css(".flag")) == ["Due at 8:15 AM"] and tab.count(css("circle.late")) == 4
    tab.visit("/buses/{town.bus_ids[2]}")
    expect tab.is_visible("Never came on 1 day")
  })
}

test "a deadline that's off the chart has no line, and its flag points the way" {
  play(() => {
    (town, ann, _) = reported_town()
    tab = ann.open_tab("/commutes/{town.id}?arrive=07:00")
    expect tab.texts(css(".flag")) == ["← 7:00 AM"] and tab.count(css("circle.late")) == 19
    tab.type("I must arrive by", "11:00")
    expect tab.texts(css(".flag")) == ["11:00 AM →"] and tab.count(css(".deadline")) == 0
  })
}
