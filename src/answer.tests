// What the answer has on the commute's screen, and what it has on the first screen.
import test_tabs { BrowserTab, css }
import server/scenarios
import ./helpers/screen { catch_the, no_bus, none_safer, or_else_catch, rows_of, today_is }
import ./helpers/winter { Winter, play_daily }

with scenarios, test_tabs

// Today is set aside for snow. Each bus has these arrivals, on the days up to yesterday.
fn play_snow(buses: [(Str, List<Text>)], scene: fn(Winter)) {
  play_daily(buses.map(bus => bus.0), winter => {
    winter.set_aside("2027-01-11", "2027-01-11", "Snow")
    for i, (_, arrivals) in buses { winter.report_lately(winter.town.bus_ids[i], arrivals) }
    scene(winter)
  })
}

fn times(count: Int, arrives: Str) -> List<Text> { List.filled(count, Text(arrives)) }

// The answer's lines and its button, in their order.
fn parts_of(tab: BrowserTab) -> Text { tab.texts(css(".sign > *")).join(" / ") }

test "only the commute's screen says why there's no bus to count on" {
  play_snow([("07:30", times(4, "08:00"))], winter => {
    none_will_do = no_bus("8:20 AM", "late at most 2 days in 20")
    why = " / A bus needs five reported trips before we'll recommend it, and none has that yet."
    expect parts_of(winter.open_commute()) == none_will_do + why + today_is("Snow")
    expect parts_of(winter.ann.open_tab("/")) == none_will_do + today_is("Snow")
  })
}

test "only the commute's screen offers another deadline, and has its answer read out" {
  play_snow([("07:30", times(5, "08:00"))], winter => {
    winter.save_goal("07:50", 2)
    (commute, first) = (winter.open_commute(), winter.ann.open_tab("/"))
    none_will_do = no_bus("7:50 AM", "late at most 2 days in 20")
    expect parts_of(commute) == none_will_do + " / Try arriving by 8:00 AM" + today_is("Snow")
    expect parts_of(first) == none_will_do + today_is("Snow")
    expect commute.attribute(css(".sign"), "role") == "status"
    expect first.attribute(css(".sign"), "role") is none
  })
}

test "a commute with no buses has an answer only on the first screen, and nothing to report" {
  play_snow([], winter => {
    (commute, first) = (winter.open_commute(), winter.ann.open_tab("/"))
    expect commute.is_visible(
      "This commute has no buses on its timetable. An organizer can add them."
    )
    expect commute.count(css(".sign")) == 0
    expect rows_of(commute) == ["Snow Mon, Jan 11, 2027 Mon, Jan 11, 2027"]
    expect parts_of(first) == no_bus("8:20 AM", "late at most 2 days in 20") + today_is("Snow")
    expect not commute.is_visible("Report a bus") and not first.is_visible("Report a bus")
  })
}

test "both screens have the bus, its warning, that today is set aside, and then the fallback" {
  slipping = times(18, "08:15") + times(2, "08:35")
  play_snow([("07:45", slipping), ("08:00", times(20, "08:30"))], winter => {
    expect winter.answer()
      == catch_the("7:45 AM 42", "8:20 AM", "18 of its 20")
        + none_safer(2)
        + today_is("Snow")
        + or_else_catch("7:45 AM", "8:00 AM on line 42", "8:20 AM", "0 of its 20")
  })
}
