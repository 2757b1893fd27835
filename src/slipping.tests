// What a rider is told while a disruption lasts.
import test_tabs { css }
import server/scenarios { becomes_true }
import ./helpers/screen { catch_the, no_fallback, none_safer, sign_of, warning_of }
import ./helpers/town { reporting }
import ./helpers/winter { or_quarter_to, play_winter, winter_days }
import ./people { invited }

with scenarios, test_tabs

test "a slipping bus is named below a safer one, unless I accept that much, or none of it" {
  are_reported_first = each(false, true)
  play_winter(winter => {
    (town, ann) = (winter.town, winter.ann)
    winter.report_bus(town.bus_ids[0], "08:00", [], [])
    if are_reported_first {
      winter.report_bus(town.bus_ids[1], "08:15", ["2027-01-07"], ["2027-01-08"])
    } else {
      for day in winter_days()[..38] { ann.send(reporting(town.bus_ids[1], day, "08:15")) }
      ann.send(reporting(town.bus_ids[1], "2027-01-07", "08:35"))
      ann.send(reporting(town.bus_ids[1], "2027-01-08", "never"))
    }

    safer = catch_the("7:30 AM 42", "8:20 AM", "40 of its 40")
    warning = warning_of("7:45 AM on line 42", "8:20 AM", "38 of its 40", 2)
    fallback = or_quarter_to("8:20 AM", "38 of its 40")
    latest = catch_the("7:45 AM 42", "8:20 AM", "38 of its 40") + no_fallback("7:45 AM")
    for (late_days, told, chosen, slipping_rows) in [
      (2, safer + warning + fallback, "7:30 AM", 1),
      (7, safer + warning + fallback, "7:30 AM", 1),
      (8, latest, "7:45 AM", 0),
      (0, safer + fallback, "7:30 AM", 0),
    ] {
      winter.save_goal("08:20", late_days)
      expect winter.answer() == told
      tab = winter.open_commute()
      expect tab.texts(css(".bus:has(.badge) strong")) == [chosen]
      expect tab.count(css(".bus .slipping")) == slipping_rows
    }
  })
}

test "the first screen draws the safer bus, and both screens offer to report it" {
  play_winter(winter => {
    winter.report(["2027-01-07", "2027-01-08"])
    first = winter.ann.open_tab("/")
    expect first.attribute(css("svg.plot"), "aria-label") == "40 arrivals, from 8:00 AM to 8:00 AM"
    for tab in [first, winter.open_commute()] {
      tab.click("Report a bus")
      expect tab.value("Which bus") == winter.town.bus_ids[0]
    }
  })
}

test "a bus starts and stops slipping as reports come in, or stop counting" {
  play_winter(winter => {
    (bus, (bo, bo_id)) = (winter.town.bus_ids[1], invited("bo"))
    winter.report(["2027-01-04", "2027-01-08"])
    safer = catch_the("7:30 AM 42", "8:20 AM", "40 of its 40")
    expect winter.answer()
      == safer
        + warning_of("7:45 AM on line 42", "8:20 AM", "38 of its 40", 2)
        + or_quarter_to("8:20 AM", "38 of its 40")

    left_open = winter.open_commute()
    winter.ann.send(reporting(bus, "2027-01-11", "08:15"))
    recovered = catch_the("7:45 AM 42", "8:20 AM", "39 of its 41") + no_fallback("7:45 AM")
    expect winter.answer() == recovered and becomes_true(15s, () => sign_of(left_open) == recovered)

    bo.send(reporting(bus, "2027-01-11", "never"))
    expect winter.answer()
      == safer
        + warning_of("7:45 AM on line 42", "8:20 AM", "38 of its 41", 2)
        + or_quarter_to("8:20 AM", "38 of its 41")
    winter.town.organizer.send(Server.people.set_disabled(bo_id, true))
    expect winter.answer() == recovered
  })
}

test "if every good bus is slipping, I'm told that there's none safer, until there is" {
  play_winter(winter => {
    town = winter.town
    missed: List<Text> = ["2027-01-07", "2027-01-08"]
    winter.report_bus(town.bus_ids[0], "08:00", [], missed)
    winter.report_bus(town.bus_ids[1], "08:15", [], missed)
    expect winter.answer()
      == catch_the("7:45 AM 42", "8:20 AM", "38 of its 40") + none_safer(2) + no_fallback("7:45 AM")
    tab = winter.open_commute()
    expect tab.texts(css(".bus .slipping")) == ["slipping: late on 2 of its last 5"; 2]
    expect tab.texts(css(".chosen strong")) == ["7:45 AM"]

    nine = winter.add_bus("9", "07:45")
    winter.report_bus(nine, "08:15", ["2026-11-16", "2026-11-17", "2026-11-18"], [])
    expect winter.answer()
      == catch_the("7:45 AM 9", "8:20 AM", "37 of its 40")
        + warning_of("7:45 AM on line 42", "8:20 AM", "38 of its 40", 2)
        + no_fallback("7:45 AM")
    tab.reload()
    expect tab.texts(css(".chosen .line")) == ["9"] and tab.count(css(".chosen .slipping")) == 0
  })
}

test "the last five trips are drawn apart from the older ones, and the key says so" {
  play_winter(winter => {
    bus = winter.town.bus_ids[1]
    winter.report_bus(bus, "08:15", ["2026-12-01", "2027-01-07"], ["2026-12-02", "2027-01-08"])
    for address in ["/", "/commutes/{winter.town.id}", "/buses/{bus}"] {
      tab = winter.ann.open_tab(address)
      expect tab.count(css(".older circle")) == 34 and tab.count(css(".older .late")) == 1
      expect tab.count(css(".recent circle")) == 4 and tab.count(css(".recent .late")) == 1
      for day in [4, 5, 6, 7] {
        expect tab.count(css(".recent circle[data-tip$='Jan {day}, 2027']")) == 1
      }

      expect tab.attribute(css(".recent .cross"), "data-tip") == "Never came on Jan 8, 2027"
      expect tab.texts(css(".recent-trips"))
        == ["Recent trips, oldest first: 8:15 AM, 8:15 AM, 8:15 AM, 8:35 AM, never came"]
      for words in ["The last five trips, ringed", "One of those five that never came"] {
        expect tab.has_text(css(".legend"), words)
      }
    }
  })
}
