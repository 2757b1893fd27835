import calls { Edit }
import test_tabs { BrowserTab, css, role }
import server/scenarios { becomes_true, kill, start }
import ./account { joined }
import ./departures
import ./helpers/screen { catch_the, no_fallback, not_counting, rows_of, sign_of, warning_of }
import ./helpers/town {
  leaving_at, ranges_seen_by, reporting, reports_by, setting_aside, timetable,
}
import ./helpers/winter { or_quarter_to, play_daily, play_winter, winter_days }
import ./main { play }
import ./people { invited }
import ./records
import ./reports

with scenarios, test_tabs

fn set_aside_by_form(tab: BrowserTab, first: Str, last: Str, reason: Str) {
  tab.type(role(:field, "First day"), first)
  tab.type(role(:field, "Last day"), last)
  tab.type(role(:field, "Reason"), reason)
  tab.click("Set aside")
}

test "an organizer sets days aside, which every rider sees, and is told why others are refused" {
  play(() => {
    town = timetable([])
    tab = town.organizer.open_tab("/timetable/{town.id}")
    set_aside_by_form(tab, "2026-11-30", "2026-12-11", "Roadworks")
    clash = "That shares a day with “Roadworks”, from 30 November 2026 to 11 December 2026."
    for (first, last, reason, refusal) in [
      ("2026-12-11", "2026-12-14", "Snow", clash),
      ("2027-01-06", "2027-01-05", "Snow", "The last day can't be before the first."),
      ("2026-11-01", "2026-12-31", "Snow", clash),
      ("2027-01-05", "2027-01-06", "   ", "Give a reason, in up to 60 characters."),
      ("2026-11-29", "2026-11-30", "Snow", clash),
      ("2027-01-05", "2027-01-06", "é".repeat(61)[..], "Give a reason, in up to 60 characters."),
    ] {
      set_aside_by_form(tab, first, last, reason)
      expect tab.is_visible(refusal) and ranges_seen_by(town.organizer, town.id).size == 1
    }

    set_aside_by_form(tab, "2027-12-24", "2027-12-24", "é".repeat(60))
    set_aside_by_form(tab, "2026-12-12", "2026-12-14", "Snow")
    riders_tab = joined("ann").open_tab("/commutes/{town.id}")
    expect rows_of(riders_tab) == [
      "{"é".repeat(60)} Fri, Dec 24, 2027 Fri, Dec 24, 2027",
      "Snow Sat, Dec 12, 2026 Mon, Dec 14, 2026",
      "Roadworks Mon, Nov 30, 2026 Fri, Dec 11, 2026",
    ]

    tab.click("Remove “Snow” from Dec 12, 2026")
    tab.click(css("dialog button", text: "Remove"))
    riders_tab.reload()
    expect rows_of(riders_tab).size == 2 and not riders_tab.is_visible("Snow")
  })
}

test "a refusal names the earliest range that's in the way, and only one of that commute" {
  play(() => {
    (town, other) = (timetable([]), timetable([]))
    _ = town.organizer.send(setting_aside(town.id, "2027-02-08", "2027-02-09", "Ice"))
    _ = town.organizer.send(setting_aside(town.id, "2027-01-05", "2027-01-05", "Snow"))
    expect town.organizer.send(setting_aside(town.id, "0000-01-01", "9999-12-31", "Ever")) fails e
      and e.message == "That shares a day with “Snow”, on 5 January 2027."
    _ = other.organizer.send(setting_aside(other.id, "0000-01-01", "9999-12-31", "Ever"))
    expect rows_of(other.organizer.open_tab("/commutes/{other.id}")).size == 1
  })
}

test "a rider can neither add a range nor remove one" {
  play(() => {
    (town, ann) = (timetable([]), joined("ann"))
    _ = town.organizer.send(setting_aside(town.id, "2026-11-30", "2026-12-11", "Roadworks"))
    listed = ranges_seen_by(ann, town.id)
    expect ann.send(setting_aside(town.id, "2027-01-05", "2027-01-05", "Snow")) fails e
      and e.kind is :forbidden
    expect ann.send(Server.set_aside.remove(town.id, Seen.of(listed[0]))) fails e
      and e.kind is :forbidden
    expect ranges_seen_by(ann, town.id) == listed
  })
}

test "an old screen can't remove the range that took the place of the one that it shows" {
  play(() => {
    town = timetable([])
    adding = setting_aside(town.id, "2027-01-05", "2027-01-05", "Snow")
    _ = town.organizer.send(adding)
    removing = Server.set_aside.remove(town.id, Seen.of(ranges_seen_by(town.organizer, town.id)[0]))
    town.organizer.send(removing)
    _ = town.organizer.send(adding)
    expect town.organizer.send(removing) fails e and e.kind is :not_found
    expect ranges_seen_by(town.organizer, town.id).size == 1
  })
}

test "a deleted commute takes its ranges with it, and no others" {
  play(() => {
    (town, other) = (timetable([]), timetable([]))
    admin = town.organizer
    for id in [town.id, other.id] {
      _ = admin.send(setting_aside(id, "2027-01-05", "2027-01-05", "Snow"))
    }

    admin.send(Server.commutes.delete(Seen.of(admin.send(Server.commutes.one(town.id)))))
    expect ranges_seen_by(admin, town.id).is_empty() and ranges_seen_by(admin, other.id).size == 1
    expect admin.send(setting_aside(town.id, "2027-01-06", "2027-01-06", "Snow")) fails e
      and e.kind is :not_found
  })
}

// ## What setting days aside does

test "trips on days that are set aside count toward nothing, until the range is removed" {
  play_winter(winter => {
    (town, ann, other) = (winter.town, winter.ann, timetable(["07:45"]))
    roadworks = winter_days()[10..20].map(day => copy day)
    winter.report(roadworks)
    for day in roadworks {
      other.organizer.send(reporting(other.bus_ids[0], day, "08:35"))
    }

    (as_made, left_open) = (reports_by(ann), winter.open_commute())
    at_first =
      catch_the("7:30 AM 42", "8:20 AM", "40 of its 40") + or_quarter_to("8:20 AM", "30 of its 40")
    expect winter.answer() == at_first

    winter.set_aside("2026-11-30", "2026-12-11", "Roadworks")
    told = catch_the("7:45 AM 42", "8:20 AM", "30 of its 30")
      + not_counting("10 trips")
      + no_fallback("7:45 AM")
    expect becomes_true(15s, () => sign_of(left_open) == told)
    for is_restarted in [false, true] {
      if is_restarted {
        kill()
        start([])
      }

      expect winter.answer() == told and winter.open_commute().count(css(".chosen circle")) == 30
      expect town.organizer.open_tab("/").texts(css(".commute small")) == [
        "Monday to Friday · 2 buses · 60 trips reported",
        "Monday to Friday · 1 bus · 10 trips reported",
      ]
      expect as_made.size == 80 and reports_by(ann) == as_made

      tab = ann.open_tab("/buses/{town.bus_ids[1]}")
      expect tab.texts(css("dd")) == ["30", "8:15 AM", "8:15 AM", "0"]
      expect tab.count(css(".dots circle")) == 30
      tab.type("Rows per page", "50")
      marked = rows_of(tab).filter(row => row.ends_with("Roadworks"))
      expect rows_of(tab).size == 40 and marked == rows_of(tab)[20..30]
      expect marked[0] == "Fri, Dec 11, 2026 8:35 AM 20 min behind 1 Roadworks"
    }

    winter.remove_first_range()
    expect winter.answer() == at_first and reports_by(ann) == as_made
  })
}

test "a trip that's set aside isn't a recent one, nor one of the five that a bus needs" {
  play_winter(winter => {
    winter.report(["2027-01-01", "2027-01-07"])
    expect winter.answer()
      == catch_the("7:45 AM 42", "8:20 AM", "38 of its 40") + no_fallback("7:45 AM")

    winter.set_aside("2027-01-05", "2027-01-05", "Snow")
    expect winter.answer()
      == catch_the("7:30 AM 42", "8:20 AM", "39 of its 39")
        + not_counting("1 trip")
        + warning_of("7:45 AM on line 42", "8:20 AM", "37 of its 39", 2)
        + or_quarter_to("8:20 AM", "37 of its 39")

    winter.remove_first_range()
    winter.set_aside("2026-11-16", "2027-01-04", "Roadworks")
    tab = winter.open_commute()
    expect tab.texts(css(".bus small")) == ["needs 1 more trip"; 2]
    expect sign_of(tab).starts_with("No bus to count on") and tab.count(css(".sign button")) == 0
    expect sign_of(tab).ends_with("Trips on the days that are set aside don't count.")
    expect sign_of(winter.ann.open_tab("/")).starts_with("No bus to count on")
  })
}

test "a disabled rider's reports stay out of the trips that are set aside" {
  play_winter(winter => {
    (bus, (bo, bo_id)) = (winter.town.bus_ids[0], invited("bo"))
    winter.set_aside("2027-01-04", "2027-01-05", "Snow")
    winter.ann.send(reporting(bus, "2027-01-04", "08:10"))
    for day in ["2027-01-04", "2027-01-05"] { bo.send(reporting(bus, day, "never")) }
    tab = winter.ann.open_tab("/buses/{bus}")
    expect rows_of(tab)
      == ["Tue, Jan 5, 2027 Never came – 1 Snow", "Mon, Jan 4, 2027 Never came – 2 Snow"]
    expect tab.texts(css("dd"))
      == ["0", "–", "Too few trips to say", "–", "Too few trips to say", "0"]

    winter.town.organizer.send(Server.people.set_disabled(bo_id, true))
    tab.reload()
    expect rows_of(tab) == ["Mon, Jan 4, 2027 8:10 AM 10 min behind 1 Snow"]
  })
}

const snow_note =
  "This day is set aside for “Snow”. Your report is kept, but won't count while it is."

test "setting Friday aside covers its night's buses, and the form says so for just those trips" {
  play_winter(winter => {
    (town, ann) = (winter.town, winter.ann)
    night = ["00:05", "02:59", "03:00"].map(leaves => winter.add_bus("42", leaves))
    winter.set_aside("2027-01-08", "2027-01-08", "Snow")
    tab = winter.open_commute()
    for (bus, day, arrives, is_set_aside) in [
      ("12:05", "2027-01-08", "00:35", false),
      ("2:59", "2027-01-08", "03:29", false),
      ("3:00", "2027-01-08", "03:30", true),
      ("12:05", "2027-01-09", "00:35", true),
      ("2:59", "2027-01-09", "03:29", true),
    ] {
      tab.click("Report a bus")
      tab.type("Which bus", "{bus} AM, line 42")
      expect not tab.is_visible(snow_note)
      tab.type("Day it was due to leave", day)
      expect tab.is_visible(snow_note) == is_set_aside
      tab.type("Reached Town Hall at", arrives)
      tab.click("Send report")
    }

    expect reports_by(ann).size == 5
    buses = night.map(id => copy ann.send(Server.records.of_bus(id)).bus)
    expect buses.map(bus => bus.trips.map(trip => trip.day.day)) == [[8], [8], []]
    expect buses.map(bus => bus.set_aside_trips.map(trip => trip.day.day)) == [[9], [9], [8]]

    expect town.organizer.send(Server.departures.delete(town.seen(2))) fails e
      and e.message.contains("Retire it instead")
    move = Edit.of(leaving_at("03:00"), leaving_at("03:05"))
    expect town.organizer.send(Server.departures.update(night[2], move)) fails e
      and e.message.contains("its time can't change")
  })
}

test "an open report follows the ranges on either screen, and keeps what's in it" {
  is_on_first_screen = each(false, true)
  play_daily(["07:30"], winter => {
    winter.report_lately(winter.town.bus_ids[0], List.filled(4, Text("08:00")))
    tab = if is_on_first_screen { winter.ann.open_tab("/") } else { winter.open_commute() }
    tab.click("Report a bus")
    tab.type("Reached Town Hall at", "08:05")
    fields = ["Which bus", "Day it was due to leave", "Reached Town Hall at"]
    expect fields.map(it => tab.value(it)) == ["", "2027-01-11", "08:05"]
    expect not tab.is_visible(snow_note)

    winter.set_aside("2027-01-11", "2027-01-11", "Snow")
    expect becomes_true(15s, () => tab.is_visible(snow_note))
    expect fields.map(it => tab.value(it)) == ["", "2027-01-11", "08:05"]

    winter.remove_first_range()
    expect becomes_true(15s, () => not tab.is_visible(snow_note))
    expect fields.map(it => tab.value(it)) == ["", "2027-01-11", "08:05"]
  })
}

test "a report of a day that's set aside is changed or deleted like any other" {
  play_winter(winter => {
    (bus, ann) = (winter.town.bus_ids[0], winter.ann)
    for day in ["2027-01-07", "2027-01-08"] { ann.send(reporting(bus, day, "08:00")) }
    winter.set_aside("2027-01-08", "2027-01-08", "Snow")
    tab = ann.open_tab("/reports")
    for day in [7, 8] {
      tab.click("Change your report of the 7:30 AM on Jan {day}, 2027")
      tab.click("Edit")
      expect tab.is_visible(snow_note) == (day == 8)
      tab.type("Reached Town Hall at", "08:40")
      tab.click("Save")
    }

    record = Server.records.of_bus(bus)
    expect ann.send(record).bus.set_aside_trips.map(trip => trip.outcome) == [:arrived(70)]
    ann.send(Server.reports.delete(Seen.of(reports_by(ann)[0])))
    expect ann.send(record).bus.set_aside_trips.is_empty()
  })
}
