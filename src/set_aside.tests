import calls { ExportCall }
import test_tabs { BrowserTab, css, role }
import server/scenarios { TestClient }
import ../share/clock { date }
import ./account { joined }
import ./departures { rows_of, timetable }
import ./main { play }
import ./records

with scenarios, test_tabs

pub fn setting_aside(commute_id: Str, first: Str, last: Str, reason: Reason) -> ExportCall<Text> {
  Server.set_aside.add(commute_id, NewRange { first: date(first), last: date(last), reason })
}

fn ranges_seen_by(rider: TestClient, commute_id: Str) -> List<Range> {
  rider.send(Server.records.days_set_aside(commute_id))
}

fn set_aside_by_form(tab: BrowserTab, first: Str, last: Str, reason: Str) {
  tab.type(role(:field, "First day"), first)
  tab.type(role(:field, "Last day"), last)
  tab.type(role(:field, "Reason"), reason)
  tab.click("Set aside")
}

test "an organizer sets days aside, which every rider sees, and is told why others are refused" {
  play(() => {
    town = timetable([])
    tab = town.organizer.open_tab("/timetable/{town.id}")
    set_aside_by_form(tab, "2026-11-30", "2026-12-11", "Roadworks")
    clash = "That shares a day with “Roadworks”, from 30 November 2026 to 11 December 2026."
    for (first, last, reason, refusal) in [
      ("2026-12-11", "2026-12-14", "Snow", clash),
      ("2027-01-06", "2027-01-05", "Snow", "The last day can't be before the first."),
      ("2026-11-01", "2026-12-31", "Snow", clash),
      ("2027-01-05", "2027-01-06", "   ", "Give a reason, in up to 60 characters."),
      ("2026-11-29", "2026-11-30", "Snow", clash),
      ("2027-01-05", "2027-01-06", "é".repeat(61)[..], "Give a reason, in up to 60 characters."),
    ] {
      set_aside_by_form(tab, first, last, reason)
      expect tab.is_visible(refusal) and ranges_seen_by(town.organizer, town.id).size == 1
    }

    set_aside_by_form(tab, "2027-12-24", "2027-12-24", "é".repeat(60))
    set_aside_by_form(tab, "2026-12-12", "2026-12-14", "Snow")
    riders_tab = joined("ann").open_tab("/commutes/{town.id}")
    expect rows_of(riders_tab) == [
      "{"é".repeat(60)} Fri, Dec 24, 2027 Fri, Dec 24, 2027",
      "Snow Sat, Dec 12, 2026 Mon, Dec 14, 2026",
      "Roadworks Mon, Nov 30, 2026 Fri, Dec 11, 2026",
    ]

    tab.click("Remove “Snow” from Dec 12, 2026")
    tab.click(css("dialog button", text: "Remove"))
    riders_tab.reload()
    expect rows_of(riders_tab).size == 2 and not riders_tab.is_visible("Snow")
  })
}

test "a refusal names the earliest range that's in the way, and only one of that commute" {
  play(() => {
    (town, other) = (timetable([]), timetable([]))
    _ = town.organizer.send(setting_aside(town.id, "2027-02-08", "2027-02-09", "Ice"))
    _ = town.organizer.send(setting_aside(town.id, "2027-01-05", "2027-01-05", "Snow"))
    expect town.organizer.send(setting_aside(town.id, "0000-01-01", "9999-12-31", "Ever")) fails e
      and e.message == "That shares a day with “Snow”, on 5 January 2027."
    _ = other.organizer.send(setting_aside(other.id, "0000-01-01", "9999-12-31", "Ever"))
    expect rows_of(other.organizer.open_tab("/commutes/{other.id}")).size == 1
  })
}

test "a rider can neither add a range nor remove one" {
  play(() => {
    (town, ann) = (timetable([]), joined("ann"))
    _ = town.organizer.send(setting_aside(town.id, "2026-11-30", "2026-12-11", "Roadworks"))
    listed = ranges_seen_by(ann, town.id)
    expect ann.send(setting_aside(town.id, "2027-01-05", "2027-01-05", "Snow")) fails e
      and e.kind is :forbidden
    expect ann.send(Server.set_aside.remove(town.id, Seen.of(listed[0]))) fails e
      and e.kind is :forbidden
    expect ranges_seen_by(ann, town.id) == listed
  })
}

test "an old screen can't remove the range that took the place of the one that it shows" {
  play(() => {
    town = timetable([])
    adding = setting_aside(town.id, "2027-01-05", "2027-01-05", "Snow")
    _ = town.organizer.send(adding)
    removing = Server.set_aside.remove(town.id, Seen.of(ranges_seen_by(town.organizer, town.id)[0]))
    town.organizer.send(removing)
    _ = town.organizer.send(adding)
    expect town.organizer.send(removing) fails e and e.kind is :not_found
    expect ranges_seen_by(town.organizer, town.id).size == 1
  })
}

test "a deleted commute takes its ranges with it, and no others" {
  play(() => {
    (town, other) = (timetable([]), timetable([]))
    admin = town.organizer
    for id in [town.id, other.id] {
      _ = admin.send(setting_aside(id, "2027-01-05", "2027-01-05", "Snow"))
    }

    admin.send(Server.commutes.delete(Seen.of(admin.send(Server.commutes.one(town.id)))))
    expect ranges_seen_by(admin, town.id).is_empty() and ranges_seen_by(admin, other.id).size == 1
    expect admin.send(setting_aside(town.id, "2027-01-06", "2027-01-06", "Snow")) fails e
      and e.kind is :not_found
  })
}
