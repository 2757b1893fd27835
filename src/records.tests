import calls { Seen }
import test_tabs { css }
import server/scenarios { kill, start }
import ./account { joined, signed_in }
import ./helpers/screen {
  catch_the, no_bus, no_fallback, or_else_catch, rows_of, sign_of, warning_of,
}
import ./helpers/town { report_days, report_of, reported_town, timetable }
import ./main { play }
import ./people { invited }
import ./reports

with scenarios, test_tabs

test "a rider is told the latest bus that meets their goal, which lasts through a reload" {
  play(() => {
    (town, ann, _) = reported_town()
    tab = ann.open_tab("/commutes/{town.id}")
    tab.type("I must arrive by", "08:30")
    slipping = warning_of("8:00 AM on line 42", "8:30 AM", "3 of its 6", 3)
    or_quarter_to = or_else_catch("7:30 AM", "7:45 AM on line 42", "8:30 AM", "4 of its 5")
    or_eight = or_else_catch("7:45 AM", "8:00 AM on line 42", "8:30 AM", "3 of its 6")
    or_none = no_fallback("8:00 AM")
    for (late_days, leaves, on_time, warning, fallback) in [
      (3, "7:30", "5 of its 5", "", or_quarter_to[..]),
      (4, "7:45", "4 of its 5", "", or_eight[..]),
      (9, "7:45", "4 of its 5", "", or_eight[..]),
      (10, "7:45", "4 of its 5", slipping[..], or_eight[..]),
      (12, "8:00", "3 of its 6", "", or_none[..]),
      (19, "8:00", "3 of its 6", "", or_none[..]),
    ] {
      tab.type("Late days in 20", "{late_days}")
      expect sign_of(tab) == catch_the("{leaves} AM 42", "8:30 AM", on_time) + warning + fallback
      expect tab.count(css(".days .late")) == late_days
    }

    tab.reload()
    expect tab.value("I must arrive by") == "08:30" and tab.is_visible("19 days in 20")
  })
}

test "if no bus will do, the rider is offered the nearest time that one would" {
  play(() => {
    (town, ann, _) = reported_town()
    tab = ann.open_tab("/commutes/{town.id}?arrive=08:00&late=0")
    expect sign_of(tab) == no_bus("8:00 AM", "never late")
    tab.click("Try arriving by 8:20 AM")
    expect sign_of(tab).contains("7:30 AM") and tab.value("I must arrive by") == "08:20"
  })
}

test "if no time would do either, the rider is told why" {
  play(() => {
    (empty, town, ann) = (timetable([]), timetable(["07:30"]), joined("ann"))
    tab = ann.open_tab("/commutes/{empty.id}")
    expect tab.has_text(css("main"), "no buses on its timetable")

    tab.visit("/commutes/{town.id}")
    expect sign_of(tab).contains("needs five reported trips")
    report_days(ann, town.bus_ids[0], "08:00 never never 08:00 08:00")
    tab.reload()
    expect sign_of(tab).contains("failed to come too often")
  })
}

test "a retired bus isn't recommended or offered for reports, but keeps its record" {
  play(() => {
    (town, ann, _) = reported_town()
    town.organizer.send(Server.departures.set_retired(town.seen(1), true))
    expect sign_of(ann.open_tab("/commutes/{town.id}?arrive=08:30&late=4")).contains("7:30 AM")

    tab = ann.open_tab("/buses/{town.bus_ids[1]}")
    expect rows_of(tab).size == 5 and not tab.is_visible("Report this bus")
  })
}

test "a disabled rider's reports don't count, and are theirs again if they come back" {
  play(() => {
    ((town, ann, _), (cy, cy_id)) = (reported_town(), invited("cy"))
    address = "/commutes/{town.id}?arrive=08:30&late=0"
    without_cy = ann.send(Server.records.of_commute(town.id))

    // Cy gives the 08:05 its fifth trip, and the 07:30 its only late one.
    fifth_trip = report_of(town.bus_ids[3], "2027-02-26", "08:25")
    cy.send(Server.reports.add(fifth_trip))
    report_days(cy, town.bus_ids[0], "never")
    with_cy = ann.send(Server.records.of_commute(town.id))

    town.organizer.send(Server.people.set_disabled(cy_id, true))
    deleting = Server.reports.delete(Seen.of(fifth_trip))
    expect cy.send(deleting) fails e and e.kind is :signed_out
    kill()
    start([])
    expect ann.send(Server.records.of_commute(town.id)) == without_cy
    expect sign_of(ann.open_tab(address)).contains("7:30 AM")

    town.organizer.send(Server.people.set_disabled(cy_id, false))
    expect ann.send(Server.records.of_commute(town.id)) == with_cy
    expect sign_of(ann.open_tab(address)).starts_with("Catch the / 8:05 AM")
    signed_in("cy").send(deleting)
    expect sign_of(ann.open_tab(address)).starts_with("No bus to count on")
  })
}

test "a bus's own screen has its figures, and each trip with its worst outcome" {
  play(() => {
    (town, ann, _) = reported_town()
    tab = ann.open_tab("/commutes/{town.id}")
    tab.click(css(".bus a", text: "8:00 AM"))
    expect tab.texts(css("dd")) == ["6", "8:30 AM", "–", "Fails to come too often", "1"]
    expect rows_of(tab) == [
      "Mon, Feb 8, 2027 8:50 AM 20 min behind 1",
      "Fri, Feb 5, 2027 8:35 AM 5 min behind 1",
      "Thu, Feb 4, 2027 8:30 AM On the minute 1",
      "Wed, Feb 3, 2027 Never came – 2",
      "Tue, Feb 2, 2027 8:29 AM 1 min ahead 2",
      "Mon, Feb 1, 2027 8:28 AM 2 min ahead 2",
    ]

    // Without Ann's report of Wednesday, Bo's counts.
    ann.send(Server.reports.delete(Seen.of(report_of(town.bus_ids[2], "2027-02-03", "never"))))
    tab.reload()
    expect tab.texts(css("dd")) == ["6", "8:29 AM", "8:50 AM", "0"]

    tab.visit("/buses/{town.bus_ids[3]}")
    expect tab.texts(css("dd"))
      == ["4", "–", "Too few trips to say", "–", "Too few trips to say", "0"]
  })
}
