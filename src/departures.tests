import test_tabs { css, role }
import server/scenarios
import ./account { joined }
import ./helpers/screen { rows_of }
import ./helpers/town { leaving_at, timetable, to_town }
import ./main { play }

test "an organizer edits a departure, retires it and deletes it" with scenarios, test_tabs {
  play(() => {
    town = timetable(["08:00"])
    tab = town.organizer.open_tab("/timetable/{town.id}")
    tab.click("Change the 8:00 AM on line 42")
    tab.click("Edit")
    expect tab.has_text(css("dialog"), "This corrects the departure. Its reports stay with it")
    tab.type(role(:field, "Leaves"), "08:05")
    tab.click("Save")
    tab.click("Change the 8:05 AM on line 42")
    tab.click("Retire")
    expect rows_of(tab) == ["8:05 AM 42 8:30 AM Retired"]

    tab.click("Change the 8:05 AM on line 42")
    tab.click("Edit")
    tab.type("Due to arrive", "08:35")
    tab.click("Save")
    expect rows_of(tab) == ["8:05 AM 42 8:35 AM Retired"]

    tab.click("Change the 8:05 AM on line 42")
    tab.click("Delete")
    tab.click("Delete")
    expect tab.is_visible("There are no departures yet.")
  })
}

test "a bus can't be listed twice, by adding it, moving another or bringing one back"
    with scenarios {
  play(() => {
    town = timetable(["07:30", "07:45"])
    refusal = "That line already has a bus at that time."
    adding = Server.departures.add(town.id, Schedule { ..leaving_at("07:30"), line: " 42" })
    expect town.organizer.send(adding) fails e and e.message == refusal

    move = Edit.of(leaving_at("07:45"), leaving_at("07:30"))
    expect town.organizer.send(Server.departures.update(town.bus_ids[1], move)) fails e
      and e.message == refusal

    town.organizer.send(Server.departures.set_retired(town.seen(0), true))
    _ = town.organizer.send(adding)
    expect town.organizer.send(Server.departures.set_retired(town.seen(0), false)) fails e
      and e.message == refusal

    _ = town.organizer.send(Server.departures.add(town.id, Schedule {
      ..leaving_at("07:30"),
      line: "X1",
    }))
  })
}

test "an invisible character doesn't make a different line" with scenarios {
  play(() => {
    town = timetable(["07:30"])
    for line in ["42\u{200B}", "4\u{AD}2"] {
      adding = Server.departures.add(town.id, Schedule { ..leaving_at("07:30"), line })
      expect town.organizer.send(adding) fails e
        and e.message == "That line already has a bus at that time."
    }

    other = Schedule { ..leaving_at("07:30"), line: "42A" }
    _ = town.organizer.send(Server.departures.add(town.id, other))
  })
}

test "a commute can't be deleted while it has a departure, or gain one afterward" with scenarios {
  play(() => {
    town = timetable(["07:30"])
    deleting = Server.commutes.delete(Seen.of(town.organizer.send(Server.commutes.one(town.id))))
    expect town.organizer.send(deleting) fails e and e.message.contains("still has departures")
    town.organizer.send(Server.departures.delete(town.seen(0)))
    town.organizer.send(deleting)
    expect town.organizer.send(Server.departures.add(town.id, leaving_at("08:00"))) fails e
      and e.message == "That commute isn't on the timetable."
  })
}

test "a rider can't open the organizers' screens, or make their calls" with scenarios, test_tabs {
  play(() => {
    (town, ann) = (timetable(["07:30"]), joined("ann"))
    tab = ann.open_tab("/timetable/{town.id}")
    expect tab.texts(css("h1")) == ["You don't have permission to do that."]
    expect ann.send(Server.commutes.add(to_town)) fails e and e.kind is :forbidden
    for call in [
      Server.departures.set_retired(town.seen(0), true),
      Server.departures.delete(town.seen(0)),
    ] {
      expect ann.send(call) fails e and e.kind is :forbidden
    }
  })
}
