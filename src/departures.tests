import server/scenarios { TestClient }
import ../share/clock { at }
import ./account { signed_in }
import ./commutes { to_town }
import ./main { play }

// A bus on line 42 that's due half an hour after it leaves.
pub fn leaving_at(leaves: Str) -> Schedule {
  Schedule { line: "42", leaves: at(leaves), due: at(leaves).plus(30m) }
}

pub data Timetable { organizer: TestClient, id: Text, bus_ids: List<Text> }

// Adds a commute that has these departures.
pub fn timetable(times: [Str], details: commutes.Details = to_town) -> Timetable {
  organizer = signed_in("admin")
  id = organizer.send(Server.commutes.add(details))
  bus_ids = times.map(leaves => organizer.send(Server.departures.add(id, leaving_at(leaves))))
  Timetable { organizer, id, bus_ids }
}

pub fn Timetable.seen(self, position: Int) -> Seen<Departure> {
  Seen.of(@organizer.send(Server.departures.list(@id))[position])
}

test "a bus can't be listed twice, by adding it, moving another or bringing one back"
    with scenarios {
  play(() => {
    town = timetable(["07:30", "07:45"])
    refusal = "That line already has a bus at that time."
    adding = Server.departures.add(town.id, Schedule { ..leaving_at("07:30"), line: " 42" })
    expect town.organizer.send(adding) fails e and e.message == refusal

    move = Edit.of(leaving_at("07:45"), leaving_at("07:30"))
    expect town.organizer.send(Server.departures.update(town.bus_ids[1], move)) fails e
      and e.message == refusal

    town.organizer.send(Server.departures.set_retired(town.seen(0), true))
    _ = town.organizer.send(adding)
    expect town.organizer.send(Server.departures.set_retired(town.seen(0), false)) fails e
      and e.message == refusal

    _ = town.organizer.send(Server.departures.add(town.id, Schedule {
      ..leaving_at("07:30"),
      line: "X1",
    }))
  })
}

test "a commute can't be deleted while it has a departure, or gain one afterward" with scenarios {
  play(() => {
    town = timetable(["07:30"])
    deleting = Server.commutes.delete(Seen.of(town.organizer.send(Server.commutes.one(town.id))))
    expect town.organizer.send(deleting) fails e and e.message.contains("still has departures")
    town.organizer.send(Server.departures.delete(town.seen(0)))
    town.organizer.send(deleting)
    expect town.organizer.send(Server.departures.add(town.id, leaving_at("08:00"))) fails e
      and e.message == "That commute isn't on the timetable."
  })
}
