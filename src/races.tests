// What happens when people act at once. A scene is long, so by itself a simulation only tries a
// dozen orders. These tests also draw when each call starts, which gives each some 200 runs.
import calls { Edit, Seen }
import tasks
import server/scenarios { Reply, wait }
import ../share/clock { at }
import ./account { joined }
import ./commutes { Details }
import ./departures
import ./helpers/town {
  Timetable, leaving_at, report_of, reporting, reports_by, setting_aside, timetable, to_town,
}
import ./main { play }
import ./people { invited }
import ./records
import ./reports

with scenarios

type DelayMs = Int where 0 <= it <= 40

// Makes one call after each delay, and returns which worked. The others have to be refused with a
// reason, and not by a broken rule's 500.
fn race(
  delays: [DelayMs],
  call: concurrent fn(Int) -> Reply,
  refusals: [Int] = [400, 404, 409],
) -> List<Bool> {
  statuses = simulate(only: [], () => tasks.map_index(delays.size, i => {
    wait(1ms * delays[i])
    call(i).status()
  }))

  expect statuses.all(status => status == 200 or refusals.has(status))
  statuses.map(status => status == 200)
}

test "four riders report one bus at once, and it's one trip with the worst outcome" (
  delays: [DelayMs; 4],
) {
  play(() => {
    bus = copy timetable(["07:30"]).bus_ids[0]
    riders = ["ann", "bo", "cy", "di"].map(name => joined(name))
    times = ["08:01", "08:19", "08:02", "08:07"]
    worked = race(delays, i => riders[i].post_call(reporting(bus, "2027-02-26", times[i])))
    expect not worked.has(false)
    trips = riders[0].send(Server.records.of_bus(bus)).bus.trips
    expect trips.size == 1 and trips[0].outcome == :arrived(49) and trips[0].report_count == 4
  })
}

test "a report that's sent as its rider is disabled doesn't count until they're enabled" (
  delays: [DelayMs; 2],
) {
  play(() => {
    (town, (bo, bo_id)) = (timetable(["07:30"]), invited("bo"))
    (organizer, bus) = (town.organizer, town.bus_ids[0])
    worked = race(
      delays,
      i => match i {
        0 => bo.post_call(reporting(bus, "2027-02-26", "never"))
        else => organizer.post_call(Server.people.set_disabled(bo_id, true))
      },
      refusals: [401],
    )

    expect worked[1] and organizer.send(Server.records.of_bus(bus)).bus.trips.is_empty()
    organizer.send(Server.people.set_disabled(bo_id, false))
    expect organizer.send(Server.records.of_bus(bus)).bus.trips.is_empty() != worked[0]
  })
}

// Ann reports today's 07:30 as an organizer makes a change that can't go with that.
fn expect_one_winner(delays: [DelayMs], town: Timetable, change: concurrent fn() -> Reply) {
  (ann, report) = (joined("ann"), reporting(town.bus_ids[0], "2027-03-01", "08:30"))
  worked = race(delays, i => if i == 0 { ann.post_call(report) } else { change() })
  expect worked[0] != worked[1]
  expect reports_by(ann).is_empty() == worked[1]
}

test "if a rider reports a bus as an organizer deletes it, exactly one of them succeeds" (
  delays: [DelayMs; 2],
) {
  play(() => {
    town = timetable(["07:30"])
    deleting = Server.departures.delete(town.seen(0))
    expect_one_winner(delays, town, () => town.organizer.post_call(deleting))
  })
}

test "if a rider reports a bus as an organizer moves it, exactly one of them succeeds" (
  delays: [DelayMs; 2],
) {
  play(() => {
    town = timetable(["07:30"])
    move = Edit.of(leaving_at("07:30"), leaving_at("08:15"))
    moving = Server.departures.update(town.bus_ids[0], move)
    expect_one_winner(delays, town, () => town.organizer.post_call(moving))
  })
}

test "if a bus gets its first report as it's retired, exactly one of those succeeds" (
  delays: [DelayMs; 2],
) {
  play(() => {
    town = timetable(["07:30"])
    retiring = Server.departures.set_retired(town.seen(0), true)
    expect_one_winner(delays, town, () => town.organizer.post_call(retiring))
  })
}

test "a report doesn't slip into the future as its commute's zone is changed" (
  delays: [DelayMs; 2],
) {
  play(() => {
    town = timetable(["07:30"])
    westward = Edit.of(to_town, Details { ..to_town, zone: "America/New_York" })
    moving = Server.commutes.update(town.id, westward)
    expect_one_winner(delays, town, () => town.organizer.post_call(moving))
  })
}

test "if a bus is added, brought back and moved to one time at once, it's listed once" (
  delays: [DelayMs; 3],
) {
  play(() => {
    town = timetable(["07:30", "07:45"])
    organizer = town.organizer
    organizer.send(Server.departures.set_retired(town.seen(0), true))
    (retired, move) = (town.seen(0), Edit.of(leaving_at("07:45"), leaving_at("07:30")))
    worked = race(delays, i => match i {
      0 => organizer.post_call(Server.departures.add(town.id, leaving_at("07:30")))
      1 => organizer.post_call(Server.departures.set_retired(retired, false))
      else => organizer.post_call(Server.departures.update(town.bus_ids[1], move))
    })

    expect worked.count(it => it) == 1
    running = organizer.send(Server.records.of_commute(town.id)).buses
    expect running.count(bus => bus.leaves == 7 * 60 + 30) == 1
  })
}

test "if a rider corrects a report on one device and deletes it on another, one wins" (
  delays: [DelayMs; 2],
) {
  play(() => {
    (bus, ann) = (copy timetable(["07:30"]).bus_ids[0], joined("ann"))
    first = report_of(bus, "2027-02-26", "08:04")
    ann.send(Server.reports.add(first))
    correcting = Server.reports.update(bus, first.day, Edit.of(first.arrival, :at(at("08:14"))))
    deleting = Server.reports.delete(Seen.of(first))
    worked =
      race(delays, i => if i == 0 { ann.post_call(correcting) } else { ann.post_call(deleting) })
    expect worked[0] != worked[1]
    expect reports_by(ann) == if worked[0] { [report_of(bus, "2027-02-26", "08:14")] } else { [] }
  })
}

test "of two organizers who add overlapping ranges at once, just one succeeds" (
  delays: [DelayMs; 2],
) {
  play(() => {
    (town, (olga, _)) = (timetable([]), invited("olga", :organizer))
    worked = race(delays, i => match i {
      0 => town.organizer.post_call(setting_aside(town.id, "2026-11-30", "2026-12-11", "Roadworks"))
      else => olga.post_call(setting_aside(town.id, "2026-12-11", "2026-12-14", "Snow"))
    })

    expect worked[0] != worked[1]
    expect olga.send(Server.records.days_set_aside(town.id)).map(it => copy it.reason)
      == [if worked[0] { "Roadworks" } else { "Snow" }]
  })
}
