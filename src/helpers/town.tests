// Sets up commutes, buses, ranges, reports and goals through the server's own calls.
import calls { Edit, ExportCall, Seen }
import server/scenarios { TestClient }
import ../../share/advice { Goal, LateDays }
import ../../share/clock { at, date, minute }
import ../../share/ranges { Range }
import ../account { joined, signed_in }
import ../commutes { Details }
import ../departures { Departure, Schedule }
import ../goals
import ../records
import ../reports { Arrival, Report }
import ../set_aside { NewRange, Reason }

// ## Timetables

pub const to_town = Details {
  origin: "Mill Lane",
  destination: "Town Hall",
  days: :weekdays,
  zone: "UTC",
}

pub fn daily_in(zone: Str) -> Details { Details { ..to_town, days: :daily, zone } }

// A bus on line 42 that's due half an hour after it leaves.
pub fn leaving_at(leaves: Str) -> Schedule {
  Schedule { line: "42", leaves: at(leaves), due: at(leaves).plus(30m) }
}

pub data Timetable { organizer: TestClient, id: Text, bus_ids: List<Text> }

// Adds a commute that has these departures.
pub fn timetable(times: [Str], details: Details = to_town) -> Timetable {
  organizer = signed_in("admin")
  id = organizer.send(Server.commutes.add(details))
  bus_ids = times.map(leaves => organizer.send(Server.departures.add(id, leaving_at(leaves))))
  Timetable { organizer, id, bus_ids }
}

pub fn Timetable.seen(self, position: Int) -> Seen<Departure> {
  Seen.of(@organizer.send(Server.departures.list(@id))[position])
}

pub fn moving(town: Timetable, old_zone: Str, new_zone: Str) -> ExportCall<Details> {
  Server.commutes.update(town.id, Edit.of(daily_in(old_zone), daily_in(new_zone)))
}

pub fn setting_aside(commute_id: Str, first: Str, last: Str, reason: Reason) -> ExportCall<Text> {
  Server.set_aside.add(commute_id, NewRange { first: date(first), last: date(last), reason })
}

pub fn ranges_seen_by(rider: TestClient, commute_id: Str) -> List<Range> {
  rider.send(Server.records.days_set_aside(commute_id))
}

// ## Reports and goals

// `arrives` is a time, or "never".
pub fn report_of(departure_id: Str, day: Str, arrives: Str) -> Report {
  arrival: Arrival = if arrives == "never" { :never_came } else { :at(at(arrives)) }
  Report { departure_id, day: date(day), arrival }
}

pub fn reporting(departure_id: Str, day: Str, arrives: Str) -> ExportCall<()> {
  Server.reports.add(report_of(departure_id, day, arrives))
}

pub fn reports_by(rider: TestClient) -> List<Report> {
  rider.send(Server.reports.mine()).map(it => copy it.report)
}

// Reports these arrivals, such as "08:01 never", on the weekdays from Monday, February 1.
pub fn report_days(rider: TestClient, bus_id: Str, arrivals: Str) {
  days = date("2027-02-01").through(date("2027-02-28")).filter(day => day.weekday() <= 5)
  for i, arrives in arrivals.split(' ').list() {
    rider.send(reporting(bus_id, "{days[i]}", arrives))
  }
}

pub fn saving_goal(commute_id: Str, deadline: Str, late_days: LateDays) -> ExportCall<()> {
  Server.goals.save(commute_id, Goal { deadline: minute(deadline), late_days })
}

// ## A commute whose answers were worked out by hand

// For 08:30, the 07:30 is never late. The 07:45 is late on 1 of 5, but only by Bo's report. The
// 08:00 is late on 3 of 6. The 08:05 has six reports, but only four trips, and the 08:40 has none.
pub fn reported_town() -> (Timetable, TestClient, TestClient) {
  town = timetable(["07:30", "07:45", "08:00", "08:05", "08:40"])
  (ann, bo) = (joined("ann"), joined("bo"))
  report_days(ann, town.bus_ids[0], "08:00 08:02 08:02 08:10 08:20")
  report_days(ann, town.bus_ids[1], "08:15 08:16 08:18 08:30 08:25")
  report_days(bo, town.bus_ids[1], "08:14 08:31")
  report_days(ann, town.bus_ids[2], "08:28 08:29 never 08:30 08:35 08:50")
  report_days(bo, town.bus_ids[2], "08:28 08:29 08:29")
  report_days(ann, town.bus_ids[3], "08:25 08:25 08:25 08:25")
  report_days(bo, town.bus_ids[3], "08:25 08:25")
  (town, ann, bo)
}

pub const half_past_eight = Goal { deadline: 8 * 60 + 30, late_days: 4 }
