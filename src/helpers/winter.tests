// The scene for a disruption: a commute with eight weeks behind it, and a rider with a goal.
import calls { Seen }
import test_tabs { BrowserTab }
import server/scenarios { TestClient }
import ../../share/advice { LateDays }
import ../../share/clock { date }
import ../account { joined }
import ../commutes { Details }
import ../departures { Schedule }
import ../main { install }
import ../set_aside { Reason }
import ./clocks { start_on }
import ./screen { or_else_catch, sign_of }
import ./town {
  Timetable, daily_in, leaving_at, ranges_seen_by, reporting, saving_goal, setting_aside, timetable,
  to_town,
}

// The 40 weekdays before Monday, January 11.
pub fn winter_days() -> List<Text> {
  days = date("2026-11-16").through(date("2027-01-08"))
  days.filter(day => day.weekday() <= 5).map(day => "{day}")
}

// A commute, and Ann, who rides it.
pub data Winter { town: Timetable, ann: TestClient }

// The commute has a 07:30 and a 07:45, on weekdays.
pub fn play_winter(scene: fn(Winter)) { play_on(["07:30", "07:45"], to_town, scene) }

// The commute has these buses, on every day of the week.
pub fn play_daily(times: [Str], scene: fn(Winter)) { play_on(times, daily_in("UTC"), scene) }

// It's noon on Monday, January 11. Ann is due at 08:20, and accepts 2 late days in twenty.
fn play_on(times: [Str], details: Details, scene: fn(Winter)) {
  install(() => {
    start_on("2027-01-11", "12:00")
    winter = Winter { town: timetable(times, details), ann: joined("ann") }
    winter.save_goal("08:20", 2)
    scene(winter)
  })
}

// The 07:45 never came in the last week, and the 08:00 always arrived at 08:21.
pub fn play_missing_week(scene: fn(Winter)) {
  play_winter(winter => {
    winter.report_bus(winter.town.bus_ids[0], "08:00", [], [])
    winter.report_bus(winter.town.bus_ids[1], "08:15", [], winter_days()[35..])
    winter.report_bus(winter.add_bus("42", "08:00"), "08:21", [], [])
    scene(winter)
  })
}

pub fn Winter.save_goal(self, deadline: Str, late_days: LateDays) {
  @ann.send(saving_goal(@town.id, deadline, late_days))
}

// Returns the new bus's id, which isn't added to `town.bus_ids`.
pub fn Winter.add_bus(self, line: Str, leaves: Str) -> Text {
  @town.organizer.send(Server.departures.add(@town.id, Schedule { ..leaving_at(leaves), line }))
}

// Ann reports these days as late, at 08:35, or as missed, and then the other days as `usually`.
pub fn Winter.report_bus(self, bus_id: Str, usually: Str, late: [Text], missed: [Text]) {
  for day in late { @ann.send(reporting(bus_id, day, "08:35")) }
  for day in missed { @ann.send(reporting(bus_id, day, "never")) }
  for day in winter_days() {
    if not (late.has(day) or missed.has(day)) { @ann.send(reporting(bus_id, day, usually)) }
  }
}

// The 07:30 was always on time, and so was the 07:45 but for these days.
pub fn Winter.report(self, late: List<Text>) {
  @report_bus(@town.bus_ids[0], "08:00", [], [])
  @report_bus(@town.bus_ids[1], "08:15", late, [])
}

// Ann reports these arrivals of a daily bus, on the days up to yesterday.
pub fn Winter.report_lately(self, bus_id: Str, arrivals: [Text]) {
  for i, arrives in arrivals {
    day = date("2027-01-11").plus_days(i - arrivals.size) else panic("not a day")
    @ann.send(reporting(bus_id, "{day}", arrives))
  }
}

pub fn Winter.set_aside(self, first: Str, last: Str, reason: Reason) {
  _ = @town.organizer.send(setting_aside(@town.id, first, last, reason))
}

pub fn Winter.remove_first_range(self) {
  earliest = Seen.of(ranges_seen_by(@town.organizer, @town.id)[0])
  @town.organizer.send(Server.set_aside.remove(@town.id, earliest))
}

pub fn Winter.open_commute(self) -> BrowserTab { @ann.open_tab("/commutes/{@town.id}") }

// The commute's screen and the first screen have to agree.
pub fn Winter.answer(self) -> Text {
  (commute, first) = (@open_commute(), @ann.open_tab("/"))
  told = sign_of(commute)
  expect sign_of(first) == told
  commute.close()
  first.close()
  told
}

// The last line of the answer, when the 07:30 leads and the 07:45 is its fallback.
pub fn or_quarter_to(deadline: Str, record: Str) -> Text {
  or_else_catch("7:30 AM", "7:45 AM on line 42", deadline, record)
}
