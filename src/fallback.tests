// What a rider is told to catch if they miss their bus.
import calls { Edit }
import test_tabs
import server/scenarios { becomes_true }
import ../share/advice { LateDays }
import ../share/clock { at, date, minute }
import ./commutes { Details }
import ./departures
import ./goals
import ./helpers/screen {
  catch_the, no_bus, no_fallback, not_counting, or_else_catch, sign_of, warning_of,
}
import ./helpers/town { reporting, timetable, to_town }
import ./helpers/winter { Winter, or_quarter_to, play_missing_week, play_winter, winter_days }
import ./people { invited }
import ./reports

with scenarios, test_tabs

// The ten weekdays from November 30 to December 11.
fn roadworks() -> List<Text> { winter_days()[10..20] }

// The winter's commute also has an 08:00. Every ride took half an hour, but for the 07:45's on
// these days.
fn play_three_buses(late: List<Text>, scene: fn(Winter)) {
  play_winter(winter => {
    winter.report(late)
    winter.report_bus(winter.add_bus("42", "08:00"), "08:30", [], [])
    scene(winter)
  })
}

fn catch_half_past() -> Text { catch_the("7:30 AM 42", "8:20 AM", "40 of its 40") }

test "both screens end with the fallback, whose figures follow the reports that count" {
  play_three_buses(roadworks(), winter => {
    told = catch_half_past() + or_quarter_to("8:20 AM", "30 of its 40")
    expect winter.answer() == told

    ((bo, bo_id), left_open) = (invited("bo"), [winter.open_commute(), winter.ann.open_tab("/")])
    bo.send(reporting(winter.town.bus_ids[1], "2026-11-16", "never"))
    with_bo = catch_half_past() + or_quarter_to("8:20 AM", "29 of its 40")
    expect becomes_true(15s, () => left_open.all(tab => sign_of(tab) == with_bo))

    winter.town.organizer.send(Server.people.set_disabled(bo_id, true))
    expect becomes_true(15s, () => left_open.all(tab => sign_of(tab) == told))
  })
}

test "the fallback follows my deadline, and there's no such line without a bus to count on" {
  play_three_buses(roadworks(), winter => {
    tab = winter.open_commute()
    for (deadline, told) in [
      (
        "08:10",
        catch_the("7:30 AM 42", "8:10 AM", "40 of its 40")
          + or_quarter_to("8:10 AM", "0 of its 40"),
      ),
      ("08:35", catch_the("8:00 AM 42", "8:35 AM", "40 of its 40") + no_fallback("8:00 AM")),
      ("07:50", no_bus("7:50 AM", "late at most 2 days in 20")),
    ] {
      tab.type("I must arrive by", deadline)
      expect sign_of(tab) == told
      winter.save_goal(deadline, 2)
      expect winter.answer() == told
    }
  })
}

test "the fallback may be on another line, and goes by its share of late trips" {
  play_three_buses(roadworks(), winter => {
    nine = winter.add_bus("9", "07:55")
    for i, day in winter_days()[20..] {
      winter.ann.send(reporting(nine, day, if i < 4 { "08:35" } else { "08:15" }))
    }

    expect winter.answer()
      == catch_half_past()
        + or_else_catch("7:30 AM", "7:55 AM on line 9", "8:20 AM", "16 of its 20")

    to_late = Edit.of(reports.Arrival.at(at("08:15")), :at(at("08:35")))
    _ = winter.ann.send(Server.reports.update(nine, date("2026-12-18"), to_late))
    expect winter.answer() == catch_half_past() + or_quarter_to("8:20 AM", "30 of its 40")
  })
}

test "a bus that leaves in the same minute as the leading one isn't the fallback" {
  play_three_buses(roadworks(), winter => {
    winter.report_bus(winter.add_bus("9", "07:30"), "08:00", winter_days()[..3], [])
    expect winter.answer() == catch_half_past() + or_quarter_to("8:20 AM", "30 of its 40")
  })
}

test "the fallback leaves out days that are set aside, and buses that are retired" {
  play_three_buses(roadworks(), winter => {
    winter.set_aside("2026-11-30", "2026-12-11", "Roadworks")
    expect winter.answer()
      == catch_the("7:45 AM 42", "8:20 AM", "30 of its 30")
        + not_counting("10 trips")
        + or_else_catch("7:45 AM", "8:00 AM on line 42", "8:20 AM", "0 of its 30")

    winter.remove_first_range()
    winter.town.organizer.send(Server.departures.set_retired(winter.town.seen(1), true))
    expect winter.answer()
      == catch_half_past()
        + or_else_catch("7:30 AM", "8:00 AM on line 42", "8:20 AM", "0 of its 40")
  })
}

test "a slipping bus can be the fallback, below its warning" {
  play_three_buses(["2027-01-07", "2027-01-08"], winter => {
    expect winter.answer()
      == catch_half_past()
        + warning_of("7:45 AM on line 42", "8:20 AM", "38 of its 40", 2)
        + or_quarter_to("8:20 AM", "38 of its 40")
  })
}

test "a bus just after midnight is the fallback for one just before it" {
  play_winter(winter => {
    night = Winter { town: timetable([], Details { ..to_town, days: :daily }), ann: winter.ann }
    (before, after) = (night.add_bus("N1", "23:50"), night.add_bus("N1", "00:05"))
    for day in 4..=8 {
      night.ann.send(reporting(before, "2027-01-0{day}", "00:20"))
      night.ann.send(reporting(after, "2027-01-0{day}", if day <= 5 { "00:50" } else { "00:35" }))
    }

    winter.ann.send(Server.goals.forget(winter.town.id))
    night.save_goal("00:40", 2)
    expect night.answer()
      == catch_the("11:50 PM N1", "12:40 AM", "5 of its 5")
        + or_else_catch("11:50 PM", "12:05 AM on line N1", "12:40 AM", "3 of its 5")
  })
}

test "I'm not sent to a bus that leaves after I'm due, nor to one before its fifth trip" {
  play_winter(winter => {
    winter.report([])
    winter.report_bus(winter.add_bus("42", "08:21"), "08:51", [], [])
    nine = winter.add_bus("9", "07:55")
    for day in winter_days()[..4] { winter.ann.send(reporting(nine, day, "08:35")) }
    leading = catch_the("7:45 AM 42", "8:20 AM", "40 of its 40")
    expect winter.answer() == leading + no_fallback("7:45 AM")

    winter.ann.send(reporting(nine, "2027-01-08", "08:15"))
    expect winter.answer()
      == leading + or_else_catch("7:45 AM", "7:55 AM on line 9", "8:20 AM", "1 of its 5")
  })
}

// ## A bus that can't get me there

test "a bus that came on none of its recent trips is passed over, until one is corrected" {
  play_missing_week(winter => {
    or_eight = or_else_catch("7:30 AM", "8:00 AM on line 42", "8:20 AM", "0 of its 40")
    warning = warning_of("7:45 AM on line 42", "8:20 AM", "35 of its 40", 5)
    expect winter.answer() == catch_half_past() + or_eight
    winter.save_goal("08:20", 3)
    expect winter.answer() == catch_half_past() + warning + or_eight

    it_came = Edit.of(reports.Arrival.never_came, :at(at("08:35")))
    _ = winter.ann.send(Server.reports.update(winter.town.bus_ids[1], date("2027-01-04"), it_came))
    expect winter.answer() == catch_half_past() + warning + or_quarter_to("8:20 AM", "35 of its 40")
    winter.save_goal("08:20", 2)
    expect winter.answer() == catch_half_past() + or_quarter_to("8:20 AM", "35 of its 40")
  })
}

test "a trip that's set aside isn't one of the five on which the fallback has to have come" {
  play_missing_week(winter => {
    winter.set_aside("2027-01-08", "2027-01-08", "Snow")
    expect winter.answer()
      == catch_the("7:30 AM 42", "8:20 AM", "39 of its 39")
        + not_counting("1 trip")
        + or_quarter_to("8:20 AM", "35 of its 39")
  })
}

test "a bus that leaves in the minute that I'm due is passed over" {
  play_missing_week(winter => {
    winter.town.organizer.send(Server.departures.set_retired(winter.town.seen(2), true))
    (twenty_past, ten_to) = (winter.add_bus("42", "08:20"), winter.add_bus("42", "07:50"))
    for day in winter_days()[30..] { winter.ann.send(reporting(twenty_past, day, "08:50")) }
    for day in winter_days()[36..] { winter.ann.send(reporting(ten_to, day, "08:15")) }
    expect winter.answer() == catch_half_past() + no_fallback("7:30 AM")

    winter.save_goal("08:21", 2)
    expect winter.answer()
      == catch_the("7:30 AM 42", "8:21 AM", "40 of its 40")
        + or_else_catch("7:30 AM", "8:20 AM on line 42", "8:21 AM", "0 of its 10")
  })
}

// ## The line's words, which these tests spell out

test "the line names the bus that I'd miss, since a warning above it may name another" {
  play_winter(winter => {
    winter.report(["2027-01-07", "2027-01-08"])
    winter.report_bus(winter.add_bus("42", "08:00"), "08:21", [], [])
    expect winter.answer()
      == catch_half_past()
        + warning_of("7:45 AM on line 42", "8:20 AM", "38 of its 40", 2)
        + " / If you miss the 7:30 AM, catch the 7:45 AM on line 42. "
        + "It got there by 8:20 AM on 38 of its 40 trips."
  })
}

test "the line doesn't say that there's no later bus when one is passed over" {
  play_missing_week(winter => {
    winter.town.organizer.send(Server.departures.set_retired(winter.town.seen(2), true))
    expect winter.answer()
      == catch_half_past() + " / If you miss the 7:30 AM, we can't recommend a later bus."
  })
}

// Ann is due at 08:20.
table Slot    | line: Str | leaves: Str | shown: Str {
  half_past   | "42"      | "07:30"     | "7:30 AM"
  quarter_to  | "42"      | "07:45"     | "7:45 AM"
  eight       | "9"       | "08:00"     | "8:00 AM"
  twenty_past | "42"      | "08:20"     | "8:20 AM"
}

table Ride | arrives: Str {
  on_time  | "08:15"
  late     | "08:35"
  missing  | "never"
}

// Seven trips, oldest first, or just four of them.
data Record { rides: [Ride; 7], is_new: Bool }

// The 08:20 can't have arrived on time.
fn Record.rides_of(self, slot: Slot) -> List<Ride> {
  @rides[..if @is_new { 4 } else { 7 }].map(ride => {
    if slot is :twenty_past and ride is :on_time { Ride.late } else { ride }
  })
}

// The rule in NOTES.md, with none of the page's functions.
fn line_after_missing(missed: Slot, records: [Record]) -> Text {
  var line = "If you miss the {missed.shown}, we can't recommend a later bus."
  var most_on_time = -1
  for slot in Slot.all {
    rides = records[Int(slot)].rides_of(slot)
    if not (missed.leaves < slot.leaves < "08:20") or rides.size < 5 { continue }
    on_time = rides.count(ride => ride is :on_time)
    if on_time <= most_on_time or rides[2..].all(ride => ride is :missing) { continue }
    most_on_time = on_time
    line = "If you miss the {missed.shown}, catch the {slot.shown} on line {slot.line}. "
      + "It got there by 8:20 AM on {on_time} of its 7 trips."
  }

  line
}

test "whatever the records, an answer ends by naming its own bus, and what to do if I miss that" (
  later: [Record; 3],
  late_days: LateDays,
) {
  set_time_limit(5m)

  // The 07:30 was always on time, so there's always a bus to catch.
  records = [Record { rides: [:on_time; 7], is_new: false }, later[0], later[1], later[2]]
  play_winter(winter => {
    winter.save_goal("08:20", late_days)
    for slot in Slot.all {
      id = winter.town.bus_ids.get(Int(slot)) else winter.add_bus(slot.line, slot.leaves)
      for i, ride in records[Int(slot)].rides_of(slot) {
        winter.ann.send(reporting(id, winter_days()[i], ride.arrives))
      }
    }

    told = winter.answer()
    leading = Slot.all.first_where(slot => told.starts_with("Catch the / {slot.shown}"))
      else panic("no bus leads")

    expect told.ends_with(" / {line_after_missing(leading, records)}")
  })
}
