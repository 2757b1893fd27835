// “Add a departure”, which holds what the organizer left in it, whatever happens to the timetable.
import calls { Edit, Seen }
import test_tabs { BrowserTab, css, role }
import server/scenarios { TestClient, becomes_true, wait }
import ../share/clock { at }
import ./departures { Schedule }
import ./helpers/screen { rows_of }
import ./helpers/town { Timetable, leaving_at, timetable }
import ./main { play }
import ./people { invited }

with scenarios, test_tabs

// What “Add a departure” shows.
fn new_departure_in(tab: BrowserTab) -> List<Text> {
  ["line", "leaves", "due"].map(name => tab.value(css("input[name={name}]")))
}

test "an organizer enters departures, which are listed by time" {
  play(() => {
    town = timetable(["08:00"])
    tab = town.organizer.open_tab("/timetable/{town.id}")
    expect tab.value(role(:field, "Line")) == "42" and not tab.is_visible("Delete commute")
    tab.type(role(:field, "Line"), "X1")
    tab.type(role(:field, "Leaves"), "07:40")
    tab.type("Due to arrive", "07:05")
    tab.click("Add departure")
    expect tab.is_visible("A bus has to be due after it leaves, and within six hours.")

    tab.type("Due to arrive", "08:05")
    tab.click("Add departure")
    expect rows_of(tab) == ["7:40 AM X1 8:05 AM Running", "8:00 AM 42 8:30 AM Running"]
    expect tab.value(role(:field, "Line")) == "X1" and tab.value("Due to arrive") == ""
  })
}

fn line_offered_by(town: Timetable) -> Text {
  copy new_departure_in(town.organizer.open_tab("/timetable/{town.id}"))[0]
}

test "the form opens with the line of the departure that was last added or moved" {
  play(() => {
    town = timetable(["07:30"])
    nine = Schedule { ..leaving_at("07:00"), line: "9" }
    _ = town.organizer.send(Server.departures.add(town.id, nine))
    expect line_offered_by(town) == "9"

    slower = Schedule { ..leaving_at("07:30"), due: at("08:05") }
    for (was, edited, line) in [
      (leaving_at("07:30"), copy slower, "9"),
      (copy slower, leaving_at("07:35"), "42"),
    ] {
      _ = town.organizer.send(Server.departures.update(town.bus_ids[0], Edit.of(was, edited)))
      expect line_offered_by(town) == line
    }
  })
}

test "a half-filled departure keeps its line when a bus is added or corrected" {
  play(() => {
    (town, (bo, _)) = (timetable(["07:30", "07:45", "08:00"]), invited("bo", :organizer))
    tab = town.organizer.open_tab("/timetable/{town.id}")
    tab.type(role(:field, "Leaves"), "08:30")
    tab.type("Due to arrive", "09:00")
    _ = bo.send(Server.departures.add(town.id, Schedule { ..leaving_at("08:20"), line: "9" }))
    expect becomes_true(15s, () => rows_of(tab).size == 4)
    expect new_departure_in(tab) == ["42", "08:30", "09:00"]

    wait(1s)
    tab.click("Add departure")
    expect rows_of(tab)[4] == "8:30 AM 42 9:00 AM Running"
    expect new_departure_in(tab) == ["42", "", ""]

    tab.type(role(:field, "Leaves"), "08:45")
    tab.type("Due to arrive", "09:15")
    tab.click("Change the 8:20 AM on line 9")
    tab.click("Edit")
    tab.type(role(:field, "Leaves"), "08:21")
    tab.click("Save")
    tab.click("Add departure")
    expect rows_of(tab)[3..]
      == ["8:21 AM 9 8:50 AM Running", "8:30 AM 42 9:00 AM Running", "8:45 AM 42 9:15 AM Running"]
  })
}

// ## Any changes to the timetable, and leaving the screen

table Line | text: Str {
  usual    | "42"
  nine     | "9"
  express  | "X1"
}

// The first three are the organizer's own. The rest are a colleague's, on the last bus to leave.
type Step =
  | type_line(Line)
  | type_times
  | send
  | add(Line)
  | rename(Line)
  | move
  | retire_or_restore
  | delete

// `time` is one that no bus has yet.
fn change_timetable(colleague: TestClient, commute_id: Str, step: Step, time: Str) {
  if step is :add(line) {
    schedule = Schedule { ..leaving_at(time), line: line.text }
    _ = colleague.send(Server.departures.add(commute_id, schedule))
    return
  }

  bus = copy colleague.send(Server.departures.list(commute_id)).last() else return
  edited = match step {
    :rename(line) => Schedule { ..bus.schedule, line: line.text }
    :move => Schedule { ..leaving_at(time), line: bus.schedule.line }
    :retire_or_restore =>
      return colleague.send(Server.departures.set_retired(Seen.of(bus), not bus.is_retired))
    else => return colleague.send(Server.departures.delete(Seen.of(bus)))
  }

  _ = colleague.send(Server.departures.update(bus.id, Edit.of(bus.schedule, edited)))
}

fn type_times(tab: BrowserTab, leaves: Str, due: Str) {
  tab.type(css("input[name=leaves]"), leaves)
  tab.type(css("input[name=due]"), due)
}

fn schedules_of(town: Timetable) -> List<Schedule> {
  town.organizer.send(Server.departures.list(town.id)).map(bus => copy bus.schedule)
}

test "a departure is saved as it was filled in, whatever happens to the timetable meanwhile" (
  starts_empty: Bool,
  steps: [Step; 12],
) {
  set_time_limit(5m)
  play(() => {
    town = if starts_empty { timetable([]) } else { timetable(["07:30"]) }
    ((colleague, _), tab) =
      (invited("bo", :organizer), town.organizer.open_tab("/timetable/{town.id}"))
    var line: Text = if starts_empty { "" } else { "42" }
    var leaves = "", due = ""
    for i, step in steps {
      match step {
        :type_line(typed) => {
          line = typed.text
          tab.type(css("input[name=line]"), line)
        }
        :type_times => {
          leaves = "08:{10 + i}"
          due = "09:{10 + i}"
          type_times(tab, leaves, due)
        }
        :send => if not (line.is_empty() or leaves.is_empty()) {
          tab.click("Add departure")
          expect schedules_of(town).has(Schedule { line, leaves: at(leaves), due: at(due) })
          expect tab.is_focused(css("input[name=leaves]"))
          leaves = ""
          due = ""
        }
        else => change_timetable(colleague, town.id, step, "08:{10 + i}")
      }

      wait(2s)
      expect new_departure_in(tab) == [line, leaves, due]
    }
  })
}

type When = not_at_all | before_typing | after_typing

test "times that are put back after leaving the screen are never beside another line" {
  (is_reloaded, nine_is_added) = (each(false, true), each(When.all))
  play(() => {
    (town, (colleague, _)) = (timetable(["07:30"]), invited("bo", :organizer))
    tab = town.organizer.open_tab("/timetable/{town.id}")
    if nine_is_added is :before_typing {
      change_timetable(colleague, town.id, :add(:nine), "08:20")
    }

    wait(2s)
    type_times(tab, "08:30", "09:00")
    if not is_reloaded { tab.click("My reports") }
    if nine_is_added is :after_typing { change_timetable(colleague, town.id, :add(:nine), "08:20") }
    wait(2s)
    if is_reloaded { tab.reload() } else { tab.back() }
    wait(2s)
    expected: List<Text> = if nine_is_added is :not_at_all {
      ["42", "08:30", "09:00"]
    } else {
      ["9", "", ""]
    }

    expect new_departure_in(tab) == expected
  })
}

test "the next departure's times last through a reload, or are quoted if I've changed line" {
  line = each("42", "X1")
  play(() => {
    town = timetable(["07:30"])
    tab = town.organizer.open_tab("/timetable/{town.id}")
    tab.type(css("input[name=line]"), line)
    type_times(tab, "08:30", "09:00")
    tab.press("enter")
    expect new_departure_in(tab) == [line, "", ""] and tab.count(css("#notices > *")) == 0

    type_times(tab, "08:45", "09:15")
    tab.reload()
    if line == "42" {
      expect new_departure_in(tab) == ["42", "08:45", "09:15"]
    } else {
      expect new_departure_in(tab) == ["X1", "", ""]
      expect tab.texts(css("#notices > *"))[0].contains("You had typed: “08:45 09:15”")
    }
  })
}
