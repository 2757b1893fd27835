// Plays drawn histories on the server and on plain lists, and compares what riders can read. The
// lists follow NOTES.md, and use none of the server's functions.
import calls { Edit, ExportCall, Seen }
import time
import server/scenarios { TestClient, kill, start }
import ../share/advice { Goal }
import ../share/clock { date }
import ../share/figures { Bus }
import ../share/ranges { Range }
import ../share/trips { Outcome, Trip }
import ./account { signed_in }
import ./commutes { Details }
import ./departures { Departure, Schedule }
import ./goals
import ./helpers/town { reports_by, setting_aside, to_town }
import ./main { play }
import ./people { invited }
import ./records
import ./reports { Arrival, Report }
import ./set_aside

with scenarios

// ## What's drawn
// There are few of each thing, so that steps often meet. It's 09:00 UTC on Monday, March 1.

type Rider = ann | bo | cy
type Route = inbound | outbound

table Zone | title: Str        | minute_now: Int {
  utc      | "UTC"             | 9 * 60
  azores   | "Atlantic/Azores" | 8 * 60
}

// Two slots with the same `bus` are one line at one time.
table Slot         | line: Str    | leaves: Int  | bus: Int {
  early            | "X1"         | 7 * 60 + 45  | 0
  early_respelled  | "x1"         | 7 * 60 + 45  | 0
  early_pasted     | "X\u{200B}1" | 7 * 60 + 45  | 0
  early_other_line | "42"         | 7 * 60 + 45  | 1
  later            | "X1"         | 8 * 60 + 20  | 2
  night            | "X1"         | 23 * 60 + 50 | 3
  after_midnight   | "X1"         | 5            | 4
}

// `offset` is how many days after today it is.
table Day  | text: Str    | is_weekday: Bool | follows_weekday: Bool | offset: Int {
  friday   | "2027-02-26" | true             | true                  | -3
  today    | "2027-03-01" | true             | false                 | 0
  oldest   | "2026-12-01" | true             | true                  | -90
  saturday | "2027-02-27" | false            | true                  | -2
  sunday   | "2027-02-28" | false            | false                 | -1
}

// From best to worst. `minutes` is how long after the bus leaves this can be known.
table Ride | minutes: Int {
  quick    | 10
  slow     | 50
  longest  | 360
  missing  | 0
}

// Chooses one of the departures, reports or ranges that there are.
type Pick = Int where 0 <= it < 12

type Step =
  | report(Rider, Pick, Day, Ride)
  | report_same_trip(Rider, Pick, Ride)
  | correct(Rider, Pick, Ride)
  | withdraw(Rider, Pick)
  | add_bus(Route, Slot)
  | edit_bus(Pick, Slot)
  | retire_or_restore(Pick)
  | delete_bus(Pick)
  | change_zone(Route, Zone)
  | set_goal(Rider, Route, Goal?)
  | set_disabled(Rider, Bool)
  | add_range(Route, Day, Day)
  | remove_range(Pick)

// A drawn list would often be too short for its steps to meet.
type History = [Step; 52]

// ## The plain lists

data PlainCommute { id: Text, zone: Zone }
data PlainBus { id: Text, route: Route, slot: Slot, is_retired: Bool = false }
data PlainReport { rider: Rider, bus_id: Text, day: Day, ride: Ride }
data PlainRange { id: Text, route: Route, first: Day, last: Day }

data World {
  organizer: TestClient,
  riders: List<TestClient>,
  rider_ids: List<Text>,
  commutes: List<PlainCommute>,
  buses: List<PlainBus> = [],
  reports: List<PlainReport> = [],
  goals: Map<(Rider, Route), Goal> = Map(),
  disabled: List<Rider> = [],
  ranges: List<PlainRange> = [],
}

fn World.bus(self, id: Str) -> PlainBus {
  @buses.first_where(bus => bus.id == id) else panic("no such bus")
}

fn World.is_reported(self, bus: PlainBus) -> Bool { @reports.any(it => it.bus_id == bus.id) }

fn World.has_twin(self, bus: PlainBus) -> Bool {
  others = @buses.filter(it => it.id != bus.id and it.route == bus.route and not it.is_retired)
  not bus.is_retired and others.any(it => it.slot.bus == bus.slot.bus)
}

fn World.has_happened(self, report: PlainReport) -> Bool {
  bus = @bus(report.bus_id)
  report.day is not :today
    or bus.slot.leaves + report.ride.minutes <= @commutes[Int(bus.route)].zone.minute_now
}

// Where this rider's report of this bus and day is.
fn World.position_of(self, report: PlainReport) -> Int? {
  @reports.find_where(it => PlainReport { ..it, ride: report.ride } == report)
}

fn World.is_set_aside(self, route: Route, offset: Int) -> Bool {
  @ranges.any(it => it.route == route and it.first.offset <= offset <= it.last.offset)
}

// A bus after midnight belongs to the day before its date.
fn World.is_on_day_set_aside(self, report: PlainReport) -> Bool {
  bus = @bus(report.bus_id)
  @is_set_aside(bus.route, report.day.offset - if bus.slot is :after_midnight { 1 } else { 0 })
}

fn trips_from(reported: [PlainReport], bus: PlainBus) -> List<Trip> {
  Day.all.sorted_by(day => date(day.text)).filter_map(day => {
    rides = reported.filter(it => it.bus_id == bus.id and it.day == day).map(it => it.ride)
    worst = try rides.max_by(ride => Int(ride))
    outcome: Outcome = if worst is :missing { :never_came } else { :arrived(worst.minutes) }
    some(Trip { day: date(day.text), outcome, report_count: rides.size })
  })
}

fn World.record_of(self, bus: PlainBus) -> Bus {
  shown = @reports.filter(it => not @disabled.has(it.rider))
  Bus {
    id: bus.id,
    line: bus.slot.line,
    leaves: bus.slot.leaves,
    scheduled_ride: 30,
    trips: trips_from(shown.filter(it => not @is_on_day_set_aside(it)), bus),
    set_aside_trips: trips_from(shown.filter(it => @is_on_day_set_aside(it)), bus),
  }
}

fn World.running_on(self, route: Route) -> List<Bus> {
  running = @buses.filter(bus => bus.route == route and not bus.is_retired)
  running.sorted_by(bus => bus.slot.leaves).map(bus => @record_of(bus))
}

fn World.ranges_on(self, route: Route) -> List<Range> {
  @ranges.filter(it => it.route == route).sorted_by(it => it.first.offset).map(it => it.shown())
}

// ## What the calls take

fn PlainRange.shown(self) -> Range {
  Range { id: @id, first: date(@first.text), last: date(@last.text), reason: "Snow" }
}

fn on_clock(minute: Int) -> time.TimeOfDay {
  time.TimeOfDay.from_ms_since_midnight(minute * 60_000)
}

fn Zone.details(self) -> Details { Details { ..to_town, zone: @title } }

fn Slot.schedule(self) -> Schedule {
  Schedule { line: @line, leaves: on_clock(@leaves), due: on_clock(@leaves + 30) }
}

fn World.seen(self, bus: PlainBus) -> Seen<Departure> {
  PlainBus { id, slot, is_retired, .. } = bus
  Seen.of(Departure { id, schedule: slot.schedule(), is_retired, is_reported: @is_reported(bus) })
}

fn World.as_sent(self, report: PlainReport) -> Report {
  arrives = on_clock(@bus(report.bus_id).slot.leaves + report.ride.minutes)
  arrival: Arrival = if report.ride is :missing { :never_came } else { :at(arrives) }
  Report { departure_id: report.bus_id, day: date(report.day.text), arrival }
}

// Sends a call, which has to work if it's allowed, and otherwise be refused with a reason.
fn attempt<T: Owned>(client: TestClient, call: ExportCall<T>, is_allowed: Bool) -> T? {
  reply = client.send(call) catch e {
    expect not is_allowed and e.kind is :invalid | :not_found
    return none
  }

  expect is_allowed
  some(reply)
}

fn picked<T: Copy>(items: [T], pick: Pick) -> T? {
  if items.is_empty() { none } else { some(items[pick % items.size]) }
}

// ## The steps

fn World.take_step(edit self, step: Step) {
  match step {
    :report(rider, _, _, _)
      | :report_same_trip(rider, _, _)
      | :correct(rider, _, _)
      | :withdraw(rider, _)
      | :set_goal(rider, _, _) => @let_in(rider)
    else => {}
  }

  match step {
    :report(rider, pick, day, ride) => if picked(@buses, pick) is some(bus) {
      @report(PlainReport { rider, bus_id: bus.id, day, ride })
    }
    :report_same_trip(rider, pick, ride) => if picked(@reports, pick) is some(earlier) {
      @report(PlainReport { ..earlier, rider, ride })
    }
    :correct(rider, pick, ride) => if picked(@reports, pick) is some(earlier) {
      @correct(PlainReport { ..earlier, rider }, ride)
    }
    :withdraw(rider, pick) => if picked(@reports, pick) is some(earlier) {
      @withdraw(PlainReport { ..earlier, rider })
    }
    :add_bus(route, slot) => @add_bus(PlainBus { id: "", route, slot })
    :edit_bus(pick, slot) => if picked(@buses, pick) is some(bus) { @edit_bus(bus, slot) }
    :retire_or_restore(pick) => if picked(@buses, pick) is some(bus) { @retire_or_restore(bus) }
    :delete_bus(pick) => if picked(@buses, pick) is some(bus) { @delete_bus(bus) }
    :change_zone(route, zone) => @change_zone(route, zone)
    :set_goal(rider, route, goal) => @set_goal(rider, route, goal)
    :set_disabled(rider, is_disabled) => @set_disabled(rider, is_disabled)
    :add_range(route, first, last) => @add_range(PlainRange { id: "", route, first, last })
    :remove_range(pick) => if picked(@ranges, pick) is some(range) { @remove_range(range) }
  }
}

// A disabled rider can't make a call, so they're enabled when it's their turn.
fn World.let_in(edit self, rider: Rider) {
  if @disabled.has(rider) { @set_disabled(rider, false) }
}

fn World.set_disabled(edit self, rider: Rider, is_disabled: Bool) {
  @organizer.send(Server.people.set_disabled(@rider_ids[Int(rider)], is_disabled))
  if is_disabled {
    @disabled.push(rider)
  } else if @disabled.has(rider) {
    @disabled.retain(it => it != rider)
    @riders[Int(rider)] = signed_in(rider.name)
  }
}

fn World.report(edit self, report: PlainReport) {
  is_night_bus = @bus(report.bus_id).slot is :after_midnight
  does_run = if is_night_bus { report.day.follows_weekday } else { report.day.is_weekday }
  is_allowed = does_run
    and @has_happened(report)
    and not @bus(report.bus_id).is_retired
    and @position_of(report) is none
  _ = attempt(@riders[Int(report.rider)], Server.reports.add(@as_sent(report)), is_allowed)
  if is_allowed { @reports.push(report) }
}

// The rider's own report of that trip. If they have none, they try to pass another's off as theirs.
fn World.own_version(self, report: PlainReport) -> PlainReport {
  if @position_of(report) is some(position) { @reports[position] } else { report }
}

fn World.correct(edit self, report: PlainReport, ride: Ride) {
  (was, corrected) = (@as_sent(@own_version(report)), PlainReport { ..report, ride })
  change = Edit.of(was.arrival, @as_sent(corrected).arrival)
  is_allowed = @position_of(report) is not none and @has_happened(corrected)
  call = Server.reports.update(was.departure_id, was.day, change)
  _ = attempt(@riders[Int(report.rider)], call, is_allowed)
  if is_allowed and @position_of(report) is some(position) { @reports[position] = corrected }
}

fn World.withdraw(edit self, report: PlainReport) {
  own = @own_version(report)
  call = Server.reports.delete(Seen.of(@as_sent(own)))
  _ = attempt(@riders[Int(report.rider)], call, @reports.has(own))
  @reports.retain(it => it != own)
}

fn World.add_bus(edit self, bus: PlainBus) {
  call = Server.departures.add(@commutes[Int(bus.route)].id, bus.slot.schedule())
  if attempt(@organizer, call, not @has_twin(bus)) is some(id) {
    @buses.push(PlainBus { ..bus, id })
  }
}

fn World.edit_bus(edit self, bus: PlainBus, slot: Slot) {
  edited = PlainBus { ..bus, slot }
  is_allowed = not @has_twin(edited) and (slot.leaves == bus.slot.leaves or not @is_reported(bus))
  change = Edit.of(bus.slot.schedule(), slot.schedule())
  _ = attempt(@organizer, Server.departures.update(bus.id, change), is_allowed)
  if not is_allowed { return }
  if slot.leaves == bus.slot.leaves { return @put_bus(edited) }

  // At another time it's a new departure.
  listed = @organizer.send(Server.departures.list(@commutes[Int(bus.route)].id))
  new_ids = listed.map(it => copy it.id).filter(id => not @buses.any(it => it.id == id))
  expect new_ids.size == 1
  @buses.retain(it => it != bus)
  @buses.push(PlainBus { ..edited, id: new_ids[0] })
}

fn World.retire_or_restore(edit self, bus: PlainBus) {
  edited = PlainBus { ..bus, is_retired: not bus.is_retired }
  is_allowed = not @has_twin(edited)
  _ = attempt(@organizer, Server.departures.set_retired(@seen(bus), edited.is_retired), is_allowed)
  if is_allowed { @put_bus(edited) }
}

fn World.put_bus(edit self, edited: PlainBus) {
  for edit bus in @buses {
    if bus.id == edited.id { bus = edited }
  }
}

fn World.delete_bus(edit self, bus: PlainBus) {
  is_allowed = not @is_reported(bus)
  _ = attempt(@organizer, Server.departures.delete(@seen(bus)), is_allowed)
  if is_allowed { @buses.retain(it => it != bus) }
}

fn World.change_zone(edit self, route: Route, zone: Zone) {
  was = copy @commutes[Int(route)]
  @commutes[Int(route)].zone = zone
  is_allowed = @reports.all(report => @has_happened(report))
  change = Edit.of(was.zone.details(), zone.details())
  _ = attempt(@organizer, Server.commutes.update(was.id, change), is_allowed)
  if not is_allowed { @commutes[Int(route)] = was }
}

fn World.set_goal(edit self, rider: Rider, route: Route, goal: Goal?) {
  (client, id) = (@riders[Int(rider)], @commutes[Int(route)].id)
  if goal is some(usual) {
    client.send(Server.goals.save(id, usual))
    @goals[(rider, route)] = usual
  } else {
    client.send(Server.goals.forget(id))
    _ = @goals.swap_remove((rider, route))
  }
}

fn World.add_range(edit self, range: PlainRange) {
  offsets = List.filled_by(91, i => -i).filter(it => range.first.offset <= it <= range.last.offset)
  is_allowed = not offsets.is_empty() and not offsets.any(it => @is_set_aside(range.route, it))
  call = setting_aside(@commutes[Int(range.route)].id, range.first.text, range.last.text, "Snow")
  if attempt(@organizer, call, is_allowed) is some(id) { @ranges.push(PlainRange { ..range, id }) }
}

fn World.remove_range(edit self, range: PlainRange) {
  @organizer.send(Server.set_aside.remove(@commutes[Int(range.route)].id, Seen.of(range.shown())))
  @ranges.retain(it => it != range)
}

// ## The comparisons

fn World.expect_same_records(self) {
  for route in Route.all {
    shown = @organizer.send(Server.records.of_commute(@commutes[Int(route)].id))
    expect shown.buses == @running_on(route) and shown.facts.ranges == @ranges_on(route)
  }
}

fn World.expect_same_for(self, rider: Rider) {
  client = @riders[Int(rider)]
  for bus in @buses {
    shown = client.send(Server.records.of_bus(bus.id))
    expect shown.bus == @record_of(bus) and shown.is_retired == bus.is_retired
    expect shown.facts.commute.id == @commutes[Int(bus.route)].id
    expect shown.facts.ranges == @ranges_on(bus.route)
  }

  for route in Route.all {
    id = @commutes[Int(route)].id
    expect client.send(Server.records.days_set_aside(id)) == @ranges_on(route)
    expect client.send(Server.records.commute_facts(id)).ranges == @ranges_on(route)
  }

  running = Route.all.map(route => @running_on(route))
  expect client.send(Server.records.summaries()).map(it => (it.bus_count, it.trip_count))
    == running.map(buses => (buses.size, buses.sum(bus => bus.trips.size)))

  own = @reports.filter(it => it.rider == rider).map(it => @as_sent(it))
  listed = reports_by(client)
  expect listed.size == own.size and own.all(report => listed.has(report))
  times = listed.map(it => (it.day, @bus(it.departure_id).slot.leaves))
  expect times == times.sorted().reversed()

  usuals = Route.all.filter_map(route => some((try @goals.get((rider, route)), @running_on(route))))
  expect client.send(Server.goals.mine()).map(it => (it.goal, it.buses)) == usuals
}

// Both commutes have a bus of the same line at the same time, and three riders were on one trip.
// Friday night's bus has been reported.
const opening: List<Step> = [
  :add_bus(:inbound, :later),
  :add_bus(:outbound, :early),
  :add_bus(:inbound, :early),
  :report(:ann, 0, :today, :quick),
  :report(:ann, 1, :friday, :slow),
  :report(:bo, 1, :friday, :missing),
  :report(:cy, 1, :friday, :quick),
  :add_bus(:outbound, :after_midnight),
  :report(:bo, 3, :saturday, :slow),
]

test "after any history, a record leaves out just the disabled riders and the days set aside" (
  history: History,
) {
  set_time_limit(5m)
  play(() => {
    organizer = signed_in("admin")
    added = Route.all.map(_ => {
      PlainCommute { id: organizer.send(Server.commutes.add(Zone.utc.details())), zone: :utc }
    })

    accounts = Rider.all.map(it => invited(it.name))
    var world = World {
      organizer,
      riders: accounts.map(it => it.0),
      rider_ids: accounts.map(it => it.1),
      commutes: added,
    }

    for step in opening + history[..] {
      world.take_step(step)
      world.expect_same_records()
    }

    for rider in Rider.all.filter(it => not world.disabled.has(it)) { world.expect_same_for(rider) }
    kill()
    start([])
    for rider in Rider.all {
      world.let_in(rider)
      world.expect_same_for(rider)
    }
  })
}
