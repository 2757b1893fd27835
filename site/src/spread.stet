// Where things go in the chart. Its times are minutes from the midnight before the timetable's day,
// and run on past the next one. The rows and axes don't depend on the deadline, so they stay still
// while it's dragged.
import ../../share/clock { Minute }
import ../../share/figures { Bus }
import ../../share/trips { Trip }

// Buses that leave more minutes apart than this get separate axes, so that their dots have room.
const group_span = 120

// An arrival this many minutes after a bus is expected doesn't stretch the axis any further.
const longest_drawn_delay = 45

// Dots that are closer than this, in percent of the axis, would overlap.
const dot_width = 1.2

// A recent trip's dot is larger, and has to stand clear even on a narrow phone.
const recent_dot_width = 5.5

pub data Row { bus: Bus, start: Int }
pub data Axis { first: Int, last: Int, step: Int }
pub data Group { axis: Axis, rows: List<Row> }

// `lane` counts from 0 on its strip's middle line, in both directions.
pub data Dot { trip: Trip, minute: Int, lane: Int }

// The recent trips have a strip of their own, so that no pile of older dots can bury them. One that
// never came is at the end of the axis. The older ones are only those that arrived.
pub data Strips { recent: List<Dot>, older: List<Dot> }

pub fn Row.new(bus: Bus) -> Row { Row { bus, start: clock.place_in_day(bus.leaves) } }

// Where the deadline is for this bus, whose arrivals after that are late.
pub fn Row.place_of(self, deadline: Minute) -> Int {
  @start + clock.minutes_allowed(@bus.leaves, deadline)
}

// Where the deadline's flag is. That's on the axis if it shows that time of day.
pub fn Group.place_of(self, deadline: Minute) -> Int {
  next = @axis.first + clock.wrapped(deadline - @axis.first)
  if @axis.has(next) { next } else { @rows[0].place_of(deadline) }
}

pub fn Row.due(self) -> Int { @start + @bus.scheduled_ride }

fn Row.arrivals(self) -> List<Int> {
  @bus.trips.filter_map(trip => trip.outcome.minutes().map(ride => @start + ride))
}

// When it's due, or its middle arrival if that's later and there are enough to go by.
fn Row.expected(self) -> Int {
  arrivals = @arrivals().sorted()
  if arrivals.size < figures.fewest_trips { return @due() }
  max(@due(), arrivals[arrivals.size / 2])
}

pub fn Axis.has(self, minute: Int) -> Bool { @first <= minute <= @last }

// A time that's off the axis is put at its end.
pub fn Axis.percent(self, minute: Int) -> F64 {
  F64(minute.clamp(@first, @last) - @first) * 100.0 / F64(@last - @first)
}

// The times to label. The two ends have none, since it would hang over the edge.
pub fn Axis.ticks(self) -> List<Int> {
  List.filled_by((@last - @first) / @step - 1, i => @first + (i + 1) * @step)
}

pub fn groups(buses: [Bus]) -> List<Group> {
  rows = buses.map(bus => Row(bus))
  var runs = List<List<Row>>()
  for row in rows.sorted_by(it => it.start) {
    is_near = runs.last() is some(run) and row.start - run[0].start <= group_span
    if is_near { runs[runs.size - 1].push(row) } else { runs.push([row]) }
  }

  runs.map(run => Group { axis: axis_for(run), rows: run })
}

// The axis covers every arrival and due time, and `reaching` too, unless they're far too late.
pub fn axis_for(rows: [Row], reaching: Int? = none) -> Axis {
  var earliest = rows[0].due(), latest = rows[0].due()
  for row in rows {
    last_drawn = row.expected() + longest_drawn_delay
    for minute in row.arrivals() + [row.due(), reaching else row.due()] {
      earliest = min(earliest, minute)
      latest = max(latest, min(minute, last_drawn))
    }
  }

  step = step_for(latest - earliest)
  Axis {
    first: (earliest - 3).floor_div(step) * step,
    last: (latest + 3).ceil_div(step) * step,
    step,
  }
}

table step_for(span: Int) -> Int {
  0..=25    => 5
  26..=45   => 10
  46..=110  => 15
  111..=200 => 30
  else      => 60
}

pub fn strips(row: Row, axis: Axis) -> Strips {
  recent = row.bus.recent_trips()
  older = row.bus.trips.filter(trip => trip.outcome is :arrived(_) and not recent.has(trip))
  Strips {
    recent: in_lanes(recent, row, axis, recent_dot_width),
    older: in_lanes(older, row, axis, dot_width),
  }
}

// The dots of the trips that arrived, earliest first.
pub fn Strips.arrivals(self) -> List<Dot> {
  (@older + @recent.filter(dot => dot.trip.outcome is :arrived(_))).sorted_by(dot => dot.minute)
}

// Each trip takes the lane nearest the middle in which it has room.
fn in_lanes(trips: [Trip], row: Row, axis: Axis, width: F64) -> List<Dot> {
  var placed = List<Dot>(), lane_ends = List<F64>()
  for trip in trips.sorted_by(it => it.outcome.badness()) {
    minute = if trip.outcome is :arrived(ride) { row.start + ride } else { axis.last }
    x = axis.percent(minute)
    free = lane_ends.find_where(end => x - end >= width) else lane_ends.size
    if free == lane_ends.size { lane_ends.push(x) } else { lane_ends[free] = x }
    placed.push(Dot { trip, minute, lane: if free % 2 == 0 { free / 2 } else { -(free + 1) / 2 } })
  }

  placed
}
