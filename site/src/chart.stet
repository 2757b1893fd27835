// Draws each departure as a spread of arrival dots, against the rider's deadline.
import icons { Icon }
import locale
import ../../share/advice { Goal }
import ../../share/clock { Minute }
import ../../share/figures { Bus }
import ./spread { Axis, Row }
import ./wording { recent_text, record_text, time_text }

pub view Chart(buses: [Bus], goal: Goal, chosen_id: Text?, on.choose_deadline: Minute) {
  <div class="card chart">
    for i, group in spread.groups(buses) key i {
      <div class="group">
        <Scale
          axis={group.axis}
          deadline={group.place_of(goal.deadline)}
          on.choose={on.choose_deadline(value)}
        />
        for row in group.rows key row.bus.id {
          <BusRow row={row} axis={group.axis} goal={goal} is_chosen={row.bus.id == chosen_id}/>
        }
      </div>
    }
    <Legend/>
  </div>
}

// One bus's dots by themselves, against a line that doesn't move. `prefix` begins its label.
pub view SingleSpread(bus: Bus, deadline: Minute, prefix: Str) {
  live row = Row(bus)
  live axis = spread.axis_for([@row], reaching: @row.place_of(deadline))

  <div class="single">
    <div class="plot labels">
      <Ticks axis={@axis}/>
      <Flag axis={@axis} deadline={@row.place_of(deadline)} prefix={prefix}/>
    </div>
    <Dots row={@row} axis={@axis} deadline={deadline}/>
    if bus.missing_count() > 0 {
      <small>
        <Icon name={icons.x}/>"Never came on {bus.missing_count().with_noun("day", "days")}"
      </small>
    }
    <ul class="legend">
      <RecentKey has_cross={bus.recent_trips().any(trip => trip.outcome is :never_came)}/>
    </ul>
  </div>
}

// An unseen slider lies over the deadline's flag, so that the flag can be dragged.
view Scale(axis: Axis, deadline: Int, on.choose: Minute) {
  <div class="scale">
    <span class="name">"Leaves"</span>
    <div class="plot labels">
      <Ticks axis={axis}/>
      <input
        type="range"
        aria-label="Move the deadline"
        aria-valuetext={time_text(deadline)}
        min={axis.first}
        max={axis.last}
        value={deadline.clamp(axis.first, axis.last)}
        on.input={on.choose(clock.wrapped(value))}
      />
      <Flag axis={axis} deadline={deadline}/>
    </div>
    <span class="missing">"Never came"</span>
  </div>
}

view Ticks(axis: Axis) {
  for tick in axis.ticks() key tick {
    <span class="tick" style.left="{axis.percent(tick)}%">{time_text(tick)}</span>
  }
}

// Near an end of the axis the flag hangs inward, so that it isn't cut off.
view Flag(axis: Axis, deadline: Int, prefix: Str = "") {
  live at = axis.percent(deadline)

  <span
    class="flag"
    class.off-axis={not axis.has(deadline)}
    class.at-start={@at < 8.0}
    class.at-end={@at > 92.0}
    style.left="{@at}%"
  >
    if deadline < axis.first { "← " }
    "{prefix}{time_text(deadline)}"
    if deadline > axis.last { " →" }
  </span>
}

view BusRow(row: Row, axis: Axis, goal: Goal, is_chosen: Bool) {
  live bus = row.bus
  live missing = @bus.missing_count()

  <div class="bus verdict-{@bus.verdict(goal).name}" class.chosen={is_chosen}>
    <div class="name">
      <a href="/buses/{@bus.id}"><strong>{time_text(@bus.leaves)}</strong></a>
      <span class="line">{@bus.line}</span>
      if is_chosen { <span class="badge primary">"Catch this"</span> }
      <small>
        if @bus.verdict(goal) is :good_enough { <Icon name={icons.check}/> }
        {record_text(@bus, goal)}
      </small>
      if @bus.is_slipping(goal) {
        <small class="slipping">
          <Icon name={icons.triangle_alert}/>"slipping: {recent_text(@bus, goal)}"
        </small>
      }
    </div>
    <Dots row={row} axis={axis} deadline={goal.deadline}/>
    <span class="missing">
      if @missing > 0 {
        <Icon name={icons.x}/> "{@missing}" <span class="sr-only">" never came"</span>
      }
    </span>
  </div>
}

// The recent trips' lanes are this many pixels apart, however many older trips there are.
const recent_pitch = 15.0

view Dots(row: Row, axis: Axis, deadline: Minute) {
  live strips = spread.strips(row, axis)
  live limit = row.place_of(deadline)
  live line_at = axis.percent(@limit)
  live top_lane = @strips.recent.map(dot => dot.lane).min() else 0
  live bottom_lane = @strips.recent.map(dot => dot.lane).max() else 0
  live recent_height = F64(@bottom_lane - @top_lane) * recent_pitch + 22.0

  // A tall pile makes its row taller, up to a point, and then its dots close up.
  live lanes = F64(max(1, @strips.older.map(dot => dot.lane.abs()).max() else 0))
  live pitch = min(10.0, 40.0 / @lanes)
  live height = @recent_height + 2.0 * @lanes * @pitch + 20.0

  <svg
    class="plot"
    style.min-height="{@height}px"
    role="img"
    aria-label={describe(@strips.arrivals())}
  >
    if not @strips.recent.is_empty() {
      <rect class="recent-strip" width="100%" height={@recent_height}/>
    }
    <rect class="too-late" x="{@line_at}%" width="{100.0 - @line_at}%" height="100%"/>
    for tick in axis.ticks() key tick { <Upright class="grid" at={axis.percent(tick)}/> }
    if axis.has(@limit) { <Upright class="deadline" at={@line_at}/> }
    <Upright class="due" at={axis.percent(row.due())}/>
    <svg class="dots older" class.crowded={@pitch < 6.0} y="50%">
      for dot in @strips.older key dot.trip.day {
        y = @recent_height / 2.0 + F64(dot.lane) * @pitch
        <ArrivalDot dot={dot} axis={axis} limit={@limit} y={y} radius={4}/>
      }
    </svg>
    <svg class="dots recent" y="11">
      for dot in @strips.recent key dot.trip.day {
        y = F64(dot.lane - @top_lane) * recent_pitch
        if dot.trip.outcome is :never_came {
          <Cross
            x="{axis.percent(dot.minute)}%"
            y={y}
            data-tip="Never came on {locale.date(dot.trip.day)}"
          />
        } else {
          <ArrivalDot dot={dot} axis={axis} limit={@limit} y={y} radius={6}/>
        }
      }
    </svg>
  </svg>
  if not @strips.recent.is_empty() {
    <span class="sr-only recent-trips">{describe_recent(row.bus)}</span>
  }
}

// An arrival after `limit` is late.
view ArrivalDot(dot: spread.Dot, axis: Axis, limit: Int, y: F64, radius: Int) {
  <circle
    class.late={dot.minute > limit}
    class.off-axis={not axis.has(dot.minute)}
    cx="{axis.percent(dot.minute)}%"
    cy={y}
    r={radius}
    data-tip="{time_text(dot.minute)} on {locale.date(dot.trip.day)}"
  />
}

// A recent trip that never came.
view Cross(...svg) {
  <svg class="cross" ...>
    <rect x="-6" y="-6" width="12" height="12" rx="2"/>
    <path d="M-3 -3 3 3M3 -3 -3 3"/>
  </svg>
}

view Upright(at: F64, ...line) {<line x1="{at}%" x2="{at}%" y2="100%" .../>}

fn describe(dots: [spread.Dot]) -> Text {
  (some(first), some(last)) = (dots.first(), dots.last()) else return "No arrivals"
  count = dots.size.with_noun("arrival", "arrivals")
  "{count}, from {time_text(first.minute)} to {time_text(last.minute)}"
}

fn describe_recent(bus: Bus) -> Text {
  outcomes = bus.recent_trips().map(trip => match trip.outcome {
    :arrived(ride) => time_text(bus.leaves + ride)
    :never_came => "never came"
  })

  "Recent trips, oldest first: {outcomes.join(", ")}"
}

view Legend() {
  <ul class="legend">
    <li><span class="swatch"></span>"On time"</li>
    <li><span class="swatch late"></span>"Late"</li>
    <li><Icon name={icons.x}/>"Never came, which counts as late"</li>
    <RecentKey has_cross={true}/>
    <li><span class="swatch off-axis"></span>"Off the chart"</li>
    <li><span class="swatch due"></span>"When it's due"</li>
  </ul>
}

view RecentKey(has_cross: Bool) {
  <li><span class="swatch recent"></span>"The last five trips, ringed, above the older ones"</li>
  if has_cross {
    <li>
      <svg viewBox="-7 -7 14 14" width="14" height="14" aria-hidden="true"><Cross/></svg>
      "One of those five that never came"
    </li>
  }
}
