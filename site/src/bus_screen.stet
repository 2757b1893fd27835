// One departure's whole record, trip by trip.
import fields
import icons { Icon }
import time
import extra/data_table
import ../../share/advice { LateDays }
import ../../share/clock
import ../../share/figures { Bus }
import ../../share/ranges { Range }
import ../../share/trips { Outcome }
import ../../src/records
import ./chart { SingleSpread }
import ./layout { Shell }
import ./report_forms { ReportButton }
import ./table_footer { TableFooter }
import ./wording { commute_name, day_text, time_text }

view BusScreen(id: Text) at "/buses/{id}" in Shell {
  live record = await Server.records.of_bus(id)
  live commute = @record.facts.commute
  live bus = @record.bus
  live due = clock.wrapped(@bus.leaves + @bus.scheduled_ride)

  <title>"The {time_text(@bus.leaves)}"</title>
  <header>
    <hgroup>
      <h1>"The {time_text(@bus.leaves)} " <span class="line">{@bus.line}</span></h1>
      <p><a href="/commutes/{@commute.id}">{commute_name(@commute)}</a></p>
      <p>"Due at {time_text(@due)}"</p>
    </hgroup>
    if @record.is_retired {
      <span class="badge warning">"No longer on the timetable"</span>
    } else {
      <ReportButton key={id} facts={@record.facts} buses={[@bus]} likely_id={id} class="primary">
        <Icon name={icons.plus}/>"Report this bus"
      </ReportButton>
    }
  </header>
  <dl class="stats">
    <div><dt>"Trips"</dt><dd>"{@bus.trips.size}"</dd></div>
    <DependableTime bus={@bus} late_days={10} label="Half the time, in by"/>
    <DependableTime bus={@bus} late_days={1} label="19 days in 20, in by"/>
    <div><dt>"Never came"</dt><dd>"{@bus.missing_count()}"</dd></div>
  </dl>
  if not @bus.trips.is_empty() {
    <div class="card"><SingleSpread bus={@bus} deadline={@due} prefix="Due at "/></div>
  }
  <TripTable bus={@bus} commute_ranges={@record.facts.ranges}/>
  <p class="muted">
    "When several riders report the same day, the worst outcome is the one that counts."
    if not @bus.set_aside_trips.is_empty() {
      " A trip that's set aside isn't in the figures or the dots."
    }
  </p>
}

view DependableTime(bus: Bus, late_days: LateDays, label: Str) {
  <div>
    <dt>{label}</dt>
    if bus.dependable_ride(late_days) is some(ride) {
      <dd>{time_text(bus.leaves + ride)}</dd>
    } else {
      <dd>"–"</dd>
      <dd>
        if bus.trips.size < figures.fewest_trips {
          "Too few trips to say"
        } else {
          "Fails to come too often"
        }
      </dd>
    }
  </div>
}

// `reason` is why its day is set aside, if it is.
data TripRow { day: time.Date, outcome: Outcome, report_count: Int, reason: Text? }

TripRow is fields.Fields

view TripTable(bus: Bus, commute_ranges: [Range]) {
  live rows = (bus.trips + bus.set_aside_trips).map(trip => TripRow {
    day: trip.day,
    outcome: trip.outcome,
    report_count: trip.report_count,
    reason: ranges.covering(commute_ranges, trip.day, bus.leaves)?.reason,
  })

  live columns = [
    data_table.column("day", "Day"),
    data_table.column("arrival", "Got there", has_data: false),
    data_table.column("delay", "Delay", has_data: false),
    data_table.column("report_count", "Reports"),
    data_table.column("reason", "Set aside for", cell_class: "wrap"),
  ].filter(column => column.field != "reason" or not bus.set_aside_trips.is_empty())
  live table = data_table.table(@rows, trip => "{trip.day}", @columns, default_sort: "-day")

  <data_table.Table table={@table} label="Trips" empty="Nobody has reported this bus yet.">
    view cell(trip, field) {
      match (field, trip.outcome) {
        ("day", _) => "{day_text(trip.day)}"
        ("arrival", :arrived(ride)) => "{time_text(bus.leaves + ride)}"
        ("arrival", :never_came) => <span class="badge danger">"Never came"</span>
        ("delay", :arrived(ride)) => "{delay_text(ride - bus.scheduled_ride)}"
        ("delay", :never_came) => "–"
        ("reason", _) => if trip.reason is some(reason) {
          <strong class="reason warning">{reason}</strong>
        }
        else => "{trip.report_count}"
      }
    }
  </data_table.Table>
  <TableFooter table={@table}/>
}

fn delay_text(minutes: Int) -> Text {
  if minutes == 0 {
    "On the minute"
  } else if minutes > 0 {
    "{minutes} min behind"
  } else {
    "{-minutes} min ahead"
  }
}
