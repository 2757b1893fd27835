// An organizer's table of a commute's departures.
import calls
import icons { Icon }
import locale
import extra/data_table
import widgets/dialog
import widgets/menus
import ../../src/departures { Departure }
import ./departure_forms { EditDepartureDialog }
import ./table_footer { TableFooter }

pub view DepartureTable(rows: List<Departure>) {
  live columns = [
    data_table.column("schedule.leaves", "Leaves"),
    data_table.column("schedule.line", "Line"),
    data_table.column("schedule.due", "Due"),
    data_table.column("is_retired", "Status"),
    data_table.actions_column("Actions"),
  ]
  live table = data_table.table(rows, departure => departure.id, @columns)
  var editing_id: Text? = none

  <data_table.Table
    table={@table}
    label="Departures"
    empty="There are no departures yet."
    cards={false}
  >
    view cell(departure, field) {
      match field {
        "schedule.leaves" => <a href="/buses/{departure.id}">
          {locale.time(departure.schedule.leaves)}
        </a>
        "schedule.line" => <span class="line">{departure.schedule.line}</span>
        "schedule.due" => "{locale.time(departure.schedule.due)}"
        "is_retired" => <Status is_retired={departure.is_retired}/>
        else => <DepartureMenu departure={departure} on.choose_edit={@editing_id = departure.id}/>
      }
    }
  </data_table.Table>
  <TableFooter table={@table}/>
  if rows.first_where(row => row.id == @editing_id) is some(departure) {
    <EditDepartureDialog departure={departure} on.close={@editing_id = none}/>
  }
}

view Status(is_retired: Bool) {
  <span class="status" class.success={not is_retired}>
    if is_retired { "Retired" } else { "Running" }
  </span>
}

view DepartureMenu(departure: Departure, on.choose_edit) {
  live decision = calls.deciding_on(departure)
  live name = "the {locale.time(departure.schedule.leaves)} on line {departure.schedule.line}"

  action delete() {
    skip if running

    if await dialog.confirm("Delete {@name}?", accept: "Delete", is_destructive: true) {
      await Server.departures.delete(@decision.seen)
    }
  }

  <menus.Menu class="ghost icon small" aria-label="Change {@name}">
    view label() { <Icon name={icons.ellipsis}/> }
    <menus.MenuItem on.click={on.choose_edit()}>"Edit"</menus.MenuItem>
    <menus.MenuItem
      on.click={await Server.departures.set_retired(@decision.seen, not departure.is_retired)}
    >
      if departure.is_retired { "Bring back" } else { "Retire" }
    </menus.MenuItem>
    if not departure.is_reported {
      <menus.MenuItem on.click={delete()}>"Delete"</menus.MenuItem>
    }
  </menus.Menu>
}
