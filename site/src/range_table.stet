// The ranges of days that are set aside on a commute.
import calls
import icons { Icon }
import locale
import extra/data_table
import widgets/dialog
import ../../share/ranges { Range }
import ../../src/set_aside
import ./table_footer { TableFooter }
import ./wording { day_text }

pub view RangeTable(commute_id: Text, rows: List<Range>, may_remove: Bool = false) {
  live columns = [
    data_table.column("reason", "Reason", cell_class: "wrap"),
    data_table.column("first", "First day"),
    data_table.column("last", "Last day"),
    data_table.actions_column("Actions"),
  ].filter(column => may_remove or not column.is_actions)
  live table = data_table.table(rows, range => range.id, @columns, default_sort: "-first")

  <data_table.Table table={@table} label="Days set aside">
    view cell(range, field) {
      match field {
        "reason" => <span class="reason">{range.reason}</span>
        "first" => "{day_text(range.first)}"
        "last" => "{day_text(range.last)}"
        else => <RemoveButton commute_id={commute_id} range={range}/>
      }
    }
  </data_table.Table>
  <TableFooter table={@table}/>
}

view RemoveButton(commute_id: Text, range: Range) {
  live decision = calls.deciding_on(range)
  live name = "“{range.reason}” from {locale.date(range.first)}"

  <button
    class="ghost icon small"
    aria-label="Remove {@name}"
    data-tip="Remove"
    on.click={
      question = "Remove {@name}? Its trips will count again."
      if await dialog.confirm(question, accept: "Remove", is_destructive: true) {
        await Server.set_aside.remove(commute_id, @decision.seen)
      }
    }
  >
    <Icon name={icons.trash}/>
  </button>
}
