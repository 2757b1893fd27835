// A rider's own reports, which they can change or delete.
import calls
import icons { Icon }
import locale
import extra/data_table
import widgets/dialog
import widgets/menus
import ../../src/reports { ListedReport }
import ./layout { Shell }
import ./report_forms { EditReportDialog }
import ./table_footer { TableFooter }
import ./wording { commute_name, day_text }

view ReportsScreen() at "/reports" in Shell {
  live mine = await Server.reports.mine()

  <title>"My reports"</title>
  <header>
    <hgroup>
      <h1>"My reports"</h1>
      <p>
        "Others see the trips that these add to, without your name. "
        "If your account is disabled, these stop counting, and others may work out what you reported."
      </p>
    </hgroup>
  </header>
  if @mine.is_empty() {
    <p class="empty">
      "You haven't reported a bus yet. After your next ride, open its commute and say how it went."
    </p>
  } else {
    <ReportTable rows={@mine}/>
  }
}

view ReportTable(rows: List<ListedReport>) {
  live columns = [
    data_table.column("report.day", "Day"),
    data_table.column("commute.origin", "Commute", cell_class: "wrap"),
    data_table.column("leaves", "Bus"),
    data_table.column("arrival", "Got there", has_data: false),
    data_table.actions_column("Actions"),
  ]
  live table = data_table.table(rows, id_of, @columns)
  var editing_id: Text? = none

  <data_table.Table table={@table} label="Your reports">
    view cell(listed, field) {
      match field {
        "report.day" => "{day_text(listed.report.day)}"
        "commute.origin" => "{commute_name(listed.commute)}"
        "leaves" => <span>
          <a href="/buses/{listed.report.departure_id}">{locale.time(listed.leaves)}</a> " "
          <span class="line">{listed.line}</span>
        </span>
        "arrival" => <ArrivalText arrival={listed.report.arrival}/>
        else => <ReportMenu listed={listed} on.choose_edit={@editing_id = id_of(listed)}/>
      }
    }
  </data_table.Table>
  <TableFooter table={@table}/>
  if rows.first_where(row => id_of(row) == @editing_id) is some(listed) {
    <EditReportDialog listed={listed} on.close={@editing_id = none}/>
  }
}

fn id_of(listed: ListedReport) -> Text { "{listed.report.departure_id} {listed.report.day}" }

view ArrivalText(arrival: reports.Arrival) {
  match arrival {
    :at(of_day) => "{locale.time(of_day)}"
    :never_came => <span class="badge danger">"Never came"</span>
  }
}

view ReportMenu(listed: ListedReport, on.choose_edit) {
  live decision = calls.deciding_on(listed.report)
  live name = "your report of the {locale.time(listed.leaves)} on {locale.date(listed.report.day)}"

  action delete() {
    skip if running

    if await dialog.confirm("Delete {@name}?", accept: "Delete", is_destructive: true) {
      await Server.reports.delete(@decision.seen)
    }
  }

  <menus.Menu class="ghost icon small" aria-label="Change {@name}">
    view label() { <Icon name={icons.ellipsis}/> }
    <menus.MenuItem on.click={on.choose_edit()}>"Edit"</menus.MenuItem>
    <menus.MenuItem on.click={delete()}>"Delete"</menus.MenuItem>
  </menus.Menu>
}
