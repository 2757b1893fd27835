// Where organizers keep the commutes and their departures.
import calls
import icons { Icon }
import router
import widgets/dialog
import ../../src/commutes { Commute }
import ../../src/departures
import ../../src/records
import ./commute_forms { EditCommuteDialog, NewCommuteDialog }
import ./departure_forms { NewDepartureForm, NewRangeForm }
import ./departure_table { DepartureTable }
import ./layout { Shell }
import ./range_table { RangeTable }
import ./wording { commute_name }

view TimetablesScreen() at "/timetable" in Shell {
  live all = await Server.commutes.list()
  var is_adding = false

  <title>"Timetables"</title>
  <header>
    <hgroup>
      <h1>"Timetables"</h1>
      <p>"A commute goes one way, from one stop to another. The way home is a second one."</p>
    </hgroup>
    <button class="primary" on.click={@is_adding = true}>
      <Icon name={icons.plus}/>"New commute"
    </button>
  </header>
  if @all.is_empty() {
    <p class="empty">"There are no commutes yet. Add the first, and then its departures."</p>
  }
  <ul class="list">
    for commute in @all {
      <li>
        <div>
          <a href="/timetable/{commute.id}">{commute_name(commute)}</a>
          <small>"{commute.days.label} · {commute.zone}"</small>
        </div>
      </li>
    }
  </ul>
  if @is_adding { <NewCommuteDialog on.close={@is_adding = false}/> }
}

view TimetableScreen(id: Text) at "/timetable/{id}" in Shell {
  live commute = await Server.commutes.one(id)
  live rows = await Server.departures.list(id)
  live ranges = await Server.records.days_set_aside(id)

  // A later id sorts after an earlier one, and a departure gets a new id when it's moved. So this
  // is the one that was last added or moved.
  live newest = @rows.max_by(row => row.id[..])

  <title>"Timetable for {commute_name(@commute)}"</title>
  <CommuteHeader commute={@commute} may_delete={@rows.is_empty()}/>
  <NewDepartureForm commute_id={id} suggested_line={@newest?.schedule.line else ""}/>
  <DepartureTable rows={@rows}/>
  <hgroup>
    <h2>"Days set aside"</h2>
    <p>
      "Trips on these days count toward nothing, for every bus of this commute. "
      "A day runs from 03:00 to 02:59, so it takes in the buses just after midnight."
    </p>
  </hgroup>
  <NewRangeForm commute_id={id}/>
  if not @ranges.is_empty() {
    <RangeTable commute_id={id} rows={@ranges} may_remove={true}/>
  }
}

view CommuteHeader(commute: Commute, may_delete: Bool) {
  live decision = calls.deciding_on(commute)
  var is_editing = false

  <header>
    <hgroup>
      <h1>{commute_name(commute)}</h1>
      <p>"{commute.days.label} · {commute.zone}"</p>
    </hgroup>
    <button on.click={@is_editing = true}>"Edit commute"</button>
    if may_delete {
      <button
        class="ghost"
        on.click={
          if await dialog.confirm("Delete this commute?", accept: "Delete", is_destructive: true) {
            await Server.commutes.delete(@decision.seen)
            router.push("/timetable")
          }
        }
      >
        "Delete commute"
      </button>
    }
  </header>
  if @is_editing {
    <EditCommuteDialog commute={commute} on.close={@is_editing = false}/>
  }
}
