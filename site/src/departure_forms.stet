// The forms in which an organizer adds a departure, edits one, or sets days aside.
import editing { Draft }
import widgets/dialog
import ../../src/departures { Departure, Schedule }
import ../../src/set_aside
import ./layout { DialogButtons, Field }

// A timetable is typed in one go, so this keeps its line and the focus after each departure.
// `suggested_line` follows the timetable, and is only read when the form opens.
pub view NewDepartureForm(commute_id: Text, suggested_line: Text) {
  // What's in the Line field. It's a var so that a change to the timetable can't change it.
  var line_in_field = suggested_line

  // What was in that field when this departure was begun. It's the form's key, so after Back or a
  // reload, typing is only put back in a form that begins with the same line.
  var line_when_begun = suggested_line

  <form
    class="card"
    aria-label="Add a departure"
    key={@line_when_begun}
    on.submit={
      _ = await Server.departures.add(commute_id, form)
      form.reset()
      @line_when_begun = @line_in_field
      Window.focus("new-leaves")
    }
  >
    <div class="field-row">
      <Field label="Line" name="line" value={edit @line_in_field} required autocomplete="off"/>
      <Field label="Leaves" name="leaves" type="time" id="new-leaves" required/>
      <Field label="Due to arrive" name="due" type="time" required/>
      <button class="primary">"Add departure"</button>
    </div>
  </form>
}

pub view EditDepartureDialog(departure: Departure, on.close) {
  var draft = Draft.of(departure.schedule)

  <dialog.Dialog aria-label="Edit this departure" on.close={on.close()}>
    <h2>"Edit this departure"</h2>
    <form
      edits={edit @draft}
      key={departure.id}
      on.submit={
        await Server.departures.update(departure.id, form)
        on.close()
      }
    >
      <p class="muted">
        "This corrects the departure. Its reports stay with it, so add a new one for a different bus."
      </p>
      <Field label="Line" value={edit @draft.line} required/>
      <Field label="Leaves" type="time" value={edit @draft.leaves} required/>
      <Field label="Due to arrive" type="time" value={edit @draft.due} required/>
      <DialogButtons label="Save" on.cancel={on.close()}/>
    </form>
  </dialog.Dialog>
}

pub view NewRangeForm(commute_id: Text) {
  <form
    class="card"
    aria-label="Set days aside"
    on.submit={
      _ = await Server.set_aside.add(commute_id, form)
      form.reset()
    }
  >
    <div class="field-row">
      <Field label="First day" name="first" type="date" required/>
      <Field label="Last day" name="last" type="date" required/>
      <Field label="Reason" name="reason" placeholder="Snow" required autocomplete="off"/>
      <button>"Set aside"</button>
    </div>
  </form>
}
