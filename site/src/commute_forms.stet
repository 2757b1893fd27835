// The dialogs in which an organizer adds a commute or edits one.
import editing { Draft }
import locale
import router
import widgets/combobox
import widgets/dialog
import ../../share/service_days { ServiceDays }
import ../../src/commutes { Commute, Details }
import ./layout { DialogButtons, Field }

pub view NewCommuteDialog(on.close) {
  var draft = Draft<Details>.blank().preset((edit new) => new.zone.set(locale.zone_name()))

  <dialog.Dialog aria-label="New commute" on.close={on.close()}>
    <h2>"New commute"</h2>

    // A form that edits needs a key. This one never turns to another commute, so any will do.
    <form
      edits={edit @draft}
      key={1}
      on.submit={
        id = await Server.commutes.add(form)
        router.push("/timetable/{id}")
      }
    >
      <CommuteFields draft={edit @draft} first_zone={locale.zone_name()}/>
      <DialogButtons label="Add commute" on.cancel={on.close()}/>
    </form>
  </dialog.Dialog>
}

pub view EditCommuteDialog(commute: Commute, on.close) {
  var draft = Draft.of(details_of(commute))

  <dialog.Dialog aria-label="Edit this commute" on.close={on.close()}>
    <h2>"Edit this commute"</h2>
    <form
      edits={edit @draft}
      key={commute.id}
      on.submit={
        await Server.commutes.update(commute.id, form)
        on.close()
      }
    >
      <p class="muted">"Its reports stay with it, so add a new commute for a different journey."</p>
      <CommuteFields draft={edit @draft} first_zone={commute.zone}/>
      <DialogButtons label="Save" on.cancel={on.close()}/>
    </form>
  </dialog.Dialog>
}

view CommuteFields(edit draft: Draft<Details>, first_zone: Text?) {
  var search = ""
  live zones = Server.commutes.zones_like(@search)

  <Field label="From" value={edit @draft.origin} required autofocus/>
  <Field label="To" value={edit @draft.destination} required/>
  <label>
    "Runs"
    <select value={edit @draft.days}>
      for days in ServiceDays.all { <option value={days.name}>{days.label}</option> }
    </select>
  </label>
  <div>
    <label>
      "Time zone"
      <combobox.SelectField
        value={edit @draft.zone}
        options={@zones.map(names => names.map(zone_option))}
        saved={first_zone.map(zone_option)}
        style.width="100%"
        placeholder="Search for a large city"
        on.search={@search = value}
      />
    </label>
  </div>
}

fn zone_option(name: Text) -> combobox.Option {
  combobox.Option { value: name, label: name.replace("_", " ") }
}

fn details_of(commute: Commute) -> Details {
  Commute { origin, destination, days, zone, .. } = commute
  Details { origin, destination, days, zone }
}
