// The dialogs in which a rider reports a bus or changes a report.
import editing { Draft }
import locale
import time
import widgets/dialog
import widgets/toasts
import ../../share/clock
import ../../share/figures { Bus }
import ../../share/ranges
import ../../src/records { CommuteFacts }
import ../../src/reports { Arrival, ListedReport, Report }
import ./commute_clock { LocalMinute, local_now, running_clock }
import ./layout { DialogButtons, Field }
import ./wording { commute_name, time_text }

// `likely_id` is the bus to offer first.
pub view ReportButton(
  facts: CommuteFacts,
  buses: [Bus],
  likely_id: Text?,
  children: view(),
  ...button,
) {
  var is_open = false

  <button on.click={@is_open = true} ...>children()</button>
  if @is_open {
    <NewReportDialog facts={facts} buses={buses} likely_id={likely_id} on.close={@is_open = false}/>
  }
}

view NewReportDialog(facts: CommuteFacts, buses: [Bus], likely_id: Text?, on.close) {
  live clocks = running_clock(facts.zone_rules)
  live today = @clocks.local.date

  // This is a var so that someone else's report can't change the bus while the dialog is open.
  var first_id: Text = likely_id else ""
  var draft = Draft<Report>.blank().preset((edit new) => {
    new.departure_id.set(@first_id)
    new.day.set(@today)

    // A case can only be chosen with a value, which is then cleared.
    new.arrival.set(:at(clock.time_at(0)))
    editing.enter(edit new.arrival.at, "")
  })

  live leaves = buses.first_where(it => it.id == @draft.departure_id.text())?.leaves

  // When “Just now” was pressed. The day then follows the bus, until the rider chooses their own.
  var got_there: LocalMinute? = none

  fn fill_in_day() {
    local = @got_there else return
    @draft.day.set(@leaves.map(it => day_left(it, local)) else local.date)
  }

  <dialog.Dialog aria-label="New report" on.close={on.close()}>
    <hgroup><h2>"How did it go?"</h2><p>{commute_name(facts.commute)}</p></hgroup>
    <form
      edits={edit @draft}
      key={facts.commute.id}
      on.submit={
        await Server.reports.add(form)
        toasts.show("Thanks. Your report is on the record.", kind: :success)
        on.close()
      }
    >
      <label>
        "Which bus"
        <select value={edit @draft.departure_id} on.change={fill_in_day()} required>
          <option value="">"Choose one"</option>
          for bus in buses {
            <option value={bus.id}>"{time_text(bus.leaves)}, line {bus.line}"</option>
          }
        </select>
      </label>
      <Field
        label="Day it was due to leave"
        type="date"
        max={@today}
        value={edit @draft.day}
        on.input={@got_there = none}
        required
      />
      if @leaves is some(leaves) and clock.is_after_midnight(leaves) {
        <p class="muted">
          "This bus runs in the night after each of the commute's days, so it leaves "
          "{facts.commute.days.night_label()}. "
          "Give the calendar date on which it left, after midnight."
        </p>
      }
      <SetAsideNote facts={facts} day={time.Date.parse(@draft.day.text())} leaves={@leaves}/>
      <ArrivalFields
        destination={facts.commute.destination}
        facts={facts}
        arrival={edit @draft.arrival}
        on.just_now={
          @draft.arrival.at.set(clock.time_at(value.minute))
          @clocks.catch_up()  // On a phone that has just woken, it may be behind.
          @got_there = value
          fill_in_day()
        }
      />
      <DialogButtons label="Send report" on.cancel={on.close()}/>
    </form>
  </dialog.Dialog>
}

pub view EditReportDialog(listed: ListedReport, on.close) {
  live report = listed.report

  // My reports spans every commute, so sending these with each of its rows would slow it down.
  live facts = Server.records.commute_facts(listed.commute.id)
  var draft = Draft.of(listed.report.arrival)
  var is_too_old = false

  <dialog.Dialog aria-label="Change your report" on.close={on.close()}>
    <hgroup>
      <h2>"Change your report"</h2>
      <p>"The {locale.time(listed.leaves)} on {locale.date(@report.day)}"</p>
    </hgroup>
    <form
      edits={edit @draft}
      key={(@report.departure_id, @report.day)}
      on.submit={
        await Server.reports.update(@report.departure_id, @report.day, form)
        on.close()
      }
    >
      <SetAsideNote facts={@facts} day={@report.day} leaves={clock.minute_of(listed.leaves)}/>
      <ArrivalFields
        destination={listed.commute.destination}
        facts={@facts}
        arrival={edit @draft}
        on.just_now={
          @is_too_old = day_left(clock.minute_of(listed.leaves), value) != @report.day
          if not @is_too_old { @draft.at.set(clock.time_at(value.minute)) }
        }
      />
      if @is_too_old and @draft.at.is_on() {
        <p role="alert">"That ride was on an earlier day, so enter the time that it ended."</p>
      }
      <DialogButtons label="Save" on.cancel={on.close()}/>
    </form>
  </dialog.Dialog>
}

// Until a bus is chosen, the day is taken as the commute's own.
view SetAsideNote(facts: read CommuteFacts?, day: time.Date?, leaves: clock.Minute?) {
  if facts is some(known)
      and day is some(chosen)
      and ranges.covering(known.ranges, chosen, leaves else clock.day_start) is some(range) {
    <p class="alert warning set-aside" role="status">
      "This day is set aside for “{range.reason}”. Your report is kept, but won't count while it is."
    </p>
  }
}

// The time starts blank. The worst report wins, so a default that was sent unread would do harm.
// `on.just_now` is sent `local_now`, since a time means nothing without its day.
view ArrivalFields(
  destination: Str,
  facts: read CommuteFacts?,
  edit arrival: Draft<Arrival>,
  on.just_now: LocalMinute,
) {
  <fieldset class="outcomes">
    <legend>"What happened"</legend>
    <label><input type="radio" value="at" checked={edit @arrival}/>"It got there"</label>
    <label><input type="radio" value="never_came" checked={edit @arrival}/>"It never came"</label>
  </fieldset>
  if @arrival.at.is_on() {
    <div class="arrival-time">
      <Field label="Reached {destination} at" type="time" value={edit @arrival.at} required/>
      <button
        type="button"
        class="link"
        disabled={facts is none or commute_clock.server_lead is none}
        on.click={if facts is some(known) { on.just_now(local_now(known.zone_rules)) }}
      >
        "Just now"
      </button>
    </div>
  }
}

// The date on which a ride began, if it ends at `local`. If no ride could, the server will say so.
fn day_left(leaves: clock.Minute, local: LocalMinute) -> time.Date {
  ride = clock.ride_between(leaves, local.minute) else return local.date
  if ride <= local.minute { return local.date }
  local.date.plus_days(-1) else panic("today isn't the calendar's first day")
}
