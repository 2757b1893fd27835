// The first screen has the bus to catch for each of a rider's usual commutes, and then the rest.
import icons { Icon }
import ../../share/advice
import ../../src/account
import ../../src/goals { Usual }
import ../../src/records { Summary }
import ./answer { Answer }
import ./chart { SingleSpread }
import ./layout { Shell }
import ./report_forms { ReportButton }
import ./wording { commute_name, standard_text, time_text }

view HomeScreen() at "/" in Shell {
  live usuals = await Server.goals.mine()
  live summaries = await Server.records.summaries()
  live is_organizer = await Server.account.is_organizer()
  live others =
    @summaries.filter(it => not @usuals.any(usual => usual.facts.commute.id == it.commute.id))

  <header>
    <hgroup>
      if @usuals.is_empty() {
        <h1>"Where are you going?"</h1>
        <p>
          "Pick a commute and say when you must arrive. Save that, and your bus will be waiting here."
        </p>
      } else {
        <h1>"Your buses"</h1>
        <p>"These change as riders' reports come in."</p>
      }
    </hgroup>
  </header>
  if not @usuals.is_empty() {
    for usual in @usuals key usual.facts.commute.id { <UsualCard usual={usual}/> }
    if not @others.is_empty() { <h2>"Other commutes"</h2> }
  }
  if @summaries.is_empty() {
    <NoCommutes is_organizer={@is_organizer}/>
  } else {
    <div class="tiles">
      for summary in @others key summary.commute.id { <CommuteCard summary={summary}/> }
    </div>
  }
}

view UsualCard(usual: Usual) {
  live commute = usual.facts.commute
  live told = advice.advise(usual.buses, usual.goal)
  live chosen = @told.leading_bus()

  <article class="card usual">
    <hgroup>
      <h2><a href="/commutes/{@commute.id}">{commute_name(@commute)}</a></h2>
      <p>"By {time_text(usual.goal.deadline)}, and {standard_text(usual.goal.late_days)}"</p>
    </hgroup>
    <div class="sign-and-spread">
      <Answer told={@told} buses={usual.buses} goal={usual.goal} facts={usual.facts}/>
      if @chosen is some(bus) {
        <SingleSpread bus={bus} deadline={usual.goal.deadline} prefix="By "/>
      }
    </div>
    <div class="row">
      if not usual.buses.is_empty() {
        <ReportButton
          key={@commute.id}
          facts={usual.facts}
          buses={usual.buses}
          likely_id={@chosen?.id}
        >
          <Icon name={icons.plus}/>"Report a bus"
        </ReportButton>
      }
      <a class="button ghost" href="/commutes/{@commute.id}">"See every bus"</a>
    </div>
  </article>
}

view CommuteCard(summary: Summary) {
  live commute = summary.commute
  live buses = summary.bus_count.with_noun("bus", "buses")

  <a class="card commute" href="/commutes/{@commute.id}" aria-label={commute_name(@commute)}>
    <span class="stops">
      <strong>{@commute.origin}</strong><strong>{@commute.destination}</strong>
    </span>
    <small class="muted">
      "{@commute.days.label} · {@buses} · {summary.trip_count.with_noun("trip", "trips")} reported"
    </small>
  </a>
}

view NoCommutes(is_organizer: Bool) {
  <div class="empty">
    <Icon name={icons.signpost}/>
    <p>"There are no commutes yet."</p>
    if is_organizer {
      <a class="button primary" href="/timetable">"Enter a timetable"</a>
    } else {
      <p>"They'll appear here once an organizer has entered a timetable."</p>
    }
  </div>
}
