// The sign that says which bus to catch, or why there's none.
import icons { Icon }
import ../../share/advice { Advice, Goal }
import ../../share/clock { Minute }
import ../../share/deadlines { nearest_deadline }
import ../../share/fallbacks { fallback }
import ../../share/figures { Bus }
import ../../share/ranges
import ../../src/records { CommuteFacts }
import ./commute_clock { running_clock }
import ./wording { recent_text, standard_text, time_text }

// `told` is the advice for these buses and this goal. A screen may add `no_bus_help`.
pub view Answer(
  told: Advice,
  buses: [Bus],
  goal: Goal,
  facts: CommuteFacts,
  no_bus_help: view(),
  ...div,
) {
  live leading = told.leading_bus()

  <div class="sign" ...>
    if @leading is some(bus) {
      <BusToCatch bus={bus} goal={goal}/>
      <Warning told={told} goal={goal}/>
    } else {
      <NoBus goal={goal}/>
      no_bus_help()
    }
    <TodaySetAside facts={facts}/>
    if @leading is some(bus) { <Fallback buses={buses} leading={bus} goal={goal}/> }
  </div>
}

// Offers the nearest deadline at which a bus would do, or else says why there's none.
pub view NoBusHelp(buses: [Bus], goal: Goal, on.choose_deadline: Minute) {
  if nearest_deadline(buses, goal) is some(deadline) {
    <button on.click={on.choose_deadline(deadline)}>"Try arriving by {time_text(deadline)}"</button>
  } else if buses.all(bus => bus.trips.size < figures.fewest_trips) {
    <p>"A bus needs five reported trips before we'll recommend it, and none has that yet."</p>
    if buses.any(bus => not bus.set_aside_trips.is_empty()) {
      <p>"Trips on the days that are set aside don't count."</p>
    }
  } else {
    <p>"The buses that have five trips or more have failed to come too often."</p>
  }
}

view BusToCatch(bus: Bus, goal: Goal) {
  <p class="lead-in">"Catch the"</p>
  <p class="headline">"{time_text(bus.leaves)} " <span class="line">{bus.line}</span></p>
  <p>"It {on_time_text(bus, goal)}."</p>
  if not bus.set_aside_trips.is_empty() {
    <p>"That's not counting {bus.set_aside_trips.size.with_noun("trip", "trips")} set aside."</p>
  }
}

// This draws nothing unless the latest bus that meets the goal is slipping.
view Warning(told: Advice, goal: Goal) {
  match told {
    :no_bus | :steady(_) => {}
    :safer(_, slipping) => <p class="caution slipping">
      <Icon name={icons.triangle_alert}/>
      <span>
        <strong>"The {time_text(slipping.leaves)} on line {slipping.line} is slipping."</strong>
        " It {on_time_text(slipping, goal)}, but was {recent_text(slipping, goal)}."
      </span>
    </p>
    :none_safer(slipping) => <p class="caution slipping">
      <Icon name={icons.triangle_alert}/>
      <span>
        <strong>"It's slipping."</strong>
        " It was {recent_text(slipping, goal)}, but there's none safer."
      </span>
    </p>
  }
}

// This draws nothing unless one of the ranges covers the present moment.
view TodaySetAside(facts: CommuteFacts) {
  live clocks = running_clock(facts.zone_rules)

  if ranges.covering(facts.ranges, @clocks.local.date, @clocks.local.minute) is some(range) {
    <p class="caution">
      <Icon name={icons.triangle_alert}/>
      <span>
        <strong class="reason">"Today is set aside for “{range.reason}”."</strong>
        " This answer is for ordinary days."
      </span>
    </p>
  }
}

view Fallback(buses: [Bus], leading: Bus, goal: Goal) {
  <p class="fallback">
    "If you miss the {time_text(leading.leaves)}, "
    if fallback(buses, leading, goal.deadline) is some(bus) {
      "catch the "
      <strong>"{time_text(bus.leaves)} on line {bus.line}"</strong>
      ". It {on_time_text(bus, goal)}."
    } else {
      "we can't recommend a later bus."
    }
  </p>
}

fn on_time_text(bus: Bus, goal: Goal) -> Text {
  on_time = bus.trips.size - bus.late_count(goal.deadline)
  "got there by {time_text(goal.deadline)} on {on_time} of its {bus.trips.size} trips"
}

view NoBus(goal: Goal) {
  <p class="headline no-bus">"No bus to count on"</p>
  <p>
    "None has shown that it gets there by {time_text(goal.deadline)} and is {standard_text(goal.late_days)}."
  </p>
}
