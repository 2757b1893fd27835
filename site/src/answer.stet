// The sign that says which bus to catch, or why there's none.
import ../../share/advice { Bus, Goal }
import ../../share/clock { Minute }
import ./wording { standard_text, time_text }

pub view Answer(buses: [Bus], goal: Goal, on.choose_deadline: Minute) {
  live chosen = advice.recommend(buses, goal)

  <div class="sign" role="status">
    if @chosen is some(bus) {
      <BusToCatch bus={bus} goal={goal}/>
    } else {
      <NoBus goal={goal}/>
      if advice.nearest_deadline(buses, goal) is some(deadline) {
        <button on.click={on.choose_deadline(deadline)}>
          "Try arriving by {time_text(deadline)}"
        </button>
      } else if buses.all(bus => bus.trips.size < advice.fewest_trips) {
        <p>"A bus needs five reported trips before we'll recommend it, and none has that yet."</p>
      } else {
        <p>"The buses that have five trips or more have failed to come too often."</p>
      }
    }
  </div>
}

pub view BusToCatch(bus: Bus, goal: Goal) {
  live on_time = bus.trips.size - bus.late_count(goal.deadline)

  <p class="lead-in">"Catch the"</p>
  <p class="headline">"{time_text(bus.leaves)} " <span class="line">{bus.line}</span></p>
  <p>"It got there by {time_text(goal.deadline)} on {@on_time} of its {bus.trips.size} trips."</p>
}

pub view NoBus(goal: Goal) {
  <p class="headline no-bus">"No bus to count on"</p>
  <p>
    "None has shown that it gets there by {time_text(goal.deadline)} and is {standard_text(goal.late_days)}."
  </p>
}
