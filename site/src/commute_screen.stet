// Where a rider finds out which bus to catch.
import icons { Icon }
import time
import ../../share/advice { Goal, LateDays }
import ../../share/clock
import ../../share/figures { Bus }
import ../../src/goals
import ../../src/records
import ./answer { Answer, NoBusHelp }
import ./chart { Chart }
import ./goal_picker { GoalPicker }
import ./layout { Shell }
import ./range_table { RangeTable }
import ./report_forms { ReportButton }
import ./wording { commute_name }

// The goal is kept in the address, so it lasts through a reload, and can be sent to a colleague.
view CommuteScreen(
  id: Text,
  edit arrive: time.TimeOfDay? = none,
  edit late: LateDays? = none,
) at "/commutes/{id}" in Shell {
  live record = await Server.records.of_commute(id)
  live usual = await Server.goals.for_commute(id)
  live commute = @record.facts.commute
  live ranges = @record.facts.ranges
  live first_goal = @usual else suggested_goal(@record.buses)
  live goal = Goal {
    deadline: @arrive.map(clock.minute_of) else @first_goal.deadline,
    late_days: @late else @first_goal.late_days,
  }

  live told = advice.advise(@record.buses, @goal)
  live chosen_id = @told.leading_bus()?.id

  fn choose(chosen: Goal) {
    @arrive = clock.time_at(chosen.deadline)
    @late = chosen.late_days
  }

  <title>{commute_name(@commute)}</title>
  <header>
    <hgroup><h1>{commute_name(@commute)}</h1><p>{@commute.days.label}</p></hgroup>
    if not @record.buses.is_empty() {
      <ReportButton
        key={id}
        facts={@record.facts}
        buses={@record.buses}
        likely_id={@chosen_id}
        class="primary"
      >
        <Icon name={icons.plus}/>"Report a bus"
      </ReportButton>
    }
  </header>
  if @record.buses.is_empty() {
    <p class="empty">"This commute has no buses on its timetable. An organizer can add them."</p>
  } else {
    <div class="tiles">
      <GoalPicker goal={@goal} on.choose={choose(value)}>
        <UsualButtons commute_id={id} goal={@goal} usual={@usual} on.forget={choose(@goal)}/>
      </GoalPicker>
      // The answer changes as the goal is adjusted, so a screen reader is told of it.
      <Answer told={@told} buses={@record.buses} goal={@goal} facts={@record.facts} role="status">
        view no_bus_help() {
          <NoBusHelp
            buses={@record.buses}
            goal={@goal}
            on.choose_deadline={choose(Goal { ..@goal, deadline: value })}
          />
        }
      </Answer>
    </div>
    <hgroup>
      <h2>"When each bus really got there"</h2>
      <p>"Each dot is one day's trip. Drag the time above the line to try another deadline."</p>
    </hgroup>
    <Chart
      buses={@record.buses}
      goal={@goal}
      chosen_id={@chosen_id}
      on.choose_deadline={choose(Goal { ..@goal, deadline: value })}
    />
  }
  if not @ranges.is_empty() {
    <hgroup>
      <h2>"Days set aside"</h2>
      <p>"Trips on these days count toward nothing, but each bus's own table still has them."</p>
    </hgroup>
    <RangeTable commute_id={id} rows={@ranges}/>
  }
}

// `on.forget` comes first, so that the screen can keep showing the goal that's forgotten.
view UsualButtons(commute_id: Text, goal: Goal, usual: Goal?, on.forget) {
  if usual == goal {
    <span class="status success">"This is your usual"</span>
  } else {
    <button on.click={await Server.goals.save(commute_id, goal)}>
      <Icon name={icons.bookmark}/>"Save as my usual"
    </button>
  }
  if usual is not none {
    <button
      class="link end"
      on.click={
        on.forget()
        await Server.goals.forget(commute_id)
      }
    >
      "Forget my usual"
    </button>
  }
}

// Somewhere to start: the first quarter hour after the middle bus is due.
fn suggested_goal(buses: [Bus]) -> Goal {
  due = if buses.get(buses.size / 2) is some(bus) { bus.leaves + bus.scheduled_ride } else { 0 }
  Goal { deadline: clock.wrapped((due / 15 + 1) * 15), late_days: 2 }
}
