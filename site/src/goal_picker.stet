// The two things that a rider chooses.
import ../../share/advice { Goal, LateDays }
import ../../share/clock

pub view GoalPicker(goal: Goal, on.choose: Goal, children: view()) {
  live late_days: Int = goal.late_days

  <div class="card goal">
    <label>
      "I must arrive by"
      <input
        type="time"
        value={clock.time_at(goal.deadline)}
        on.input={on.choose(Goal { ..goal, deadline: clock.minute_of(value) })}
      />
    </label>
    <div class="tolerance">
      <p>"I can be late " <strong>"{@late_days.with_noun("day", "days")} in 20"</strong></p>
      <div class="days" aria-hidden="true">
        for day in 0..20 { <span class.late={day < @late_days}></span> }
      </div>
      <input
        type="range"
        aria-label="Late days in 20"
        min="0"
        max="19"
        value={@late_days}
        on.input={
          if LateDays.of(value) is some(days) { on.choose(Goal { ..goal, late_days: days }) }
        }
      />
    </div>
    <div class="row saving">children()</div>
  </div>
}
