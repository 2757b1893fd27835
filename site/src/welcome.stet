// What a visitor sees.
import icons { Icon }
import ./sign_in { SignInForm }

// How many dots are in each column of the picture. Those from `first_late` on are past the line.
const piles = [1, 2, 4, 5, 3, 2, 1, 1, 0, 0, 1]
const first_late = 9

pub view Welcome() {
  <main class="welcome">
    <div class="pitch stack">
      <h1><Icon name={icons.bus_front}/>"Which Bus to Catch"</h1>
      <p>
        "The timetable says when your bus should get there. Your fellow riders know when it does."
      </p>
      <ExampleSpread/>
      <p>
        "Say when you have to arrive and how often you can be late, and we'll name the last bus that will do."
      </p>
    </div>
    <SignInForm/>
  </main>
}

view ExampleSpread() {
  <svg viewBox="0 0 220 92" role="img" aria-label="Twenty arrivals, of which one is late">
    for column, height in piles key column {
      for level in 0..height {
        <circle cx={10 + column * 19} cy={68 - level * 14} r="6" class.late={column >= first_late}/>
      }
    }
    <line x1="171" x2="171" y1="4" y2="90"/>
    <text x="164" y="88" text-anchor="end">"On time 19 days in 20"</text>
    <text x="178" y="88">"Late"</text>
  </svg>
}
