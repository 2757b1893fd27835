// The first screen lists the commutes.
import ../../src/commutes
import ./layout { Shell }

view HomeScreen() at "/" in Shell {
  live all = await Server.commutes.list()

  <ul class="list">
    for commute in @all { <li>"{commute.origin} → {commute.destination}"</li> }
  </ul>
}
