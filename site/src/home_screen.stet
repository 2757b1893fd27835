// The first screen lists the commutes.
import ../../src/commutes
import ./layout { Layout }

view HomeScreen() at "/" in Layout {
  live all = await Server.commutes.list()

  <button on.click={Server.sign_out("/")}>"Sign out"</button>
  <ul class="list">
    for commute in @all { <li>"{commute.origin} → {commute.destination}"</li> }
  </ul>
}
