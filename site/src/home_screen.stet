// The first screen lists the commutes.
import ../../src/commutes
import ./layout { Shell }
import ./wording { commute_name }

view HomeScreen() at "/" in Shell {
  live all = await Server.commutes.list()

  <ul class="list">
    for commute in @all {
      <li><a href="/commutes/{commute.id}">{commute_name(commute)}</a></li>
    }
  </ul>
}
