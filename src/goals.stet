// The goal that a rider usually has for a commute, which only they can see.
import server/backend { User }
import ../share/advice { Goal }
import ../share/figures { Bus }
import ./commutes
import ./records { CommuteFacts }
import ./saved_ranges { are_ranges_of }
import ./state { State }

pub data Usual { facts: CommuteFacts, buses: List<Bus>, goal: Goal }

export query mine(user: User, db: State) -> List<Usual> {
  claim succeeds and every usual in result {
    db.own_goal(user, usual.facts.commute.id) == usual.goal
      and records.are_running_buses(db, usual.facts.commute.id, usual.buses)
      and are_ranges_of(db, usual.facts.commute.id, usual.facts.ranges)
  }

  claim every id: Text {
    if succeeds and db.commutes.has(id) and db.own_goal(user, id) is not none {
      any usual in result { usual.facts.commute.id == id }
    }
  }

  // The proof in privacy.stet can follow `db` through `map`, but not through `filter_map`.
  commutes.all(db)
    .map(commute => (commute, db.own_goal(user, commute.id)))
    .filter_map(((commute, goal)) => some((commute, try goal)))
    .map(((commute, goal)) => {
      facts = records.facts_of(db, commute)
      buses = records.running_buses(db, commute.id, facts.ranges)
      Usual { facts, buses, goal }
    })
}

export query for_commute(user: User, db: State, commute_id: Text) -> Goal? {
  db.own_goal(user, commute_id)
}

export mutation save(user: User, edit db: State, commute_id: Text, goal: Goal) {
  _ = commutes.find(db, commute_id)
  db.put_goal(user, commute_id, goal)
}

export mutation forget(user: User, edit db: State, commute_id: Text) {
  db.remove_goal(user, commute_id)
}
