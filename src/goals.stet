// The goal that a rider usually has for a commute, which only they can see.
import server/backend { User }
import ../share/advice { Bus, Goal }
import ../share/ranges { Range }
import ./commutes
import ./commutes { Commute, ZoneRules }
import ./records
import ./state { State }

pub data Usual {
  commute: Commute,
  zone_rules: ZoneRules,
  goal: Goal,
  buses: List<Bus>,
  ranges: List<Range>,
}

export query mine(user: User, db: State) -> List<Usual> {
  claim succeeds and every usual in result {
    db.own_goal(user, usual.commute.id) == usual.goal
      and records.are_running_buses(db, usual.commute.id, usual.buses)
      and db.are_ranges_of(usual.commute.id, usual.ranges)
  }

  claim every id: Text {
    if succeeds and db.commutes.has(id) and db.own_goal(user, id) is not none {
      any usual in result { usual.commute.id == id }
    }
  }

  // The proof in privacy.stet can follow `db` through `map`, but not through `filter_map`.
  commutes.all(db)
    .map(commute => (commute, db.own_goal(user, commute.id)))
    .filter_map(((commute, goal)) => some((commute, try goal)))
    .map(((commute, goal)) => Usual {
      commute,
      zone_rules: commute.zone_rules(),
      goal,
      buses: records.running_buses(db, commute.id),
      ranges: db.ranges_of(commute.id),
    })
}

export query for_commute(user: User, db: State, commute_id: Text) -> Goal? {
  db.own_goal(user, commute_id)
}

export mutation save(user: User, edit db: State, commute_id: Text, goal: Goal) {
  _ = commutes.find(db, commute_id)
  db.put_goal(user, commute_id, goal)
}

export mutation forget(user: User, edit db: State, commute_id: Text) {
  db.remove_goal(user, commute_id)
}
