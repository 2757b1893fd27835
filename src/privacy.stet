// Proves that saving, changing or forgetting a goal makes no difference to what anyone else is sent
// about buses, reports and goals. Nothing calls this code. Add each new query about those here.
import server/backend { User }
import ../share/advice { Goal }
import ./goals
import ./records
import ./reports
import ./state { State }

// A refusal can give a secret away too, so those are compared as well.
type Reply<T, E> = replied(T) | refused(E)

fn reply<T, E>(query: fn() -> T fails E) -> Reply<T, E> {
  :replied(query() catch failure { return :refused(failure) })
}

// A goal of none is one that's forgotten.
pub data Change { commute_id: Text, goal: Goal? }

// Whether the viewer's query gets the same reply before and after someone else's change.
inline fn hides<T: Owned, E: Owned>(
  edit db: State,
  viewer: User,
  owner: User,
  change: Change,
  query: fn(State) -> T fails E,
) -> ProofOnly<Bool> {
  if viewer.id == owner.id { return proof_only(true) }
  before = reply(() => query(db))
  match change.goal {
    some(goal) => goals.save(owner, edit db, change.commute_id, goal) catch _ {}
    none => goals.forget(owner, edit db, change.commute_id) catch _ {}
  }

  after = reply(() => query(db))
  proof_only(identical(before, after))
}

pub fn hidden_from_summaries(
  edit db: State,
  viewer: User,
  owner: User,
  change: Change,
) -> ProofOnly<Bool> fails nothing {
  claim result

  hides(edit db, viewer, owner, change, it => records.summaries(viewer, it))
}

pub fn hidden_from_commute(
  edit db: State,
  viewer: User,
  owner: User,
  change: Change,
  id: Text,
) -> ProofOnly<Bool> fails nothing {
  claim result

  hides(edit db, viewer, owner, change, it => records.of_commute(viewer, it, id))
}

pub fn hidden_from_bus(
  edit db: State,
  viewer: User,
  owner: User,
  change: Change,
  id: Text,
) -> ProofOnly<Bool> fails nothing {
  claim result

  hides(edit db, viewer, owner, change, it => records.of_bus(viewer, it, id))
}

pub fn hidden_from_days_set_aside(
  edit db: State,
  viewer: User,
  owner: User,
  change: Change,
  id: Text,
) -> ProofOnly<Bool> fails nothing {
  claim result

  hides(edit db, viewer, owner, change, it => records.days_set_aside(viewer, it, id))
}

pub fn hidden_from_commute_facts(
  edit db: State,
  viewer: User,
  owner: User,
  change: Change,
  id: Text,
) -> ProofOnly<Bool> fails nothing {
  claim result

  hides(edit db, viewer, owner, change, it => records.commute_facts(viewer, it, id))
}

pub fn hidden_from_my_reports(
  edit db: State,
  viewer: User,
  owner: User,
  change: Change,
) -> ProofOnly<Bool> fails nothing {
  claim result

  hides(edit db, viewer, owner, change, it => reports.mine(viewer, it))
}

pub fn hidden_from_my_goals(
  edit db: State,
  viewer: User,
  owner: User,
  change: Change,
) -> ProofOnly<Bool> fails nothing {
  claim result

  hides(edit db, viewer, owner, change, it => goals.mine(viewer, it))
}

pub fn hidden_from_my_goal(
  edit db: State,
  viewer: User,
  owner: User,
  change: Change,
  id: Text,
) -> ProofOnly<Bool> fails nothing {
  claim result

  hides(edit db, viewer, owner, change, it => goals.for_commute(viewer, it, id))
}
