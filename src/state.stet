// What the server saves, and the rules that it follows. Rows are held in memory, and each change is
// synced to a log on disk before the reply is sent.
import server/members
import server/saved_state
import server/store
import ../share/clock { Minute, RideMinutes }
import ../share/service_days { ServiceDays }
import ./roles { Role }

// A form shows the message that follows each `where`.
pub type UserName = Text
  where not it.is_blank() and it.char_count() <= 100, "Enter a name of up to 100 characters."

pub type StopName = Text
  where not it.is_blank() and it.char_count() <= 60, "Name the stop, in up to 60 characters."

pub type LineName = Text
  where not it.is_blank() and it.char_count() <= 12, "Name the line, in up to 12 characters."

// `zone` is the name of the time zone that its timetable is in, such as Europe/Dublin.
pub data Commute { origin: StopName, destination: StopName, days: ServiceDays, zone: Text }

pub data Departure {
  commute_id: Text,
  line: LineName,
  leaves: Minute,
  scheduled_ride: RideMinutes,
  is_retired: Bool = false,
}

pub data DepartureIndexes { commute: store.Index<Text> }

pub DepartureIndexes is store.Indexes<Text, Departure> {
  fn add_keys(edit self, _id: Text, departure: Departure) { @commute.add(departure.commute_id) }
}

pub type State {
  // By user id. Show these to others, and not email addresses.
  pub names: store.Table<Text, UserName> = store.Table(),
  pub commutes: store.Table<Text, Commute> = store.Table(),  // by id
  pub departures: store.Table<Text, Departure, store.InMemory, DepartureIndexes> = store.Table(),
}

pub State is store.Tables

pub const database = saved_state.Database<State>.new()

// Users sign in with an email address that they've shown is theirs. Their session is in a cookie.
pub const store_options: saved_state.Options = saved_state.Options {
  members: members.Options {
    token_transport: :cookie,
    names: :confirmed_emails,
    // So that an admin who leaves can be removed by another. Any admin can then demote or disable
    // the rest, so say that in your README.
    top_role: Role.admin.rank(),
  },
}

pub State is saved_state.Stored {
  keeps_members = true
  keeps_jobs = true
  staff_role = Role.organizer.rank()  // The lowest rank for an export that takes `Staff`.

  // This runs after every change, whichever mutation, job or sign-up made it. If a rule is broken,
  // nothing is saved. Each `proved require` shows that no mutation can get that far.
  fn rules(before: State, after: State, edit tx: saved_state.Tx) {
    State { names, commutes, departures } = after
    is_organizer = tx.role >= Role.organizer.rank()

    only_own_name = names.all_changes(before.names, (member_id, _, _) => member_id == tx.user_id)
    tx.guard_rule("only an organizer can set someone else's name", only_own_name or is_organizer)

    is_same_timetable = commutes.all_changes(before.commutes, (_, _, _) => false)
      and departures.all_changes(before.departures, (_, _, _) => false)
    kept_timetable =
      tx.keeps_rule("only an organizer can change the timetable", is_organizer or is_same_timetable)
    proved require kept_timetable
  }

  // These are also tested on all the rows that a new release starts with.
  fn invariants(before: State, after: State, edit checks: saved_state.Checks) {
    State { commutes, departures, .. } = after

    have_commutes = departures.all_new_values(
      before.departures,
      it => it.commute_id,
      id => commutes.has(id),
    )
      and commutes.all_changes(before.commutes, (id, _, _) => {
        commutes.has(id) or departures.count_by(it => it.commute, id) == 0
      })

    kept_commutes = checks.keeps_rule("every departure's commute exists", have_commutes)
    proved require kept_commutes
  }
}
