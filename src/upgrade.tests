// Starts the server on data that an earlier release could save, and this one can't. The store
// doesn't try `State.invariants` on what this stand-in saves, so state.tests covers those.
import calls { Edit, Seen }
import error
import test_tabs
import server/members
import server/rules
import server/saved_state
import server/scenarios { start_build }
import server/store
import ../share/clock { at, date }
import ./account { signed_in }
import ./departures
import ./helpers/town { Timetable, report_of, reports_by }
import ./main { install }
import ./records
import ./reports
import ./state { Commute, Departure, DepartureIndexes, Report, ReportIndexes, ReportKey, SavedGoal }

with scenarios, test_tabs

// The first release's tables, with no rules.
data Earlier {
  names: store.Table<Text, state.UserName> = store.Table(),
  commutes: store.Table<Text, Commute> = store.Table(),
  departures: store.Table<Text, Departure, store.InMemory, DepartureIndexes> = store.Table(),
  reports: store.Table<ReportKey, Report, store.InMemory, ReportIndexes> = store.Table(),
  goals: store.Table<(Text, Text), SavedGoal> = store.Table(),
}

Earlier is store.Tables

Earlier is saved_state.Stored {
  keeps_members = true
  keeps_jobs = true

  fn rules(_before: Earlier, _after: Earlier, edit _tx: saved_state.Tx) {}
}

const earlier = saved_state.Database<Earlier>.new()
const to_town = Commute { origin: "Mill Lane", destination: "Town", days: :weekdays, zone: "UTC" }
const early_bus = Departure { commute_id: "town", line: "42", leaves: 450, scheduled_ride: 30 }

// The earlier release saves a commute and Ann's account, and makes a change that's given her id.
fn upgrade_after(change: pure fn(edit Earlier, edit saved_state.Tx, Text) fails error.Error) {
  scenarios.main_host().run_function(() => {
    with saved_state.Store = earlier.open_in("data", state.store_options) {
      password = members.hash_password("a-password", earlier)
      earlier.change(rules.no_caller(), (db, tx) => {
        ann = members.add_account(edit tx, "ann@example.com", password, earlier)
        db.commutes.insert("town", to_town)
        change(edit db, edit tx, ann.id)
      })

      earlier.close()
    }
  })

  start_build(1, [])
}

test "the reports of someone whom an earlier release disabled stop counting" {
  install(() => {
    upgrade_after((db, tx, ann_id) => {
      db.departures.insert("early", early_bus)
      db.reports.insert(("early", date("2027-01-04"), ann_id), Report { outcome: :never_came })
      members.disable(edit tx, ann_id, members.allowed_by_app(), earlier)
    })

    (admin, record) = (signed_in("admin"), Server.records.of_bus("early"))
    expect admin.send(record).bus.trips.is_empty()
    admin.open_tab("/people").click("Enable ann@example.com")
    expect admin.send(record).bus.trips.size == 1
  })
}

test "an earlier report of Sunday night's bus still counts, and can be changed or deleted" {
  install(() => {
    monday = date("2027-01-04")
    upgrade_after((db, _, ann_id) => {
      db.departures.insert("night", Departure { ..early_bus, leaves: 5 })
      db.reports.insert(("night", monday, ann_id), Report { outcome: :arrived(30) })
    })

    (ann, record) = (signed_in("ann"), Server.records.of_bus("night"))
    saved = report_of("night", "2027-01-04", "00:35")
    expect reports_by(ann) == [saved] and ann.send(record).bus.trips.map(it => it.day) == [monday]
    _ = ann.send(Server.reports.update("night", monday, Edit.of(saved.arrival, :at(at("00:40")))))
    expect ann.send(record).bus.trips.map(it => (it.day, it.outcome)) == [(monday, :arrived(35))]
    ann.send(Server.reports.delete(Seen.of(reports_by(ann)[0])))
    expect ann.send(record).bus.trips.is_empty()
  })
}

test "either of an earlier look-alike pair can be retired, but not brought back" {
  position = each(0, 1)
  install(() => {
    upgrade_after((db, _, _) => {
      db.departures.insert("early", early_bus)
      db.departures.insert("pasted", Departure { ..early_bus, line: "42\u{200B}" })
    })

    admin = signed_in("admin")
    town = Timetable { organizer: admin, id: "town", bus_ids: ["early", "pasted"] }
    admin.send(Server.departures.set_retired(town.seen(position), true))
    running = admin.send(Server.records.of_commute("town")).buses
    expect running.map(bus => bus.id) == [town.bus_ids[1 - position]]
    expect admin.send(Server.departures.set_retired(town.seen(position), false)) fails e
      and e.message == "That line already has a bus at that time."
  })
}
