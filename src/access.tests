import calls { Edit, Seen }
import server/access_test { Customer }
import server/scenarios { TestClient, anonymous }
import server/two_worlds
import ./account { joined, signed_in }
import ./goals
import ./helpers/town { Timetable, half_past_eight, report_of, reporting, timetable }
import ./main { play }
import ./people { invited }
import ./reports

// This fails if a user can see or change what's another's, or use what's only for organizers. It
// finds each export by itself. If the app is meant to share something, list that here.
test "each route keeps users apart" with scenarios {
  set_time_limit(5m)
  access_test.run(play, set_up_users, [
    :shared("/_calls/account/join"),
    :shared("/_calls/reset/*"),
    :shared("/_calls/records/*"),

    // The timetable is everyone's, so any rider may name a commute or a departure.
    :shared_input("/_calls/goals/*", "commute_id"),
    :shared_input("/_calls/reports/*", "departure_id"),
  ])
}

// The test above lets a `:shared` route send anything. Each of the next ones plays a scene twice,
// changing only a secret, and fails if any route then sends an outsider something different.
test "only organizers can tell what a rider's email address is" with scenarios {
  set_time_limit(5m)
  two_worlds.run(play, worlds => {
    (town, (bo, _)) = (timetable(["07:30"]), invited("bo"))
    admin = town.organizer
    _ = worlds.secretly_either(
      owner: admin,
      outsiders: [bo, anonymous()],
      () => admin.post_call(Server.people.invite("Ann", "ann@example.com", :rider)),
      () => admin.post_call(Server.people.invite("Ann", "amy@example.com", :rider)),
    )
    ride(bo, town)
  })
}

test "not even an admin can tell who reported a bus, short of disabling them" with scenarios {
  set_time_limit(5m)
  two_worlds.run(
    play,
    worlds => {
      (town, ann, bo, cy) = (timetable(["07:30"]), joined("ann"), invited("bo").0, joined("cy"))
      no_show = reporting(town.bus_ids[0], "2027-02-26", "never")
      _ = worlds.secretly_either(
        owner: ann,
        outsiders: [bo, town.organizer, anonymous()],
        () => ann.post_call(no_show),
        () => cy.post_call(no_show),
      )
      ride(bo, town)
    },
    except: ["POST /_calls/people/set_disabled"],
  )
}

test "not even an admin can tell that a rider has a goal" with scenarios {
  set_time_limit(5m)

  // Bo has the same goal in both worlds, which can mask a leak of Ann's unless he forgets it.
  forgets_his = each(false, true)
  two_worlds.run(play, worlds => {
    (town, ann, bo) = (timetable(["07:30"]), joined("ann"), invited("bo").0)
    _ = worlds.secretly(
      owner: ann,
      outsiders: [bo, town.organizer, anonymous()],
      () => ann.post_call(Server.goals.save(town.id, half_past_eight)),
    )
    ride(bo, town)
    if forgets_his { bo.send(Server.goals.forget(town.id)) }
  })
}

// Makes every change that a rider can, since these tests can't make up a valid report.
fn ride(rider: TestClient, town: Timetable) {
  rider.send(Server.goals.save(town.id, half_past_eight))
  (kept, deleted) = (
    report_of(town.bus_ids[0], "2027-02-26", "08:04"),
    report_of(town.bus_ids[0], "2027-02-25", "08:09"),
  )
  for report in [kept, deleted] { rider.send(Server.reports.add(report)) }
  _ = rider.send(
    Server.reports.update(kept.departure_id, kept.day, Edit.of(kept.arrival, :never_came))
  )
  rider.send(Server.reports.delete(Seen.of(deleted)))
}

// List what a lower role may use after `except`, so that a route that's added later is refused too.
const only_for_admins = """
  /_calls/people/* except /_calls/people/list /_calls/people/invite /_calls/people/withdraw
  /_calls/people/set_disabled
  """

// This is called for each of two users, on one server. If the test can't make an export work, it
// prints a line to add here, and a release waits for that.
fn set_up_users(name: Str) -> Customer {
  (user, signed_out, admin) = (joined(name), joined("old-{name}"), signed_in("admin"))
  expect signed_out.post("/_calls/sign_out", "").status() == 204
  ((clerk, _), (leaver, leaver_id)) =
    (invited("clerk-{name}", :organizer), invited("left-{name}", :organizer))
  ride(user, timetable(["07:30"]))
  Customer {
    people: [user],
    staff: [copy admin, copy clerk],  // They may see every user's data.
    staff_only: [
      "/_calls/people/*",
      "/_calls/departures/*",
      "/_calls/commutes/*",
      "/_calls/set_aside/*",
    ],
    refused: [(signed_out, "/_calls/account/my_name"), (clerk, only_for_admins)],
    leavers: [(leaver, admin.new_call(Server.people.set_disabled(leaver_id, true)))],
  }
}
