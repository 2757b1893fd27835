# Which Bus to Catch

Commuters pool their real arrival times, and the app names the latest bus that gets them there on time often enough.

An organizer enters each commute's timetable. Riders report when a bus got there, or that it never came, and see each departure as a spread of arrival dots. They say when they must arrive and how many late days in twenty they can accept, and can save that so that their bus is on the first screen. The answer ends with a fallback, which is their best chance if they miss that bus. NOTES.md has the rules.

During a disruption, a bus whose last five trips fall short is called slipping, and the answer leads with a safer one. Organizers can set the disrupted days aside on the commute's timetable, so that their trips count toward nothing. While today is one of those, the answer says so.

A commute's day runs from 03:00 to 02:59, so the 00:05 is an evening bus. A departure that's at most six hours before or after the deadline on the clock is taken to be just that far from it. Otherwise both are placed in that one day. So a 22:30 will do for 04:30, but "leaves too late" for 04:31.

A commute's clock is the server's time, in the commute's zone. The zone rules come from the copy of IANA's tz database that Stet builds into the server, which is now 2026f (`stet doc tzdata`), and never from a browser or the server's system. They can go out of date: if a country changes its clocks, its commutes are wrong, with no warning, until the server is built with a newer copy. The page is sent those rules, and asks for the server's time every 30 seconds, so a device's own clock and zone needn't be right. Between two answers it counts on by the device's clock, so if that's reset, the page is off until the next one.

## Starting it
It's written in Stet, and needs Node 22.15 or later.

    ADMIN_EMAIL=you@example.com ADMIN_PASSWORD=a-long-password stet run --watch

Open http://127.0.0.1:8081, sign in as that admin, and add a commute under Timetables. The server starts without those settings too, but then nobody can enter a timetable. `stet test` runs the tests, and `stet prove` the proofs.

Anyone can join as a rider, with a code that's mailed to them, which `stet run` prints. To make it by invitation only, change share/joining.stet. Admins make organizers under People, and any admin can demote or disable the others.

Organizers can disable a rider there. While someone is disabled, their reports are kept but count toward no trip. So whoever compares the records before and after may work out what a disabled person reported.

## What's proved
The proofs trust Stet's store, sign-in and time zone data, and say nothing of a call that panics.

For every change that the server can make (src/state.stet):
- Nobody makes, changes or deletes someone else's report. The same goes for a saved goal, except that it always goes when its commute is deleted.
- A rider is left out of the records only when their account is disabled, and is put back only when it isn't.
- Only organizers and admins change the timetable, the days that are set aside, or someone else's name.
- No two ranges of a commute share a day, and none outlives its commute.
- A departure that has reports isn't deleted or moved to another time on the clock, and a commute that has departures isn't deleted.
- A departure's id always means the same time and commute, so a report from an old screen can't land on a bus that has been moved.
- A retired departure takes no new reports.
- No departure is added, edited or brought back so that its commute has two running departures of one line at one time. Comparing lines, which ignores capitals, outer spaces and six invisible characters, is only tested.
- A report is saved only if the commute's clocks have reached its arrival, or the departure of a bus that never came. The sums behind that are proved for every zone, while the server's date is between 1970 and 8900. NOTES.md says what that means when the clocks change.
- A commute's zone isn't changed to one in which any of its reports is still to come.

These rules are also checked as each change is saved. A server that refused everything would keep them too, so see the tests below.

The proofs don't cover what another release saved. That's checked when the server starts, but only for buses listed twice, ranges that share a day, and missing commutes and departures. Two buses whose lines differ by an invisible character pass that check, and both run until an organizer retires one.

For a rider's own reports (src/reports.stet):
- A report or a correction that's accepted is on record for the bus, the day and the minute that the server was sent. A deleted one is gone.
- When My reports answers, it has all of mine, with their times, and nobody else's.

For disabling and enabling (src/people.stet):
- Neither changes or deletes any report, goal, name or timetable.
- Afterward, that person is left out of the records if their account is disabled, and otherwise isn't. That the account ends up as the organizer asked is only tested.

Adding or removing a range changes nothing but the ranges, so it never changes or deletes a report (src/set_aside.stet).

For any saved data (src/records.stet, src/goals.stet, src/access.stet, share/trips.stet and share/ranges.stet):
- A rider who asks for a commute that exists is sent every departure of it that isn't retired, and no others, with their saved lines and times.
- A bus's record has exactly one trip for each day on which that bus has a report that counts, and no others. Each trip's outcome is the worst of those reports. A report counts unless its rider is disabled or its day is set aside.
- A trip is set aside exactly when its bus was due to leave during one of its commute's ranges, which runs from 03:00 on the first day to 02:59 after the last. Such trips are kept apart from the record. They too take the worst report, and leave out disabled riders.
- A rider who asks for a commute's ranges, or for one of its buses, is sent all of those ranges and no others.
- The first screen is sent each commute for which the rider has saved a goal, with that goal, the commute's running buses and its ranges.

A bus is *good enough* if it has at least five trips, and was late no more often than the rider accepts. One that never came counts as late. Only trips that count are looked at, and "before", "later" and "latest" go by the commute's day, as described at the top.

For any buses and any goal (share/advice.stet, share/fallbacks.stet, share/figures.stet and share/clock.stet):
- The answer names the latest bus that's good enough. Of two that leave together, it's the one that was late on a smaller share of its trips.
- That bus leaves before the deadline, and has been seen to arrive. If the rider can never be late, it came on every one of its trips.
- The answer warns of that bus exactly when it's *slipping*: two or more of its five latest trips were late, and that's a larger share than the rider accepts. If it isn't slipping, it leads the answer.
- If it is, a safer bus leads, whenever there is one. That's the latest bus that's good enough and isn't slipping, with a tie settled as above. It too leaves before the deadline.
- The answer is "No bus to count on" only if none is good enough. When every good bus is slipping, the latest of them still leads.
- The fallback is chosen from the buses that have at least five trips, came on at least one of their five latest, and leave later than the missed one but before the deadline. It's the one that was late on the smallest share of its trips, and then the first to leave. There's none only if there's none to choose from.

The page works out the answer from the buses that the server sends. How it does so is only tested: that it uses those buses and the rider's goal, shows each bus with its own figures, and names the leading bus and its fallback in the last line, without changing that bus or the warning.

About privacy (src/privacy.stet):
- When I save, change or forget a goal, nobody else gets a different reply from the eight queries that read buses, ranges, zone rules, reports and goals. The server's other calls are only tested, and how long a reply takes isn't covered.

That nobody is shown who reported a bus is only tested.

## What's only tested
- That a valid change is accepted, that a timetable, a range or a goal is saved as it was given, that removing a range removes just that one, that a report leaves the rider's others alone, and that an invalid change is refused with a reason. That includes the limit of 90 days, and the days of the week on which a bus runs, before or after midnight.
- The order of buses, trips and reports, that no bus or report is sent twice, each trip's count of reports, and the first screen's counts. src/history.tests compares these with plain lists, over drawn histories of reports, corrections, deletions, retirements, changes of zone, ranges being added and removed, and riders being disabled and enabled, on two commutes.
- Particular days on which the clocks change.
- Starting on an earlier release's data: someone who was already disabled, a report of Sunday night's bus, and a line that's listed twice (src/upgrade.tests). Those scenes don't reach a start's check of the rows, so its test for buses listed twice is only tried by itself.
- The day and time that "Just now" fills in, in every zone, and on a device whose clock is wrong (src/just_now.tests). The compiler checks that the page never asks the browser for a zone's offset, and that only one of its files calls `Clock.now`.
- That an answer says when today is set aside, and only then (src/today.tests). That a new departure's form holds what its organizer left in it (src/new_departure.tests).
- The figures, tables and dots on each screen, including which dots are ringed, the reason beside a trip, and the forms' note that a day is set aside. Also the goal that a commute opens at, and the nearest deadline that's offered when no bus will do.
- That visitors see nothing, and that no reply tells anyone else, even an admin, who reported a bus, unless that person is disabled or enabled. Whoever runs the server can read reports and goals, and in a small group people may guess.
- Accounts, and who may invite, disable or give a role.
- People acting at once, old screens, lost replies, crashes and restarts. With `--thorough`, each of the nine races in src/races.tests has about 200 runs, which is a sample of the possible orders.

## The code
share/ has the rules that are plain functions. src/ is the server: start at state.stet for the data and access.stet for who sees what. site/src/ is the page, which starts in app.stet. Most tests are scenes in src/, which drive the page against the server.

The page uses Stet's look, tables, dialogs, menus, toasts, tooltips, combobox and icons. Stet has no chart here, so that's our own SVG. It doesn't use extra/zoomable, since dragging the chart moves the deadline, and a long timetable is split over several axes instead.

## Putting it online
Stet's pages are experimental, and `stet doc KNOWN.pages` lists their known bugs.

Each query pools its reports afresh, so its work grows with the history. With 100,000 reports on 80 departures, each save cost about 14 ms of CPU for each open first screen. With 200 of those and a report every second, that kept nearly three cores busy, and other calls still took under 20 ms. While anyone is disabled, pooling takes about a fifth longer. Each trip is also compared with its commute's ranges. With 100,000 trips, a commute's query took 43 ms with none, 53 ms with 100 ranges, and 177 ms with 1,000. There's no limit on one account's calls.

Once anyone has been disabled, or any days have been set aside, a release from before that feature won't start on the data, so take a backup before you upgrade.

For a hosting service, run `stet release --verify --target x86_64-linux-gnu` and then `stet deploy docker`, which adds a Dockerfile and out/backup. Ship everything in out/, and give it these settings. `stet doc DEPLOY BACKUPS` has the rest.
- HOST=0.0.0.0 serves other machines, and PORT is 8080 by default. HOSTS lists the names that people call it by, separated by commas, such as notes.example.com or a router's nas.lan or nas.fritz.box. The server refuses any other, apart from an address or a local name such as localhost.
- STET_BEHIND_PROXY=https says that a proxy in front of it handles TLS. With no proxy, as on a local network, set it to `none`. Passwords and cookies then travel unencrypted.
- DATA is the folder that it saves in, which has to be on a disk that lasts. After the first start, set DATA_THERE=1, so that it won't start empty if that disk is missing. Back it up with `out/backup --from FOLDER --to NEW_FOLDER`, and never with cp.
- ADMIN_EMAIL and ADMIN_PASSWORD add an admin. Use an address that's yours, since its mail can reset the password. If no admin can sign in, a new address adds another.
- SMTP is the mail relay's HOST:PORT, and SMTP_LOGIN is user:password@HOST if it needs a login. MAIL_FROM is the sender's address, and SITE_URL is where a mail's links lead.
