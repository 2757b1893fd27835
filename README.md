# Which Bus to Catch

Commuters pool their real arrival times, and this web app names the latest bus that gets them there on time often enough.

An organizer enters each commute's timetable, and riders report when a bus got there, or that it never came. A rider says when they must arrive and how many late days in twenty they can accept. They're told which bus to catch, whether it has been slipping lately, and which to fall back on if they miss it. Organizers can set a range of disrupted days aside, so that its trips don't count. NOTES.md has the exact rules.

## Try it
You need Stet, and Node 22.15 or later. Start the server from this folder:

    ADMIN_EMAIL=you@example.com ADMIN_PASSWORD=a-long-password stet run --watch

1. Open http://127.0.0.1:8081, and sign in with that address and password.
2. Go to **Timetables**, and press **New commute**. Make it from Mill Lane to Town Hall, and have it run Monday to Sunday. Press **Add commute**.
3. Enter line 42, which leaves at 07:30 and is due to arrive at 08:00. Press **Add departure**.
4. Go to **Commutes**, open **Mill Lane → Town Hall**, and say that you must arrive by 08:20. The answer is "No bus to count on", since a bus needs five trips.
5. Press **Report a bus**. Choose the 7:30 AM and yesterday's date, say that it reached Town Hall at 08:05, and press **Send report**.
6. Do the same for each of the four days before yesterday.

The answer is now:

> Catch the **7:30 AM** 42
>
> It got there by 8:20 AM on 5 of its 5 trips.
>
> If you miss the 7:30 AM, we can't recommend a later bus.

Press **Save as my usual** to have it on your first screen.

Anyone can join as a rider, with a mailed code that `stet run` prints. To make it by invitation only, change share/joining.stet. Under **People**, organizers can invite or disable riders, and admins can give out roles, and demote or disable each other.

## What's proved
`stet prove` checks these. The proofs trust Stet's store, sign-in and time zone data, and say nothing of a call that panics.

**The advice,** for any buses and any goal. A bus is good enough if it has at least five trips, and was late no more often than the rider accepts. One that never came counts as late. A good bus is slipping if two or more of its latest five trips were late, and that's more often than the rider accepts.
- A bus leads the answer whenever one is good enough, and only then. It's the latest good one that isn't slipping, or the latest good one if they all are. Of two that leave together, it's the one that was late on a smaller share of its trips.
- The answer warns of the latest good bus exactly when that's slipping.
- The fallback has five trips, came on one of its latest five, and leaves after the missed bus. Of all such buses that leave before the deadline, it was late on the smallest share of its trips. There's none only if there's no such bus.
- Nobody is told to catch a bus that leaves after they're due.

**The records,** for any saved data.
- A rider is sent exactly a commute's running buses and its ranges. The first screen is sent those for each commute where they've saved a goal.
- A bus has one trip for each day with a report that counts, and that trip has the worst of their outcomes. A report counts unless its rider is disabled or its day is set aside.
- A report that's accepted is on record as it was sent, and a deleted one is gone. My reports has all of mine, and nobody else's.
- Disabling a rider or setting days aside never changes or deletes a report.
- Changing my goal makes no difference to what anyone else is sent by the eight queries in src/privacy.stet. The other calls are only tested, and a reply's timing isn't covered.

**Every change that the server can make** keeps these rules. They're also checked as each change is saved.
- Nobody makes, changes or deletes someone else's report or goal, except that goals go when their commute is deleted.
- Only organizers and admins change the timetable, the ranges, or someone else's name.
- A rider is left out of the records only when their account is disabled, and is put back only when it isn't.
- A departure that has reports isn't deleted or moved to another time, and a commute that has departures isn't deleted. No new report lands on a bus that has been moved or retired.
- No two ranges of a commute share a day, and none outlives its commute.
- No departure is added, edited or brought back so that its commute runs two of one line at one time. Comparing the lines' names is only tested.
- Nobody reports what hasn't happened yet, and no change of zone puts a report in the future. That's proved for every zone, from 1970 to 8900.

## What's only tested
`stet test` checks these, mostly in scenes that drive the page against the server.
- A valid change is accepted and saved as it was given, and an invalid one is refused with a reason. A server that refused every change would pass the proofs.
- The page works out the answer from the rider's goal and the buses that it was sent. Its words, figures, tables, dots and forms are right, and so is the deadline that it offers when no bus will do.
- Buses, trips and reports come in order, once each, with the right counts. src/history.tests compares them with plain lists over random histories.
- "Just now" and "Today is set aside" go by the commute's clock, even when the clocks change or a device's is wrong.
- Visitors see nothing, nobody is shown who reported a bus, and only the right people can invite, disable or give a role.
- The server copes with people acting at once, old screens, lost replies, crashes and restarts. Races are sampled, and not tried in every order.
- An earlier release's data opens. The proofs don't cover that data, and the tests try the check of its rows only apart from a start.

## Limits that you may meet
- A new report has to be for one of the last 90 days. A ride takes from one minute to six hours, which catches a mix-up of AM and PM.
- A commute's day runs from 03:00 to 02:59, so the 00:05 is an evening bus. A bus within six hours of the deadline is the exception, and is taken to be just that far from it. So a 22:30 will do for 04:30, but "leaves too late" for 04:31.
- A trip stays in the record however old it is, so a bus can lead on a record that's out of date.
- Zone rules come from the tz database that Stet builds into the server, which is now 2026f. If a country changes its clocks, its commutes are wrong, with no warning, until the server is built with a newer copy.
- If a device's clock is reset, its page is off for up to 30 seconds, until it next asks for the server's time.
- Whoever compares the records before and after a rider is disabled may work out what that rider reported. Whoever runs the server can read all reports and goals.

## The code
share/ has the rules that are plain functions, starting at advice.stet. src/ is the server, where state.stet has the data and access.stet says who sees what. site/src/ is the page, which starts in app.stet. AGENTS.md says how to work on it.

The page uses Stet's look, tables, dialogs, menus, toasts, tooltips, combobox and icons. The chart is our own SVG. It doesn't use extra/zoomable, since dragging the chart moves the deadline, and a long timetable is split over several axes instead.

## Putting it online
Stet's pages are experimental, and `stet doc KNOWN.pages` lists their known bugs.

Each query pools its reports afresh, so its work grows with the history. With 100,000 reports, each save cost about 14 ms of CPU for each open first screen. A commute's query took 43 ms with no ranges, and 177 ms with 1,000. There's no limit on one account's calls.

Take a backup before you upgrade, since an older release may not start on a newer one's data.

Run `stet release --verify --target x86_64-linux-gnu` and then `stet deploy docker`, which adds a Dockerfile and out/backup. Ship everything in out/, and give it these settings. `stet doc DEPLOY BACKUPS` has the rest.
- HOST=0.0.0.0 serves other machines, and PORT is 8080 by default. HOSTS lists the names that people call it by, separated by commas. The server refuses any other, apart from an address or a local name such as localhost.
- STET_BEHIND_PROXY=https says that a proxy in front of it handles TLS. With no proxy, set it to `none`. Passwords and cookies then travel unencrypted.
- DATA is the folder that it saves in, which has to be on a disk that lasts. After the first start, set DATA_THERE=1, so that it won't start empty if that disk is missing. Back it up with `out/backup --from FOLDER --to NEW_FOLDER`, and never with cp.
- ADMIN_EMAIL and ADMIN_PASSWORD add an admin. Use an address that's yours, since its mail can reset the password. If no admin can sign in, a new address adds another.
- SMTP is the mail relay's HOST:PORT, and SMTP_LOGIN is user:password@HOST if it needs a login. MAIL_FROM is the sender's address, and SITE_URL is where a mail's links lead.
