# Notes

The brief uses "trip" in two senses. Here a **commute** is a journey from one stop to another, a **departure** is a bus on its timetable, and a **trip** is that bus on one day. A **range** is some days of a commute that an organizer has set aside.

## Open questions
None.

## Rules that always hold
Who may do what:
- A visitor sees nothing until they've joined or signed in. Whoever joins is a rider.
- A rider sees every commute, its ranges and every departure's trips, reports on buses, and saves their own goal for each commute.
- An organizer is a rider who also keeps the timetable, and invites or disables riders. Nobody else can change the timetable, or add or remove a range.
- An admin is an organizer who also gives out roles.

Timetables:
- A departure is saved as I filled it in. Once "Add a departure" has opened, only I change what's in it.

Clocks:
- A commute has one clock, whatever device I use. It's the one that reports are accepted by, and "Just now", the day that the report form offers and whether today is set aside go by it.

Reports:
- Only I can make, change or delete my reports. Not even an organizer can.
- Nobody else is shown which buses I've reported, or when I have to arrive. But if I'm disabled, whoever compares the records before and after may work out what I reported.
- A bus's record is exactly what it would be if those who are now disabled had never reported.
- Disabling or enabling someone never changes or deletes a report.
- Nobody reports an arrival that hasn't happened yet, or says that a bus never came before it was due to leave.
- A commute's time zone can't be changed to one in which any of its reports would be still to come, even a disabled rider's.
- Once a departure has been reported, even by someone who is now disabled or on a day that's set aside, it can't be deleted or moved to another time.
- My report is never filed against a bus that leaves at another time than the one I chose. Moving a departure replaces it with a new one, so a report or a link for the old time is refused.

Advice:
- Several reports of one bus on one day count as one trip, with the worst outcome. Never coming is worse than any arrival.
- A bus that never came counts as late.
- A departure with fewer than five trips is never recommended.
- I'm told the latest departure that was late no more often than I accept, and I'm told that there's none only when there's none.
- If that departure is slipping, I'm warned, and the answer leads with the safer bus if there is one. It's **slipping** if it meets my standard, but at least two of its recent trips were late, and that's a larger share than I accept. Its **recent trips** are the five with the latest dates among those that count, however old.
- A **safer bus** meets my standard, isn't slipping, and is the latest such bus. I'm told that there's none only when there's none.
- I'm never told to catch a bus that leaves after I have to arrive. Unless those two times are within six hours on the clock, both are placed in one day that runs from 03:00 to 02:59.
- The **fallback** is the bus to catch if I miss the one that leads the answer. It leaves later than that one, in the order that "latest" goes by, so never in the same minute.
- The fallback leaves before I'm due, and came on at least one of its recent trips.
- The fallback's figures are those of its own record, for my deadline.
- The fallback never changes which bus leads the answer, or the warning.

Days set aside:
- The advice is exactly what it would be if nobody had reported on the days that are now set aside. So are the dots, a bus's figures and the first screen's counts.
- A range covers every bus of its commute and no other, from 03:00 on its first day to 02:59 after its last.
- No two ranges of a commute share a day.
- Adding or removing a range never changes or deletes a report.

## Other rules that a user would notice
- I can accept from 0 to 19 late days in twenty.
- A trip stays in the record, however old.
- Arriving in the very minute that I have to is on time.
- The share of late trips isn't rounded: 1 late trip in 19 is more than 1 in twenty.
- Of two good departures that leave in the same minute, the one with the smaller share of late trips is recommended.
- The bus that leads the answer has the chart's "Catch this", is drawn on the first screen, and is the one that the report form offers. Each slipping bus's row says so.
- Of the later running buses that have five trips, came on one of their recent trips and leave before I have to arrive, the fallback is the one that was late on the smallest share of its trips, unrounded. Of equal shares it's the first to leave, and if those leave together, either. It may be on any line, be slipping, or be late more often than I accept, even every time.
- On the commute's screen and the first screen, an answer that leads with a bus ends with "If you miss the 7:30 AM", giving that bus's time, and then its fallback or "we can't recommend a later bus". "No bus to count on" has no such line.
- Wherever a bus's dots are drawn, its recent trips are larger, ringed, and in a strip of their own above the older ones. One that never came is a cross at the end of that strip.
- A range has a first day, a last day that isn't before it, and a reason of 1 to 60 characters that isn't blank. It can be of any length, past or to come, and can be removed but not edited. If it would share a day with others, the refusal names the earliest.
- A trip that's set aside stays in its bus's table with the reason, unless only disabled riders reported it. An answer says how many of its leading bus's trips were set aside.
- While a range covers the present moment, its commute's answer says that today is set aside, and why, whether or not buses run today. That's on both screens, below any warning and above the fallback, and "No bus to count on" has it too. An open screen follows the clock within a minute. The line changes no bus, figure or warning.
- I can make, change and delete reports for a day that's set aside, and the forms for making and changing one say that it is.
- Times are whole minutes on the clock in the commute's time zone, wherever the rider's device is.
- Edits of a line, stops, days or zone are corrections, and the record stays. When a commute's time zone is changed, its departures, reports and ranges keep their days and clock times.
- When the clocks go back, a time in the repeated hour can be reported while the clock shows that time or a later one. So 01:40 is refused from the second 01:00 until the second 01:40. When they go forward, a skipped time can be reported from the jump on.
- A ride goes by the clock, even when the clocks change. So 01:45 to 03:15 counts as 90 minutes on the night that they go forward, and one that ends earlier on the clock than it began can't be reported when they go back.
- A ride takes from one minute to six hours, which catches a mix-up of AM and PM. It may pass midnight, and belongs to the day on which it left.
- "Just now" fills in the day as well as the time, so that the report is of the ride that has just ended. It fills in nothing on a report of an earlier day. It can't be pressed until the page has had the commute's clock from the server, and then works with no signal too.
- I have one report for each bus and day. A second is refused, and I can change the first. If I gave the wrong bus or day, I delete it and report again.
- A new report has to be for one of the last 90 days, and for a date on which that bus leaves. Whatever a saved report's date, I can change or delete it, and it counts unless its day is set aside.
- A bus that leaves from 00:00 to 02:59 runs in the night after each of the commute's days, and its reports carry the calendar date on which it left. So on a Monday to Friday commute, it's reported for Tuesday to Saturday. The form says so, and a refusal names those days.
- "Add a departure" opens with the line of the departure that was last added or moved. After I add one, it clears the times and keeps my line. After Back or a reload, what I had typed is quoted, and not put back, if the form now opens with another line, or if I had added a bus on a new one.
- A retired departure isn't drawn or recommended, and takes no new reports. It keeps its record, and can be brought back.
- A commute can't have two running departures of the same line at the same time, since they'd split one bus's record. Case, outer spaces, U+200B, U+200C, U+200D, U+2060, U+FEFF and U+00AD don't make a different line.
- If an earlier release saved a pair that differ only by those invisible characters, both still run. An organizer can retire or rename either, and an edit that would leave them a pair is refused.
- A commute can be deleted only when it has no departures. Its ranges, and the goals that riders saved for it, go with it.
- The chart lists buses from 03:00 on, whatever my deadline, so those just after midnight come last. The organizer's table and the report form list them from midnight on.
- An arrival over 45 minutes behind the timetable may be drawn as "off the chart". For a bus with five arrivals or more, that's counted from its middle arrival, if it's later.
- Until I choose or save a goal, a commute opens at 2 late days in twenty, and the first quarter hour after its middle bus is due, counting buses from midnight.
