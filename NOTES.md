# Notes

The brief uses "trip" in two senses. Here a **commute** is a journey from one stop to another, a **departure** is a bus on its timetable, and a **trip** is that bus on one day. A **range** is some days of a commute that an organizer has set aside.

## Open questions
None.

## Rules that always hold
Who may do what:
- A visitor sees nothing until they've joined or signed in. Whoever joins is a rider.
- A rider sees every commute, its ranges and every departure's trips, reports on buses, and saves their own goal for each commute.
- An organizer is a rider who also keeps the timetable and the ranges, which nobody else can change, and invites or disables riders. An admin is an organizer who also gives out roles.
- Only I can make, change or delete my reports. Not even an organizer can, and neither can disabling me or setting days aside.
- Nobody else is shown which buses I've reported, or when I have to arrive. But if I'm disabled, whoever compares the records before and after may work out what I reported.

Time:
- A commute has one clock, which shows the server's time in the commute's zone, in whole minutes, whatever device I use. Reports are accepted by it, and "Just now", the day that the report form offers and whether today is set aside go by it.
- A **commute's day** runs from 03:00 to 02:59, so a time from 00:00 to 02:59 belongs to the day before its date. Ranges and the days of the week on which a bus runs go by that day. So do "before", "later" and "latest", except that a departure within six hours of my deadline on the clock is taken to be just that far from it. A report carries the calendar date on which its bus left, so a weekday commute's 00:05 is reported for Tuesday to Saturday.
- Nobody reports an arrival that hasn't happened yet, or says that a bus never came before it was due to leave. Nor can a commute's zone be changed to one in which any of its reports would be still to come, even a disabled rider's.

Timetables:
- Once "Add a departure" has opened, only I change what's in it, so a departure is saved as I filled it in. It opens with the line of the departure that was last added or moved. After I add one, it clears the times and keeps my line. After Back or a reload, what I had typed is quoted, and not put back, if the form now opens with another line, or if I had added a bus on a new one.
- Once a departure has been reported, even by someone who is now disabled or on a day that's set aside, it can't be deleted or moved to another time.
- My report is never filed against a bus that leaves at another time than the one I chose. Moving a departure replaces it with a new one, so a report or a link for the old time is refused.
- No two ranges of a commute share a day. A range covers every bus of its commute, and no other.

Records:
- Several reports of one bus on one day count as one trip, with the worst outcome. Never coming is worse than any arrival, and counts as late.
- The advice, the dots, a bus's figures and the first screen's counts are exactly what they would be if those who are now disabled had never reported, and nobody had reported on the days that are now set aside.

Advice:
- A bus is **good enough** if it has at least five trips, and was late no more often than I accept. I'm told the latest such bus, and that there's none only when there's none.
- If that bus is slipping, I'm warned. A good bus is **slipping** if at least two of its recent trips were late, and that's a larger share than I accept. Its **recent trips** are the five with the latest dates among those that count, however old.
- The answer then leads with the **safer bus**, which is the latest good one that isn't slipping. Only if there's none am I told so, and the slipping bus leads.
- I'm never told to catch a bus that leaves after I have to arrive.
- The **fallback** is the bus to catch if I miss the one that leads. It's chosen from the running buses that have five trips, came on one of their recent trips, and leave later than that one but before I'm due. It's the one that was late for my deadline on the smallest share of its trips, then the first to leave, and then either. It may be on any line, be slipping, or be late more often than I accept, even every time. On both screens, an answer that leads with a bus ends with "If you miss the 7:30 AM", giving that bus's time, and then the fallback with its own figures, or "we can't recommend a later bus".

## Other rules that a user would notice
Goals and answers:
- I can accept from 0 to 19 late days in twenty. Arriving in the very minute that I have to is on time, and no share is rounded, so 1 late trip in 19 is more than 1 in twenty.
- Until I choose or save a goal, a commute opens at 2 late days in twenty, and the first quarter hour after its middle bus is due, counting buses from midnight.
- The bus that leads the answer has the chart's "Catch this", is drawn on the first screen, and is the one that the report form offers. The answer says how many of its trips were set aside.
- While a range covers the present moment, its commute's answer says that today is set aside, and why, whether or not buses run today. That's on both screens, below any warning and above the fallback, and "No bus to count on" has it too. An open screen follows the clock within a minute.

The chart:
- It lists buses in the order of the commute's day, whatever my deadline, and each slipping bus's row says so. The organizer's table and the report form list them from midnight on.
- Wherever a bus's dots are drawn, its recent trips are larger, ringed, and in a strip of their own above the older ones. One that never came is a cross at the end of that strip.
- An arrival over 45 minutes behind the timetable may be drawn as "off the chart". For a bus with five arrivals or more, that's counted from its middle arrival, if it's later.

Reports:
- I have one report for each bus and day. A second is refused, and I can change or delete the first, whatever its date. If I gave the wrong bus or day, I delete it and report again.
- A new report has to be for a day of the week on which that bus leaves, and a refusal names those days. For a bus after midnight, the form names them too.
- A ride may pass midnight, and belongs to the day on which it left. It goes by the clock, even when the clocks change. So 01:45 to 03:15 counts as 90 minutes on the night that they go forward, and one that ends earlier on the clock than it began can't be reported when they go back.
- When the clocks go back, a time in the repeated hour can be reported while the clock shows that time or a later one. So 01:40 is refused from the second 01:00 until the second 01:40. When they go forward, a skipped time can be reported from the jump on.
- "Just now" fills in the day as well as the time, so that the report is of the ride that has just ended. It fills in nothing on a report of an earlier day. It can't be pressed until the page has had the commute's clock from the server, and then works with no signal too.

Days set aside:
- A range has a first day, a last day that isn't before it, and a reason of 1 to 60 characters that isn't blank. It can be of any length, past or to come, and can be removed but not edited. If it would share a day with others, the refusal names the earliest.
- The forms for making and changing a report say when its day is set aside. Its trip stays in its bus's table with the reason, unless only disabled riders reported it.

Timetables:
- Edits of a line, stops, days or zone are corrections, and the record stays. In a new zone, a commute's departures, reports and ranges keep their days and clock times.
- A retired departure isn't drawn or recommended. It keeps its record, and can be brought back.
- Case, outer spaces, U+200B, U+200C, U+200D, U+2060, U+FEFF and U+00AD don't make a different line. If an earlier release saved two buses that differ only by those invisible characters, both still run. An organizer can retire or rename either, and an edit that would leave them a pair is refused.
