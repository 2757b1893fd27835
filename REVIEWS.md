# Reviews

## 8 January 2027, second review, at 55419ac
Two bugs, both small. Each was seen on the built server, with the page in Chromium 156.

### Bugs
1. **A departure can be saved on a line that the organizer didn't choose.**
   - Input: a commute has a 42 at 07:30, so "Add a departure" shows the line 42. Ann leaves that, and types 07:45 and 08:15. Meanwhile Bo, another organizer, adds a 9 at 08:20. Ann presses Enter.
   - Right answer: a 42 at 07:45, which is the form that she filled in. Two organizers who each type in one line's timetable shouldn't get each other's lines.
   - What it did: her Line field turned to 9 while she was in "Due to arrive". Her times stayed, there was no notice, and **a 9 at 07:45** was saved.
   - It also happens if she typed 42 herself for the departure before, though not if she typed it for this one. One organizer is enough: with 42, 09:00 and 09:30 in the form, she corrected a 9 from 08:20 to 08:21 in the table. "Add departure" then saved a 9 at 09:00.
2. **"Just now" is an hour off the server's clock on a commute in Havana.**
   - Input: a daily commute in America/Havana has a bus that leaves at 08:11 and is due at 09:26. At 13:26 UTC on 8 January 2027, a rider presses "Just now" and sends the report. The server's clock for that commute is 09:26: it accepts an arrival at 09:26, and refuses one at 09:28.
   - Right answer: 09:26. NOTES.md says that times go by the commute's clock, and that "Just now" reports the ride that has just ended.
   - What it did: it filled in **08:26**, which was saved as "60 min ahead". So a late bus can go on record as early. For a bus that left at 08:56, the report was refused with "A bus arrives after it leaves".
   - I couldn't check Havana's real time from here. If it was 08:26, then the server accepts arrivals that are an hour in the future, which NOTES.md also rules out. Of the 596 zone names that I tried, only this one and its alias Cuba disagreed.

### What I tried
I looked where the first review didn't, and found nothing else wrong.
- **Years of history:** five years of 80 buses, or 146,080 trips, entered through a scratch build with no limit of 90 days and then served by the real one. The figures in the answer and the fallback matched a separate count, and a five-year-old report could be changed. A commute of 20 buses opened in 2.4 s, and a new deadline took under 0.8 s. With the browser slowed four times, as on a phone, those were 9 s and 3 to 4 s.
- **Earlier releases:** data saved by the builds of c97fb9a and 7266445, with a disabled rider and night buses. The first also had three look-alike lines, and a report that a change of zone had put in the future. I upgraded each under a half-written report, and tried to go back. Nothing was lost. A second server on the same data, and a log that was cut in half, were both refused at the start.
- **Clock changes,** in scenes: "Just now" on the nights that they change in New York, Santiago and Lord Howe, and over a new year and a leap day.
- **Accounts:** two admins demoting each other at once, 200 times, an organizer taking over an admin's invitation, a disabled invitation, a disabled rider joining again, and ADMIN_EMAIL naming an existing member.
- **The page:** one report changed on two devices, rows that move under an open form or question, a session that ends during a report, Back after signing out, two-digit years, sorting, and six languages.

I didn't try Safari, Firefox, a real mail relay, or restoring a backup.

### For the owner to decide
These follow the rules as written, but could hurt a rider. In the first two, she's due at 08:20 and accepts 2 late days in twenty.

1. **The fallback can be a bus that has stopped coming, with no warning.** A 07:45 was on time for 70 days, and never came on the last ten. A 07:50 was on time on 68 of 80, including the last twenty. She's told "If you miss it, catch the 7:45 AM", "on 70 of its 80 trips". Its row doesn't say "slipping" either, since it falls short of her standard. Should the line mention its recent trips?
2. **A record from years ago can lead the answer.** A 07:45 has just five trips, all three years old, and a 07:30 was on time on each of the last 40 days. She's told to catch the 07:45, "on 5 of its 5 trips", and the answer doesn't say how old those are. Should it?
3. **The nights on which clocks change skew a night bus's record.** A 01:45 that takes its usual 30 minutes is recorded as "60 min behind" when they go forward. When they go back, its true arrival at 01:15 is refused. NOTES.md names both. Setting the day aside removes the first, but also takes out that day's other buses.

One blemish: searching the time zones for "London " with a space after it, as a phone's keyboard may leave, gives "No matches".

## 8 January 2027, at ed5c0ff
No bug found.

### What I tried
On the built server, with the page in Chromium:
- 1,600 goals on 16 commutes, compared word for word with a separate model of the advice, the warning and the fallback. They had ties, buses around midnight and 03:00, deadlines six hours away, days set aside, several reports of one trip, and a disabled rider. The server was killed and restarted before they were read. All agreed, and so did the first screen, for one goal on each commute.
- A visitor, a disabled rider, a rider making an organizer's call, deleting someone else's report, and one report sent eight times at once.
- Typing times key by key, odd lines, reasons and time zones, and the longest names at 360 px.
- 200 buses with 17,800 trips. The commute opened in 1.2 s, and a new deadline took under 0.4 s.

In scenes: reloading or leaving a half-written report, a bus that's retired or a report that's deleted while its form is open, bad goals in the address, a range from the year 0 to 9999, and 400 random steps from each of six screens.

I didn't try years of history, the nights on which clocks change, or an earlier release's data.

### For the owner to decide
These follow the rules as written, but could hurt a rider. Unless it says otherwise, she's due at 08:20, accepts 2 late days in twenty, and is told to catch a 07:30.

1. **"There's no bus to fall back on" can hide a good bus.** A 07:45 that was on time on all four of its trips gets that line, so a rider who has missed the 07:30 may give up on a bus that would do. An 08:25 with ten trips gets it too. This is the first open question in NOTES.md. Should the line say that a later bus runs?
2. **The fallback can be a bus that has never come.** A 07:40 never came on any of its ten days, and an 08:00 arrived at 08:21 on all ten. She's told to catch the 07:40, since both were always late and it leaves first. Should such a tie go to the bus that comes?
3. **The fallback can leave in the minute that she's due.** With only an 08:20 to follow, she's told to catch it, "on 0 of its 10 trips", while its row says "leaves too late". This is the second open question in NOTES.md.
4. **An organizer can't tell whom to disable for false reports.** Ann reported 40 good trips of the 07:30. Bo joined and said that five of them never came, and the answer became "No bus to count on". No screen says who did it. Finding out means disabling riders in turn, which also gives away what the honest ones reported. Anyone can join, and one account made 17,800 reports in 8 seconds.
5. **A pasted line can still be listed twice.** Beside a 42 at 07:30, "42" after U+200E, or between U+202A and U+202C, is accepted at 07:30. These direction marks are invisible too, but aren't among the six that are ignored. Riders would split the bus's record.
6. **A later deadline can lose a night bus.** A 02:50 that always arrived at 07:50 is the answer for 08:50, but for 08:51 "none has shown that it gets there". This is the six-hour limit in README.md.

One blemish: a stop's name with a very long word, such as "Schillerstraße/Bundesverwaltungsgericht", runs off a 360 px screen, and the page scrolls sideways. The answer stays readable.
