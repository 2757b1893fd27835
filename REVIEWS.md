# Reviews

## 8 January 2027, at ed5c0ff
No bug found.

### What I tried
On the built server, with the page in Chromium:
- 1,600 goals on 16 commutes, compared word for word with a separate model of the advice, the warning and the fallback. They had ties, buses around midnight and 03:00, deadlines six hours away, days set aside, several reports of one trip, and a disabled rider. The server was killed and restarted before they were read. All agreed, and so did the first screen, for one goal on each commute.
- A visitor, a disabled rider, a rider making an organizer's call, deleting someone else's report, and one report sent eight times at once.
- Typing times key by key, odd lines, reasons and time zones, and the longest names at 360 px.
- 200 buses with 17,800 trips. The commute opened in 1.2 s, and a new deadline took under 0.4 s.

In scenes: reloading or leaving a half-written report, a bus that's retired or a report that's deleted while its form is open, bad goals in the address, a range from the year 0 to 9999, and 400 random steps from each of six screens.

I didn't try years of history, the nights on which clocks change, or an earlier release's data.

### For the owner to decide
These follow the rules as written, but could hurt a rider. Unless it says otherwise, she's due at 08:20, accepts 2 late days in twenty, and is told to catch a 07:30.

1. **"There's no bus to fall back on" can hide a good bus.** A 07:45 that was on time on all four of its trips gets that line, so a rider who has missed the 07:30 may give up on a bus that would do. An 08:25 with ten trips gets it too. This is the first open question in NOTES.md. Should the line say that a later bus runs?
2. **The fallback can be a bus that has never come.** A 07:40 never came on any of its ten days, and an 08:00 arrived at 08:21 on all ten. She's told to catch the 07:40, since both were always late and it leaves first. Should such a tie go to the bus that comes?
3. **The fallback can leave in the minute that she's due.** With only an 08:20 to follow, she's told to catch it, "on 0 of its 10 trips", while its row says "leaves too late". This is the second open question in NOTES.md.
4. **An organizer can't tell whom to disable for false reports.** Ann reported 40 good trips of the 07:30. Bo joined and said that five of them never came, and the answer became "No bus to count on". No screen says who did it. Finding out means disabling riders in turn, which also gives away what the honest ones reported. Anyone can join, and one account made 17,800 reports in 8 seconds.
5. **A pasted line can still be listed twice.** Beside a 42 at 07:30, "42" after U+200E, or between U+202A and U+202C, is accepted at 07:30. These direction marks are invisible too, but aren't among the six that are ignored. Riders would split the bus's record.
6. **A later deadline can lose a night bus.** A 02:50 that always arrived at 07:50 is the answer for 08:50, but for 08:51 "none has shown that it gets there". This is the six-hour limit in README.md.

One blemish: a stop's name with a very long word, such as "Schillerstraße/Bundesverwaltungsgericht", runs off a 360 px screen, and the page scrolls sideways. The answer stays readable.
