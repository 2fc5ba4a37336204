# Reviews

## 8 January 2027, at f84a692
One small bug, and nothing wrong with pay, privacy or saved data.

### What I tried
- About 4,500 random sheets and 900 boards from the built server, against a model of my own. They had rates, holidays, days off, day's ends and changes of terms, in 11 zones and around their clock changes. The only differences were the model's: it took the first showing of a repeated day's end, and had older rules for Havana.
- A visitor, a colleague, another supervisor and an admin asking for Ann's claim. Inviting an address again, a disabled invitee, and a supervisor disabling their equal.
- Six Accepts and three Take backs at once, a request repeated across a `kill -9`, two admins editing the same terms, and a stale form.
- Dates in the years 1 and 9999, a formula as a name in the CSV, and the drawing on a phone. With 1,500 accepted nights, each query that I timed took under 30 ms.

The team below is in London, with a minimum of 120 minutes, £30 an hour, 11 hours' rest, a usual start of 08:00, and days off. Dates are in 2026.

### Bugs
**1. A sheet with a day's end and no callout doesn't say why its due-back time has moved.**
- Input: Mon 16 Nov is a holiday. On the night of Fri 13 Nov, Ann sets "My day's work ended at" to 23:00, and enters no callout. It's the same with 17:00 and no holiday.
- Right answer: 08:00 on Tue 17 Nov, with the reason. The ticket and NOTES.md both say that where days off have moved the due-back time, the sheet "says why".
- What it did: the drawing has a rest that ends at 10:00, and "Due back 08:00 on Tue 17 Nov →". Nothing on the sheet mentions days off, weekends or holidays. The reason appears once there's a callout.

### For the owner to decide
Each of these follows NOTES.md, but could hurt someone.
1. **Correcting the minimum marks no accepted night, and can make "would now be" misleading.** The night of Mon 9 Nov has 03:00–03:05, and is accepted for £60.00. Al corrects the minimum to 180 minutes, and it isn't marked, though it now earns £90.00. He also corrects the rate to £40, and its sheet says that it "would now be £80.00" and that "only reopening corrects it". Reopening gives £120.00.
2. **Someone can be due back just after midnight.** The night of Mon 9 Nov has 10:00–13:30 on Tuesday. The sheet and the board say 00:30 on Wednesday, though the team starts at 08:00, and Agreement says "Nobody is due back earlier". With 03:00–03:10 on that night and 13:00–13:30 on the next, Monday's sheet still says "Wed 00:30", while Tuesday's and the board say "Wed 08:00".
3. **A departed supervisor's payroll can be in nobody's sight.** Sue accepts £60.00, and Al disables her, which leaves Ann with no supervisor. Al's payroll shows no line, and no sign that one may be unpaid, until he gives Ann a supervisor, who then sees it.

I also saw two gaps that the owner has settled. If an earlier rest counts, a day that ended at 17:00 and a callout of 05:00–15:00 give "Due back Tue 08:00", in the middle of that callout. And a longer rest that's still owed for a night over five days old isn't on the board.
