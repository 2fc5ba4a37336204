# Reviews

## 8 January 2027, at f84a692
One small bug, and nothing wrong with pay, privacy or saved data.

### What I tried
- About 4,500 random sheets and 900 boards from the built server, against a model of my own. They had rates, holidays, days off, day's ends and changes of terms, in 11 zones and around their clock changes. The only differences were the model's: it took the first showing of a repeated day's end, and had older rules for Havana.
- A visitor, a colleague, another supervisor and an admin asking for Ann's claim. Inviting an address again, a disabled invitee, and a supervisor disabling their equal.
- Six Accepts and three Take backs at once, a request repeated across a `kill -9`, two admins editing the same terms, and a stale form.
- Dates in the years 1 and 9999, a formula as a name in the CSV, and the drawing on a phone. With 1,500 accepted nights, each query that I timed took under 30 ms.

The team below is in London, with a minimum of 120 minutes, £30 an hour, 11 hours' rest, a usual start of 08:00, and days off. Dates are in 2026.

### Bugs
**1. A sheet with a day's end and no callout doesn't say why its due-back time has moved.**
- Input: Mon 16 Nov is a holiday. On the night of Fri 13 Nov, Ann sets "My day's work ended at" to 23:00, and enters no callout. It's the same with 17:00 and no holiday.
- Right answer: 08:00 on Tue 17 Nov, with the reason. The ticket and NOTES.md both say that where days off have moved the due-back time, the sheet "says why".
- What it did: the drawing has a rest that ends at 10:00, and "Due back 08:00 on Tue 17 Nov →". Nothing on the sheet mentions days off, weekends or holidays. The reason appears once there's a callout.

### For the owner to decide
Each of these follows NOTES.md, but could hurt someone.
1. **Correcting the minimum marks no accepted night, and can make "would now be" misleading.** The night of Mon 9 Nov has 03:00–03:05, and is accepted for £60.00. Al corrects the minimum to 180 minutes, and it isn't marked, though it now earns £90.00. He also corrects the rate to £40, and its sheet says that it "would now be £80.00" and that "only reopening corrects it". Reopening gives £120.00.
2. **Someone can be due back just after midnight.** The night of Mon 9 Nov has 10:00–13:30 on Tuesday. The sheet and the board say 00:30 on Wednesday, though the team starts at 08:00, and Agreement says "Nobody is due back earlier". With 03:00–03:10 on that night and 13:00–13:30 on the next, Monday's sheet still says "Wed 00:30", while Tuesday's and the board say "Wed 08:00".
3. **A departed supervisor's payroll can be in nobody's sight.** Sue accepts £60.00, and Al disables her, which leaves Ann with no supervisor. Al's payroll shows no line, and no sign that one may be unpaid, until he gives Ann a supervisor, who then sees it.

I also saw two gaps that the owner has settled. If an earlier rest counts, a day that ended at 17:00 and a callout of 05:00–15:00 give "Due back Tue 08:00", in the middle of that callout. And a longer rest that's still owed for a night over five days old isn't on the board.

## 8 January 2027, second review, at ecefdac
Two bugs, both in the page. The first review's bug is still open, since no code has changed.

### What I tried
The first review was mostly of the sums, so this one is of the page, the accounts and the data folder.
- Open screens, in scenes and some in Chromium, while the claim, the terms, the supervisor or the reader's role changed. A double click, a lost reply, unsent typing, a callout that's replaced while it's being corrected, and another person signing in on the same browser.
- The buttons of My nights around a clock change, oddly typed rates, a German browser, bad addresses, a table's second page, and a long name with markup in it.
- Two admins demoting each other at once, and a demotion racing an invitation or a choice of supervisor. Links that were replaced, disabled or older than the password, other spellings of an address, and ADMIN_EMAIL naming someone who has an account.
- A mail relay that's down until after a restart. A store that's cut short, altered, missing a file, reached through a link or opened twice. None lost anything without saying so.
- 40 people with 300 nights each. Payroll's 11,920 lines added up, and took 0.12 s, which was the slowest query that I timed.
- I didn't try out/backup, since `stet deploy docker` doesn't work with this copy of the toolchain.

The team below is in London, with a minimum of 120 minutes, £30 an hour, 11 hours' rest, a usual start of 08:00, and no days off. Sue supervises Ann, and Al is an admin.

### Bugs
**1. Just after noon on the day that the clocks go forward, "Last night" opens the night before last.**
- Input: Saturdays pay £45, and Sundays £60. Ann works 05:00–05:30 on Sun 28 Mar 2027. At 12:30 that day she opens My nights, presses "Last night", and enters those times.
- Right answer: the night of Sat 27 Mar, which ended half an hour ago. There the callout pays £120.00, and the board has her resting until 16:30.
- What it did: it opened the night of Fri 26 Mar, and saved the callout on Saturday morning, for £90.00. The board says "Nobody is resting late". Only the sheet's dates give it away. At 13:05 the button is right, as it is at 12:30 on the day before.

**2. Accept isn't stopped if a claim is taken back, changed and sent again while the supervisor has it open.**
- Input: Ann's night of Mon 9 Nov 2026 has 02:00–02:30, and is waiting. Sue has its sheet open in a visible tab, with "Accept £60.00". Ann takes it back, adds 04:00–11:30, and sends it, with four seconds between each. Four seconds later, Sue presses the button, which now reads "Accept £285.00".
- Right answer: that press is stopped, and the next accepts. NOTES.md says that "Accept is stopped once if the breakdown changed while it was on the screen".
- What it did: the first press accepted the night, with no warning, and put £285.00 in Sue's payroll. I saw that in Chromium and in a scene. Yet she's stopped if Ann sends it again unchanged, or if Ann's three steps come all at once. She's also stopped in src/sheet.tests, where her tab is hidden meanwhile.

### For the owner to decide
Each of these follows NOTES.md, but could hurt someone.
1. **A leaver's pay can be taken back, or held up, with no way for the supervisor to put it right.** Ann's night is accepted for £60.00, and she's then disabled. Al corrects the rate to £40, and the sheet says that it would now be £80.00 and that "only reopening corrects it". Sue reopens it, payroll takes back the £60.00, and Ann can't sign in to send it again. Neither the sheet, its dialog nor Review says that she's disabled. Likewise, if she leaves with 11:30–11:40 unsent on one night, and 13:00–13:10 and 02:00–06:00 waiting on the next, Sue can't accept that £120.00 until the first night is accepted, and that one offers her no button. An admin has to let Ann back in.
2. **A day's work that ends before noon is taken for the next morning's.** The usual start is 04:00, and an earlier rest counts. Ann finishes at 11:30 on Sun 28 Feb 2027, and is called out at 23:00–23:10. At 13:00 on Monday she sets "My day's work ended at" to 11:30 on that night's sheet. It's taken as Monday's 11:30, and the board has her resting until 22:30. With 12:00, she's due at 04:00 on Monday. Unlike a callout's form, this one doesn't say which day it means.
