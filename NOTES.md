# Notes

## Open questions
None.

## Rules that always hold
**Pay**
- A callout earns a minimum block of paid time, from the minute that it begins.
- A call that begins within a block extends it only if it runs past its end, and then only to its own end.
- No minute is paid twice, within a night or between two nights.
- Every minute that was worked is paid.
- Each paid minute is priced once, at the highest rate that applies to it, and a night's parts add up exactly to its minutes and its pay.
- At the same terms and holidays, the order in which nights are entered and accepted makes no difference to their accepted pay.
- An accepted amount is the price of the blocks that the night's callouts earn, at the terms and holidays that it was accepted with.
- The choice of days off changes no block, no pay and no payroll line, and marks no price as out of date.
- Nobody accepts a breakdown that changed on their screen without being stopped once.
- No change of rates or holidays alters an accepted night's breakdown, or a line that payroll already has.
- What payroll is told about a night adds up to what's now accepted for it, in all and for each kind of rate.
- Each acceptance and each reopening counts in exactly one person's own payroll, that of whoever made it. No change of supervisor or role moves it to another's.

**Rest**
- Rest is measured from actual work, and never from the padded end of a paid block.
- Nobody is due back before they've had an unbroken rest of the agreed length.
- No night whose terms have days off makes someone due back on one.

**Who may see and do what**

| Who | Sees | Does |
|-|-|-|
| A visitor | Nothing | Signs in, once they've been invited |
| Someone on call | Their own claims and changes of supervisor, the agreement with its rates, holidays and days off, and when each colleague is due back | Enters their callouts, sends a night, and takes it back until it's decided |
| A supervisor | The same, the claims of the people whom they supervise, and the payroll lines of their own decisions | Accepts, returns and reopens those people's nights. Invites people on call, and disables those whom they supervise |
| An admin | The same as a supervisor, and no other claims | Also sets the agreement, adds and removes holidays, gives roles, chooses each person's supervisor, and disables or enables anyone else |

- Only I can change my callouts, and not while my night is waiting or accepted.
- Only my supervisor can accept, return or reopen my night, and nobody is their own supervisor.
- A night that isn't waiting is accepted only while its claimant is disabled, and only by their supervisor.
- No night is newly accepted before it's over, at noon on the team's clocks.
- An accepted night's pay doesn't change unless it's reopened. Only I and my supervisor learn that it would now be priced differently.
- A marked night's total is what it would pay if all that person's nights were reopened and then accepted in order.
- A night's history is only ever added to.
- Only an admin or my supervisor can disable me, and only an admin can enable anyone.
- Nobody becomes my supervisor without it showing in my list. Only I see that list, and nobody can edit or shorten it while my account exists.

## Other rules
- A night runs from noon to noon in the team's time zone, and has the date of its evening. A callout belongs to the night in which it begins.
- From noon, "Last night" opens the night that ended at that noon, also when the clocks have changed.
- A call that begins in the very minute that a block ends earns a new block.
- Callouts may overlap, but two can't have the same start and end. One lasts from a minute to 16 hours, and is entered once it's over. A night has at most 50.
- Time is paid as it really passed when the clocks change. A time that they skipped is refused, and for one that they repeated the form asks which was meant.
- Each set of terms has five kinds of hourly rate, in this order: ordinary, late, Saturday, Sunday and holiday. They're the same for the whole team, with nothing extra for grades or standing by. The last four are optional, have the ordinary rate's limits, and are refused if they're below it.
- A late rate needs a start and an end, which differ and may span midnight. Late hours include their start and not their end.
- A holiday has a date, past or future, and a name of 1 to 60 characters that isn't blank. A second on the same date is refused.
- Every paid minute, padding included, is priced by the date and time that the team's clocks showed as it began, also when they change. Saturdays, Sundays and holidays run from midnight to midnight.
- Rates are never added together. Between equal rates, a minute counts as the kind that's later in the order.
- The rates are those of the night that pays for the minute, even when its block runs past noon.
- A night's pay is rounded once, to the nearest hundredth, with a half going up. Each kind's part is rounded down, and the spare hundredths go, one each, to the parts that lost most. A tie goes to the kind that's later in the order.
- A sheet gives the minutes, rate and amount of each kind that the night has, and names a holiday in its pay only if some minutes earn the holiday rate on that date. Its drawing shows where the rate changes within a block, by more than color.
- Changing rates or holidays reprices every night that isn't accepted.
- A supervisor's next Accept, Return or Reopen is stopped once for any change to the breakdown since the sheet was opened, even if the total is the same, the change was undone, or the supervisor's own reopening brought it. That includes when each rate applies, and a holiday's name. It's also stopped if the claim was taken back or returned meanwhile.
- An accepted night keeps its breakdown and its holidays' names. It's marked in that person's list of nights exactly while it would come to another total if none of their nights were accepted, at the terms that each date now has and today's holidays. That includes a corrected minimum, and a callout on an earlier night, even an unsent one. Its sheet then gives that total, names no cause, and says that only reopening corrects it.
- What was accepted before there were higher rates is all ordinary time, at the amounts that it had, and so are its payroll lines.
- A block that runs past noon covers the next night's calls that begin within it. The earlier night then has to be accepted first, and reopened last.
- If the next night was accepted first, a block that runs into its pay is shown as stopping there, and can't be accepted until that night is reopened. A callout that runs into its pay can't be entered until then.
- If an earlier release accepted such a short block, its pay stands. To correct it, reopen that night and then the next, and accept them in order.
- The agreement chooses whether a full rest that came before a callout counts. At first it doesn't, so every callout starts the rest again. If it does, a callout after a full rest earns no more rest, however long it is, and the setting says so.
- A person may say when their day's work ended, which counts as work for rest but earns nothing. A rest before a callout can only count if they've said so.
- Work on a later night breaks a rest too.
- A person is due back when their rest is complete, or at the usual start of work if that's later. That's the next day's start, unless the team starts after noon and all the night's work began by then.
- Each set of terms chooses whether weekends and holidays are days off, from midnight to midnight on the team's clocks. At first they aren't, and nor are they in terms that an earlier release saved.
- Someone who's called out on a day off, or whose usual start or due-back time would fall on one, isn't due back until the usual start on the next working day, however far off that is. If their rest goes on past that start, they're due when it's complete.
- A night counts as a callout on a day off each of its own that has a minute on one, and any such callout of another night that broke its rest. Paid padding doesn't count, and nor does the end of a day's work.
- A night's days off go by its own terms, and by the holidays as they're listed now, even once it's accepted. A change to them doesn't stop Accept.
- Where days off have moved the due-back time, the sheet gives its time, weekday and date, with the year if that isn't the night's, and says why, with or without a callout. The drawing points to it, and doesn't stretch to reach it.
- Nobody misses a start on a day off, so the board doesn't show them as resting for it. Someone who missed a working day's start is shown until that rest is complete, even if that's on a day off.
- Colleagues see a due-back time as soon as a callout is entered, but only while a rest is keeping that person away past their usual start. If another call breaks that rest after noon, and after that day's usual start, they're shown as due the next day at the earliest.
- That time comes from the last five days' nights, even after the agreed rest is shortened.
- A due-back time may hint at when the last job ended, to a colleague who knows the agreed rest.
- A night uses the terms for its date, and keeps them once it's accepted. Nothing can be entered for a night before the first terms, and those can't be removed.
- The time zone and the currency can't change while any night is saved.
- Once a night's history has 200 steps, it can't be taken back. It can still be returned, sent and accepted.
- Each person has one named supervisor, and the role alone shows nobody's claims.
- Until a waiting night is over, its sheet tells the supervisor when they can accept it, and allows that from then without a reload. A night that an earlier release accepted early stays accepted.
- While someone is disabled, their supervisor can accept any of their nights that has a callout, as it stands, even if it's returned or not sent. The other rules about accepting still apply, and the history gains only the acceptance. The sheet and Review tell the supervisor that they're disabled, though Review's queue and count are still only of waiting nights. Enabling them ends this, and what was accepted stands.
- A supervisor sees a night before it's sent, and has to give a reason to return or reopen one.
- Whoever invites a person supervises them, until an admin changes that. Only their supervisor or an admin can withdraw the invitation, or send it again. A new supervisor takes over all their nights, and the old one keeps only their own payroll lines, with no link to the night and no news of it. Demoting or disabling a supervisor leaves their people with none, and what those people send waits for a new one.
- Only an admin can withdraw the invitation of someone who's disabled, since inviting that address again would let them in. People offers each reader only what they may do.
- A person's list has each change of their supervisor, newest first: when it happened, who made it, and who supervised them from then on, or nobody. That includes being invited, and losing a supervisor who's demoted, disabled or withdrawn. Choosing the same one again adds nothing. For an account from an earlier release, it starts empty.
- That list gives each name as it was then, and also as it is now if that differs. Its times are in UTC until the team has a time zone.
- Payroll lists a night in the month in which it was accepted. Reopening it adds a line that takes back exactly the parts that were accepted.
- Payroll shows each person's time and pay by kind for the month, leaving out a kind in which both come to nothing. Both CSVs have a line for each decision. After "Currency" come the minutes and the amount of each kind, in order, with 0 and 0.00 where there's none.
- Someone who's no longer a supervisor can't read their payroll. Their lines stay theirs, and they see them again if they're made a supervisor again. Until then, nobody sees those of a claimant who has no supervisor.
- While whoever made a decision is disabled or is no longer a supervisor, the claimant's present supervisor sees that line, and nobody else does. It's shown apart, under the decider's name, with its own CSV and a warning that it may have been paid already. It never enters that supervisor's own totals or CSV.
- Anyone may change their own name, so payroll's CSV has their email address too.
