# Notes

## Open questions
None.

## Rules that always hold
**Pay**
- A callout earns a minimum block of paid time, from the minute that it begins. A call that begins within a block extends it only if it runs past its end, and then only to its own end.
- Every minute that was worked is paid, and none is paid twice, within a night or between two nights.
- Each paid minute is priced once, at the highest rate that applies to it, and a night's parts add up exactly to its minutes and its pay.
- At the same terms and holidays, the order in which nights are entered and accepted makes no difference to their accepted pay.
- An accepted amount is the price of the blocks that the night's callouts earn, at the terms and holidays that it was accepted with. Its breakdown and its holidays' names don't change unless it's reopened, and a line that payroll already has never changes.
- An accepted night is marked exactly while it would pay another total if all that person's nights, even unsent ones, were accepted afresh and in order, at the terms that each date now has and today's holidays. Only they and their supervisor learn of the mark, and of that total.
- What payroll is told about a night adds up to what's now accepted for it, in all and for each kind of rate.
- Each acceptance and each reopening counts in exactly one person's own payroll, that of whoever made it. No change of supervisor or role moves it to another's.

**Rest**
- Nobody is due back before they've had an unbroken rest of the agreed length, measured from actual work and never from the padded end of a paid block.
- No night whose terms have days off makes someone due back on one. That choice changes no block, pay, mark or payroll line, and doesn't stop Accept.

**Who may see and do what**

| Who | Sees | Does |
|-|-|-|
| A visitor | Nothing | Signs in, once they've been invited |
| Someone on call | Their own claims and changes of supervisor, the agreement with its rates, holidays and days off, and when each colleague is due back | Enters their callouts, sends a night, and takes it back until it's decided |
| A supervisor | The same, the claims of the people whom they supervise, and the payroll lines of their own decisions | Accepts, returns and reopens those people's nights. Invites people on call, and disables those whom they supervise |
| An admin | The same as a supervisor, and no other claims | Also sets the agreement, adds and removes holidays, gives roles, chooses each person's supervisor, and disables or enables anyone else |

- Only I can change my callouts, and not while my night is waiting or accepted.
- Only my supervisor can accept, return or reopen my night, and nobody is their own supervisor.
- No night is newly accepted before it's over, at noon on the team's clocks.
- A night that isn't waiting is accepted only while its claimant is disabled. Their supervisor can then accept any that has a callout, as it stands, and its history gains only the acceptance.
- Nobody decides on a breakdown that has changed since they opened its sheet without being stopped once, at their next Accept, Return or Reopen. That includes when each rate applies and a holiday's name, even if the total is the same, the change was undone, or their own reopening brought it. They're also stopped if the claim was taken back or returned meanwhile.
- A night's history is only ever added to.
- Only an admin or my supervisor can disable me, and only an admin can enable anyone.
- Nobody becomes my supervisor without it showing in my list. Only I see that list, and nobody can edit or shorten it while my account exists.

## Other rules
These are the ones that neither SPEC.md nor README.md gives.

**The agreement**
- A night uses the terms for its date, and follows any change to them or to the holidays until it's accepted. Nothing can be entered for a night before the first terms, and those can't be removed.
- The time zone and the currency can't change while any night is saved.
- The rates are the same for the whole team. The four higher ones are optional, and have the ordinary rate's limits. Late hours include their start and not their end, and may span midnight.
- A holiday can be past or future. Its name can't be blank, and a second on the same date is refused.

**Entering a night**
- Callouts may overlap, but two can't have the same start and end. One lasts from a minute to 16 hours, and is entered once it's over. A night has at most 50.
- Time is paid as it really passed when the clocks change. A time that they skipped is refused, and for one that they repeated the form asks which was meant.
- From noon, "Last night" opens the night that ended at that noon.

**Pay**
- Every paid minute, padding included, is priced by the date and time that the team's clocks showed as it began, at the rates of the night that pays for it. Saturdays, Sundays and holidays run from midnight to midnight.
- A block that runs past noon covers the next night's calls that begin within it, so the earlier night is accepted first and reopened last. If the next night was accepted first, the block is shown as stopping at its pay. Until that night is reopened, the block can't be accepted, and a callout that runs into that pay can't be entered.
- A sheet gives the minutes, rate and amount of each kind that the night has, and names a holiday only if some minutes earn the holiday rate on that date. Its drawing shows where the rate changes within a block, by more than color.
- A marked night's sheet gives the other total, names no cause, and says that only reopening corrects it.

**Rest**
- The end of a day's work counts as work for rest, but earns nothing.
- The terms choose whether a full rest between that end and a callout counts. At first it doesn't, so every callout starts the rest again. If it does, a callout after a full rest earns no more rest, however long it is, and the setting says so.
- A night's usual start is the next day's, unless the team starts after noon and all the night's work began by then.
- Days off are at first turned off. A night goes by its own terms for them, and by the holidays as they're listed now, even once it's accepted. Someone who's called out on one, or whose usual start or due-back time would fall on one, is due at the next working day's usual start, however far off that is, or when their rest is complete if that's later. They're called out on one if any minute of that night's callouts is on it, or of another night's callout that broke the rest. Padding and a day's end don't count.
- Where days off have moved the due-back time, the sheet says why, and gives its time, weekday and date, with the year if that isn't the night's. The drawing points to it, and doesn't stretch to reach it.
- The board shows someone as soon as their work is entered, and until their rest is complete, even if that's on a day off. If another call breaks that rest after noon, and after that day's usual start, they're shown as due the next day at the earliest. The time may hint at when their last job ended, to a colleague who knows the agreed rest.

**Deciding**
- A supervisor sees a night before it's sent, and has to give a reason to return or reopen one.
- Until a night is over, its sheet tells the supervisor when they can accept it, and allows that from then without a reload.
- Review's queue and count have only waiting nights. Review and the sheet tell a supervisor when someone is disabled, and what was accepted for them stands if they're enabled again.
- A night whose history has 200 steps can't be taken back, but can still be returned, sent and accepted.

**People**
- Each person has one supervisor, who is at first whoever invited them. A new one takes over all their nights, and the old one keeps only their own payroll lines, with no link to the night and no news of it. Demoting, disabling or withdrawing a supervisor leaves their people with none, and what those people send waits for a new one.
- Only their supervisor or an admin can withdraw someone's invitation, or send it again. If they're disabled, only an admin can withdraw it, since inviting that address again would let them in. People offers each reader only what they may do.
- A person's list of supervisors has the newest change first, and includes being invited and being left with nobody. Choosing the same one again adds nothing. It gives each name as it was then, and also as it is now if that differs. Its times are in UTC until the team has a time zone.

**Payroll**
- Reopening a night adds a line in that month, which takes back exactly the parts that were accepted.
- Payroll shows each person's time and pay by kind for the month, leaving out a kind in which both come to nothing. A CSV has a line for each decision, with the person's email address, since anyone may change their own name.
- While whoever made a decision is disabled or is no longer a supervisor, they can't read their payroll, and only the claimant's present supervisor sees that line. It's shown apart, under the decider's name, with its own CSV and a warning that it may have been paid already, and never enters that supervisor's own totals or CSV. The decider sees it again if they're restored.

**What earlier releases saved**
- What was accepted before there were higher rates is all ordinary time, at the amounts that it had, and so are its payroll lines. Terms from before days off have none, and an account from before lists of supervisors starts with an empty one.
- A night that was accepted early, or with a block that stops short at the next night's pay, stays accepted. To correct such a block, reopen that night and then the next, and accept them in order.
