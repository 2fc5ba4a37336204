// One night's claim, as its claimant and their supervisor see it.
import time
import server/backend { Now, User }
import ../share/entries { Entry }
import ../share/night_clock { NightClock }
import ../share/spans { Minute, Span }
import ../share/steps { Party, Step }
import ../share/terms { Money, Terms }
import ../share/words
import ./access
import ./account
import ./agreement
import ./calendar { Calendar }
import ./claims { Standing }
import ./clocks
import ./dated_night { DatedNight }
import ./diary
import ./marks
import ./night { Night }
import ./recoveries { Recovery }
import ./state { database, State }

// `paid_minutes` is what this callout adds to those that began before it.
pub data Line { key id: Int, entry: Entry, work: Span, opens_block: Bool, paid_minutes: Int }

// `when` is in the team's time zone.
pub data PastStep { step: Step, by: Text, when: Text, note: Text }

pub data Sheet {
  person: Text,
  supervisor: Text?,
  is_own: Bool,
  is_disabled: Bool,
  may_edit: Bool,
  is_over: Bool,  // by the server's clock, since the reader's may be wrong
  clock: NightClock,
  terms: Terms,
  currency: Text,
  lines: List<Line>,
  day_ended: Minute?,
  standing: Standing,
  would_now_be: Money?,  // if it's accepted, and would come to another total if no night were
  recovery: Recovery?,
  put_off_to: Text?,  // the due-back time with its date, if days off have moved it
  history: List<PastStep>,
  next_steps: List<Step>,
}

export query of_night(user: User, now: Now, person_id: Text, date: time.Date) -> Sheet {
  db = database.state()
  party = access.party(db, user, person_id)
  opened = diary.open(db, user, person_id, date, now)
  (dated, standing) =
    (opened.night(), claims.standing_of(opened, agreement.holidays_from(db, date)))
  days = agreement.team_calendar(db) else panic("a night has a time zone")
  recovery = recoveries.after_night(dated, opened.nights, days)
  is_disabled = access.is_disabled(database.members(), person_id)
  Sheet {
    person: account.name_of(db, person_id),
    supervisor: account.supervisor_name(db, person_id),
    is_own: party is :claimant,
    is_disabled,
    may_edit: party is :claimant and standing.status.is_open(),
    is_over: agreement.is_over(db, date, now),
    clock: dated.clock,
    terms: dated.terms,
    currency: agreement.currency(db),
    lines: lines_of(dated, standing.blocks),
    day_ended: dated.saved.day_ended,
    standing,
    would_now_be: marks.would_now_be(db, opened.nights, it => it.clock.date == date).get(date),
    recovery,
    put_off_to: put_off_label(days, date, recovery),
    history: history_of(db, dated.saved),
    next_steps: next_steps(party, dated.saved, is_disabled),
  }
}

// The night's own clock may be wrong by then.
fn put_off_label(days: Calendar, evening: time.Date, recovery: Recovery?) -> Text? {
  found = try recovery
  if not found.is_put_off { return none }
  clock = clocks.around(days.team_zone, found.due_back)
  date = clock.date_at(found.due_back)
  day = if date.year == evening.year { words.day(date) } else { words.day_and_year(date) }
  "{clock.label(found.due_back)} on {day}"
}

fn next_steps(party: Party, saved: Night, is_disabled: Bool) -> List<Step> {
  if saved.callouts.is_empty() { return [] }
  Step.all.filter(
    step => step.party() == party
      and steps.status_after(saved.status, step, is_disabled) is not none
  )
}

fn history_of(db: State, saved: Night) -> List<PastStep> {
  team_zone = agreement.team_zone(db) else return []
  saved.history.map(event => PastStep {
    step: event.step,
    by: account.name_of(db, event.by_id),
    when: team_zone.format("%-d %b %Y, %H:%M", event.at),
    note: event.note,
  })
}

// Shares out the blocks among the callouts that earned them.
fn lines_of(dated: DatedNight, blocks: [Span]) -> List<Line> {
  var lines = List<Line>(), shared_until = Int.min_value()
  for callout in dated.saved.callouts.sorted_by(it => (it.work.from, it.work.to)) {
    work = callout.work
    opens_block = work.from >= shared_until and blocks.any(block => block.from == work.from)
    reach = if opens_block {
      max(work.to, work.from + dated.terms.minimum_minutes)
    } else {
      work.to
    }

    paid_minutes = blocks.sum(block => max(0, min(block.to, reach) - max(block.from, shared_until)))
    lines.push(Line {
      id: callout.id,
      entry: callout.entry(dated.clock),
      work,
      opens_block,
      paid_minutes,
    })

    shared_until = max(shared_until, reach)
  }

  lines
}
