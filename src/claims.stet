// Sending a night's claim, and deciding on it.
import calls { Seen }
import time
import server/backend { Tx, User }
import ../share/entries { Note }
import ../share/holidays { Holiday }
import ../share/spans { Minute, Span }
import ../share/steps { Party, Status, Step }
import ../share/terms { Money }
import ../share/words
import ./access
import ./agreement
import ./breakdown { Breakdown }
import ./dated_night { DatedNight }
import ./diary { Diary }
import ./earnings
import ./fit
import ./night { Award, Event, Night }
import ./night_rules
import ./pay
import ./rates { Tariff }
import ./state { State }

// All that a step depends on. `steps_taken` shows if a night was taken back and sent again.
pub data Standing {
  status: Status,
  steps_taken: Int,
  blocks: List<Span>,
  amount: Money,
  breakdown: Breakdown,
}

pub fn standing_of(opened: Diary, listed: List<Holiday>) -> Standing {
  (dated, blocks) = (opened.night(), opened.blocks())
  priced = earnings.pay_for(dated, blocks, listed)
  Standing {
    status: dated.saved.status,
    steps_taken: dated.saved.history.size,
    blocks,
    amount: priced.parts.amount(),
    breakdown: priced,
  }
}

export mutation take_step(
  user: User,
  edit db: State,
  edit tx: Tx,
  person_id: Text,
  date: time.Date,
  step: Step,
  seen: Seen<Standing>,
  note: Note = "",
) {
  access.check_may_take(db, user, person_id, step)
  status = access.saved_night(db, user, person_id, date).status
  is_disabled = access.is_disabled(tx.members, person_id)
  if steps.status_after(status, step, is_disabled) is none {
    fail calls.invalid(night.too_late(status))
  }

  opened = diary.open(db, user, person_id, date, tx.now)
  listed = agreement.holidays_from(db, date)
  standing = standing_of(opened, listed)
  seen.check_unchanged(standing, "This claim has changed since you saw it. Please check it again.")
  if step is :accept and not agreement.is_over(db, date, tx.now) {
    closing = opened.night().clock.closing_label()
    fail calls.invalid("This night isn't over yet. You can accept it from {closing}.")
  }

  saved = after_step(opened, listed, Event { step, at: tx.now, by_id: user.id, note }, is_disabled)
  prove every other: time.Date {
    other == date or night_rules.share_no_minute(saved, db.night_on(person_id, other))
  }

  opened.save(edit db, person_id, saved)
}

fn after_step(opened: Diary, listed: List<Holiday>, event: Event, is_disabled: Bool) -> Night {
  claim if succeeds {
    night_rules.allows(event.step.party(), opened.night().saved, result, is_disabled)
      and night_rules.awards_in_full(opened.night().saved, result)
      and night_rules.limits_history(event.step.party(), opened.night().saved, result)
      and night_rules.records_step(event.by_id, event.at, opened.night().saved, result)
  }

  claim if succeeds {
    every i, other in opened.nights {
      i == opened.position or night_rules.share_no_minute(result, other.saved)
    }
  }

  claim if succeeds { opened.stays_fair(result) }
  claim if succeeds and result.status is :accepted {
    event.step is :accept and not opened.night().saved.callouts.is_empty()
  }

  // A night is accepted at its own terms and clock, and with these holidays.
  claim if succeeds and result.award is some(award) {
    award.is_priced_by(Tariff {
      terms: opened.night().terms,
      clock: opened.night().clock,
      holidays: listed,
    })
  }

  check_step(opened, event.step, event.note)
  var saved = opened.night().saved
  saved.take_step(event, Award(opened.night().tariff(listed), opened.blocks()), is_disabled)

  // This night's own award is fair, it keeps clear of the others, and they lose nothing by it.
  prove if earnings.fit_together(opened.nights) { opened.stays_fair(saved) } by {
    prove every i in 0..opened.nights.size {
      i == opened.position or identical(opened.night_after(saved, i), opened.nights[i].saved)
    }

    prove identical(opened.night_after(saved, opened.position), saved)
    prove identical(saved.callouts, opened.night().saved.callouts)
    prove identical(saved.callout_work(), opened.night().saved.callout_work())
    prove earnings.has_fair_blocks(opened.blocks(), opened.nights, opened.position)
    prove if saved.award is not none {
      fit.work_is_awarded<Int>(i => opened.night_after(saved, i), opened.position)
    }

    prove fit.minimums_are_awarded<Int>(i => opened.night_after(saved, i), opened.position)
    prove every i in opened.position + 1..opened.nights.size {
      fit.work_ends_first(saved, opened.nights[i].saved)
    } by {
      earnings.pair_fits(opened.nights, opened.position, i)
    }

    prove every i in 0..opened.position { fit.work_ends_first(opened.nights[i].saved, saved) }
    opened.fair_change(saved)
  }

  saved
}

fn check_step(opened: Diary, step: Step, note: Str) {
  if step is :send and opened.night().saved.callouts.is_empty() {
    fail calls.invalid("Add a callout before you send this night.")
  }

  if step is :accept and opened.night().saved.callouts.is_empty() {
    fail calls.invalid("This night has no callout to accept.")
  }

  if step is :send_back | :reopen and note.is_blank() {
    fail calls.invalid("Say what needs to change.", field: "note")
  }

  if step is :take_back and opened.night().saved.history.size >= night_rules.long_history {
    fail calls.invalid("This night has been sent too often. Ask your supervisor to return it.")
  }

  if step is :accept {
    check_nights_before(opened)
    check_blocks_are_whole(opened)
  }

  if step is :reopen {
    check_nights_after(opened)
    check_nothing_was_cut_short(opened)
  }
}

// A night that leans on the block before it would be underpaid if that block then shrank. So the
// earlier night is accepted first, and reopened last.
fn leans_on(later: Night, earlier_blocks: [Span]) -> Bool {
  later.callouts.any(callout => earlier_blocks.any(block => callout.work.from < block.to))
}

fn check_nights_before(opened: Diary) {
  // Whatever work this night doesn't pay for is in accepted pay already.
  claim every minute: Minute {
    if succeeds and earnings.fit_together(opened.nights) and opened.night().saved.works_in(minute) {
      (any block in opened.blocks() { block.has(minute) })
        or any i in 0..opened.position { opened.nights[i].saved.pays_for(minute) }
    }
  }

  paid = earnings.blocks_by_night(opened.nights)
  for i, before in opened.nights[..opened.position] {
    if before.saved.award is none and leans_on(opened.night().saved, paid[i]) {
      fail calls.invalid(
        "The night of {words.day(before.clock.date)} runs into this one, so it has to be accepted first."
      )
    }
  }
}

// A block is short if the next night was accepted first, with a new block for a call that began
// within this one. That night's pay is then wrong, and has to be worked out again.
fn check_blocks_are_whole(opened: Diary) {
  if opened.blocks().any(block => lacks_minimum(opened.night(), block)) {
    fail calls.invalid("This night runs into the next one, so reopen that one first.")
  }
}

fn check_nights_after(opened: Diary) {
  // This night pays for none of a later accepted night's work.
  claim every i in opened.position + 1..opened.nights.size {
    later = opened.nights[i].saved
    if succeeds and later.award is not none {
      every minute: Minute {
        not (later.works_in(minute) and opened.night().saved.pays_for(minute))
      }
    }
  }

  blocks = opened.night().saved.awarded_blocks()
  for after in opened.nights[opened.position + 1..] {
    if after.saved.award is not none and leans_on(after.saved, blocks) {
      fail calls.invalid(
        "This night runs into the night of {words.day(after.clock.date)}, so reopen that one first."
      )
    }
  }
}

// An earlier release may have accepted a block that stops early for this night's pay, and that
// would be left too short.
fn check_nothing_was_cut_short(opened: Diary) {
  claim fails == any i in 0..opened.position {
    earlier = opened.nights[i].saved
    earlier.award is some(award) and any block in award.blocks {
      pay.is_cut_short(block, earlier.callout_work(), award.terms.minimum_minutes)
        and opened.night().saved.pays_from(block.to)
    }
  }

  starts = opened.night().saved.awarded_blocks().map(block => block.from)
  for before in opened.nights[..opened.position] {
    its_blocks = before.saved.awarded_blocks()
    if its_blocks.any(block => starts.has(block.to) and lacks_minimum(before, block)) {
      fail calls.invalid(
        "The night of {words.day(before.clock.date)} was cut short for this one, so reopen that one first."
      )
    }
  }
}

// A block that begins in the middle of a callout carries on from one that has had the minimum.
fn lacks_minimum(dated: DatedNight, block: Span) -> Bool {
  block.minutes() < dated.terms.minimum_minutes
    and not dated.saved.callouts.any(callout => callout.work.from < block.from < callout.work.to)
}
