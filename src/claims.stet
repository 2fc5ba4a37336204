// Sending a night's claim, and deciding on it.
import calls { Seen }
import time
import server/backend { Tx, User }
import ../share/entries { Note }
import ../share/spans { Span }
import ../share/steps { Party, Status, Step }
import ../share/terms { Money }
import ../share/words
import ./access
import ./diary { Diary }
import ./night { Award, Event, Night }
import ./night_rules
import ./reckoning { DatedNight }
import ./state { State }

// All that a step depends on. `steps_taken` shows if a night was taken back and sent again.
pub data Standing { status: Status, steps_taken: Int, blocks: List<Span>, amount: Money }

pub fn standing_of(opened: Diary) -> Standing {
  (dated, blocks) = (opened.night(), opened.blocks())
  amount = dated.pay_for(blocks)
  Standing { status: dated.saved.status, steps_taken: dated.saved.history.size, blocks, amount }
}

export mutation take_step(
  user: User,
  edit db: State,
  edit tx: Tx,
  person_id: Text,
  date: time.Date,
  step: Step,
  seen: Seen<Standing>,
  note: Note = "",
) {
  access.check_may_take(db, user, person_id, step)
  status = access.saved_night(db, user, person_id, date).status
  if steps.status_after(status, step) is none { fail calls.invalid(night.too_late(status)) }

  opened = diary.open(db, user, person_id, date, tx.now)
  standing = standing_of(opened)
  seen.check_unchanged(standing, "This claim has changed since you saw it. Please check it again.")
  saved = after_step(opened, Event { step, at: tx.now, by_id: user.id, note })
  prove every other: time.Date {
    other == date or night_rules.share_no_minute(saved, db.night_on(person_id, other))
  }

  db.save_night(person_id, date, saved)
}

fn after_step(opened: Diary, event: Event) -> Night {
  claim if succeeds {
    night_rules.allows(event.step.party(), opened.night().saved, result)
  }

  claim if succeeds {
    every i, other in opened.nights {
      i == opened.position or night_rules.share_no_minute(result, other.saved)
    }
  }

  check_step(opened, event.step, event.note)
  var saved = opened.night().saved
  saved.take_step(event, Award(opened.night().terms, opened.blocks()))
  saved
}

fn check_step(opened: Diary, step: Step, note: Str) {
  if step is :send and opened.night().saved.callouts.is_empty() {
    fail calls.invalid("Add a callout before you send this night.")
  }

  if step is :send_back | :reopen and note.is_blank() {
    fail calls.invalid("Say what needs to change.", field: "note")
  }

  if step is :accept { check_night_before(opened) }
  if step is :reopen {
    check_night_after(opened)
    check_nothing_was_cut_short(opened)
  }
}

// A night that leans on the block before it would be underpaid if that block then shrank. So the
// earlier night is accepted first, and reopened last.
fn leans_on(later: Night, earlier_blocks: [Span]) -> Bool {
  later.callouts.any(callout => earlier_blocks.any(block => callout.work.from < block.to))
}

fn check_night_before(opened: Diary) {
  before = opened.nights.get(opened.position - 1) else return
  its_blocks = reckoning.blocks_by_night(opened.nights)[opened.position - 1]
  if before.saved.award is none and leans_on(opened.night().saved, its_blocks) {
    fail calls.invalid(
      "The night of {words.day(before.clock.date)} runs into this one, so it has to be accepted first."
    )
  }
}

fn check_night_after(opened: Diary) {
  after = opened.nights.get(opened.position + 1) else return
  if after.saved.award is not none and leans_on(after.saved, opened.blocks()) {
    fail calls.invalid(
      "This night runs into the night of {words.day(after.clock.date)}, so reopen that one first."
    )
  }
}

// In the same way, a block that stopped early for this night's pay would be left too short.
fn check_nothing_was_cut_short(opened: Diary) {
  before = opened.nights.get(opened.position - 1) else return
  last = before.saved.awarded_blocks().last() else return
  if last.to == opened.blocks().first()?.from and lacks_minimum(before, last) {
    fail calls.invalid(
      "The night of {words.day(before.clock.date)} was cut short for this one, so reopen that one first."
    )
  }
}

// A block that begins in the middle of a callout carries on from one that has had the minimum.
fn lacks_minimum(dated: DatedNight, block: Span) -> Bool {
  block.minutes() < dated.terms.minimum_minutes
    and not dated.saved.callouts.any(callout => callout.work.from < block.from < callout.work.to)
}
