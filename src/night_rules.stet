// What `State.rules` and `State.invariants` ask of a change to a night. These are written apart
// from the steps that the mutations follow, so that one slip can't change both.
import ../share/steps { Party, Status }
import ./night { Night }
import ./pay

pub fn allows(
  party: Party,
  before: Night,
  after: Night,
  is_claimant_disabled: Bool = false,
) -> Bool {
  is_leavers_claim = is_claimant_disabled and not before.callouts.is_empty()
  may_edit(party, before, after)
    and may_move(party, before.status, after.status, is_leavers_claim)
    and keeps_award(before, after)
    and keeps_history(before, after)
}

// Only its claimant edits a night, and not while it's waiting or accepted.
fn may_edit(party: Party, before: Night, after: Night) -> Bool {
  is_unedited = after.callouts == before.callouts and after.day_ended == before.day_ended
  is_unedited or (party is :claimant and before.status is :draft | :returned)
}

// The claimant sends, and the supervisor decides. Only a leaver's claim is accepted unsent.
table may_move(party: Party, before: Status, after: Status, is_leavers_claim: Bool) -> Bool {
  :claimant   | :draft or :returned   | :waiting  | _    => true
  :claimant   | :waiting              | :draft    | _    => true
  :supervisor | :waiting              | :accepted | _    => true
  :supervisor | :draft or :returned   | :accepted | true => true
  :supervisor | :waiting or :accepted | :returned | _    => true
  _           | _                     | _         | _    => before == after
}

// Accepted pay is fixed until the night is reopened.
fn keeps_award(before: Night, after: Night) -> Bool {
  before.status is not :accepted or after.status is :returned or after.award == before.award
}

// A night's history is only added to.
fn keeps_history(before: Night, after: Night) -> Bool {
  before.history.size <= after.history.size
    and every i in 0..before.history.size { after.history[i] == before.history[i] }
}

// No night is newly accepted before it's over. `is_over` loads a time zone, so it's asked last.
pub fn accepts_once_over(before: Night, after: Night, is_over: fn() -> Bool) -> Bool {
  after.status is not :accepted or before.status is :accepted or is_over()
}

// Payroll goes by these steps, so each change of status adds one, which says who made it and when.
pub fn records_step(user_id: Str, now: Moment, before: Night, after: Night) -> Bool {
  if after.status == before.status { return after.history.size == before.history.size }
  after.history.size == before.history.size + 1
    and after.history.last() is some(event)
    and event.by_id == user_id
    and event.at == now
    and (event.step is :accept) == (after.status is :accepted)
    and (event.step is :reopen) == (before.status is :accepted)
}

pub const long_history = 200

// Once a history is long, its claimant can only add the step that hands it to their supervisor.
pub fn limits_history(party: Party, before: Night, after: Night) -> Bool {
  is_sent = before.status is not :waiting and after.status is :waiting
  party is :supervisor
    or after.history.size <= max(long_history, before.history.size + if is_sent { 1 } else { 0 })
}

// No block is accepted with less than the minimum that it has earned.
pub fn awards_in_full(before: Night, after: Night) -> Bool {
  award = after.award else return true
  before.award is not none or award.blocks.all(block => {
    not pay.is_cut_short(block, after.callout_work(), award.terms.minimum_minutes)
  })
}

pub fn share_no_minute(one: Night, other: Night) -> Bool {
  others = other.awarded_blocks()
  one.awarded_blocks().all(block => others.all(it => block.to <= it.from or it.to <= block.from))
}
