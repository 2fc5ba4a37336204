// What `State.rules` and `State.invariants` ask of a change to a night. These are written apart
// from the steps that the mutations follow, so that one slip can't change both.
import ../share/steps { Party, Status }
import ./night { Night }

pub fn may_edit(party: Party?, before: Night, after: Night) -> Bool {
  is_unedited = after.callouts == before.callouts and after.day_ended == before.day_ended
  is_unedited or (party == :claimant and before.status is :draft | :returned)
}

pub table may_move(party: Party?, before: Status, after: Status) -> Bool {
  some(:claimant)   | :draft or :returned   | :waiting  => true
  some(:claimant)   | :waiting              | :draft    => true
  some(:supervisor) | :waiting              | :accepted => true
  some(:supervisor) | :waiting or :accepted | :returned => true
  _                 | _                     | _         => before == after
}

pub fn keeps_award(before: Night, after: Night) -> Bool {
  before.award is none or after.award == before.award or after.status is :returned
}

pub fn keeps_history(before: Night, after: Night) -> Bool {
  before.history.size <= after.history.size
    and after.history[..before.history.size] == before.history
}

pub fn share_no_minute(one: Night, other: Night) -> Bool {
  others = other.awarded_blocks()
  one.awarded_blocks().all(block => others.all(it => block.to <= it.from or it.to <= block.from))
}
