// How a night goes from being entered to being accepted.

// The two people who have anything to do with a night.
pub type Party = claimant | supervisor

pub type Status = draft | waiting | returned | accepted
pub type Step = send | take_back | accept | send_back | reopen

// Whether its callouts can be changed.
pub fn Status.is_open(self) -> Bool { self is :draft | :returned }

pub table Step.party(self) -> Party {
  :send or :take_back              => :claimant
  :accept or :send_back or :reopen => :supervisor
}

// Returns none if the step can never be taken from this status.
pub table status_after(status: Status, step: Step) -> Status? {
  :draft or :returned             | :send      => :waiting
  :waiting                        | :take_back => :draft
  :draft or :waiting or :returned | :accept    => :accepted
  :waiting                        | :send_back => :returned
  :accepted                       | :reopen    => :returned
  _                               | _          => none
}

// Someone who's disabled can't send a night, so theirs are accepted as they stand.
pub fn may_take(status: Status, step: Step, is_claimant_disabled: Bool) -> Bool {
  if step is :accept and status.is_open() { return is_claimant_disabled }
  status_after(status, step) is not none
}
