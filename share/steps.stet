// How a night goes from being entered to being accepted.

// The two people who have anything to do with a night.
pub type Party = claimant | supervisor

pub type Status = draft | waiting | returned | accepted
pub type Step = send | take_back | accept | send_back | reopen

// Whether its callouts can be changed.
pub fn Status.is_open(self) -> Bool { self is :draft | :returned }

pub table Step.party(self) -> Party {
  :send or :take_back              => :claimant
  :accept or :send_back or :reopen => :supervisor
}

// Returns none if the step can't be taken. Someone who's disabled can't send a night, so theirs are
// accepted as they stand.
pub table status_after(status: Status, step: Step, is_claimant_disabled: Bool) -> Status? {
  :draft or :returned | :send      | _    => :waiting
  :waiting            | :take_back | _    => :draft
  :waiting            | :accept    | _    => :accepted
  :draft or :returned | :accept    | true => :accepted
  :waiting            | :send_back | _    => :returned
  :accepted           | :reopen    | _    => :returned
  _                   | _          | _    => none
}
