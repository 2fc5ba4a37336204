// Who may see and do what. Queries and mutations ask these functions, and don't test the user
// themselves. The claim in main.stet lists all that can look inside a night without asking.
import calls
import time
import server/backend { Staff, Tx, User }
import server/members { Member, Members }
import server/private_rows { Reader }
import ../share/steps { Party, Step }
import ./agreement
import ./dated_night { DatedNight }
import ./earnings
import ./fit
import ./night { Night, inside }
import ./roles { Role }
import ./state { database, State }

pub fn is_admin(rank: Int) -> Bool { rank >= Role.admin.rank() }
pub fn is_supervisor(rank: Int) -> Bool { rank >= Role.supervisor.rank() }

pub fn may_supervise(member: Member) -> Bool { is_supervisor(member.role) and not member.disabled }

pub fn is_disabled(accounts: Members, person_id: Str) -> Bool {
  accounts.get(person_id)?.disabled == true
}

pub fn check_may_change_agreement(user: User) {
  check_is_admin(user.role, "Only an admin can change the agreement.")
}

fn check_is_admin(rank: Int, refusal: Str = "You aren't allowed to do that.") {
  if not is_admin(rank) { fail calls.forbidden(refusal) }
}

// ## Accounts
// Stet's `members` adds a test of its own to each change: the caller has to outrank that person, or
// be another admin.

// What People offers to do to someone.
pub data Offers { may_set_role: Bool, may_disable: Bool, may_enable: Bool, may_withdraw: Bool }

pub fn offers_for(db: State, staff: Staff, member: Member) -> Offers {
  is_other_admin = member.role == staff.role and is_admin(staff.role) and member.id != staff.id
  may_change = (member.role < staff.role or is_other_admin)
    and is_in_charge_of(db, staff.id, staff.role, member.id)
  as_admin = may_change and is_admin(staff.role)
  Offers {
    may_set_role: as_admin,
    may_disable: may_change and not member.disabled,
    may_enable: as_admin and member.disabled,
    may_withdraw: member.invited and if member.disabled { as_admin } else { may_change },
  }
}

pub fn check_may_invite_as(staff: Staff, role: Role) {
  if role is not :member { check_may_set_roles(staff) }
}

pub fn check_may_set_roles(staff: Staff) { check_is_admin(staff.role) }

pub fn check_may_choose_supervisors(tx: Tx) { check_is_admin(tx.role) }

pub fn check_may_disable(db: State, tx: Tx, person_id: Str) {
  if not is_in_charge_of(db, tx.user_id, tx.role, person_id) {
    fail calls.forbidden("Only an admin or their supervisor can disable that person.")
  }
}

pub fn check_may_enable(tx: Tx) {
  check_is_admin(tx.role, "Only an admin can let a disabled person back in.")
}

pub fn check_may_change_invitation(db: State, tx: Tx, invitee_id: Str) {
  if not is_in_charge_of(db, tx.user_id, tx.role, invitee_id) {
    fail calls.forbidden("Only an admin or their supervisor can change that person's invitation.")
  }
}

// An admin or their supervisor may withdraw someone who hasn't joined. If they're disabled it takes
// an admin, since inviting that address again would let them in. This removes the account too,
// because it's in doing so that `members` refuses one that has joined.
pub fn withdraw_invitation(db: State, edit tx: Tx, staff: Staff, invitee_id: Str) {
  if is_disabled(tx.members, invitee_id) { check_may_enable(tx) }
  members.withdraw_invitation(edit tx, invitee_id, members.as_staff(staff), database)
  check_may_change_invitation(db, tx, invitee_id)
}

fn is_in_charge_of(db: State, user_id: Str, rank: Int, person_id: Str) -> Bool {
  is_admin(rank) or db.party(user_id, rank, person_id) == :supervisor
}

// ## Nights

// This refuses in the same way whether or not there's anything to see.
pub fn party(db: State, user: User, person_id: Str) -> Party {
  db.party(user.id, user.role, person_id) else fail calls.not_found(
    "A claim is seen only by the person who made it and their supervisor."
  )
}

pub fn may_open_nights(db: State, user: User, person_id: Str) -> Bool {
  db.party(user.id, user.role, person_id) is not none
}

pub fn supervised_by(db: State, user: User) -> List<Text> {
  db.supervisors.all().keys().filter(id => db.party(user.id, user.role, id) == :supervisor)
}

pub fn check_may_take(db: State, user: User, person_id: Str, step: Step) {
  if party(db, user, person_id) == step.party() { return }
  fail calls.forbidden(match step.party() {
    :claimant => "Only the person who was on call can do that."
    :supervisor => "Only your supervisor can do that."
  })
}

// This is the only way for a query or a mutation to get the whole of a person's night.
pub fn reader_for(db: State, user: User, person_id: Str) -> Reader {
  claim succeeds
    == (person_id == user.id
      or (db.supervisors.get(person_id) == user.id and user.role > Role.member.rank()))
  claim if succeeds { result.owner == person_id }

  _ = party(db, user, person_id)
  private_rows.read_as(person_id)
}

pub fn saved_night(db: State, user: User, person_id: Str, date: time.Date) -> Night {
  inside(db.nights.get((person_id, date)), reader_for(db, user, person_id))
}

// Returns a person's nights in order of date.
pub fn nights_of(db: State, user: User, person_id: Str) -> List<DatedNight> {
  claim if succeeds {
    if agreement.team_zone(db) is none {
      result.is_empty()
    } else {
      are_nights_of(db, person_id, result)
    }
  }

  claim if succeeds and db.is_valid() { earnings.fit_together(result) }

  nights = nights_at(db, reader_for(db, user, person_id), db.dates_of(person_id))
  prove if not nights.is_empty() and db.is_valid() { earnings.fit_together(nights) } by {
    valid_nights_fit(db, person_id, nights)
  }

  nights
}

// Returns the nights that this reader opens on these dates.
pub fn nights_at(db: State, reader: Reader, dates: [time.Date]) -> List<DatedNight> {
  claim result.size == if agreement.team_zone(db) is none { 0 } else { dates.size }
  claim every i, dated in result {
    dated.clock.date == dates[i] and identical(dated.saved, db.night_on(reader.owner, dates[i]))
  }

  team_zone = agreement.team_zone(db) else return []
  dates.map(date => {
    agreement.apply_to(db, team_zone, date, inside(db.nights.get((reader.owner, date)), reader))
      else panic("a saved night has terms")
  })
}

pub spec fn are_nights_of(db: State, person_id: Text, nights: [DatedNight]) -> Bool {
  are_as_saved = every dated in nights {
    identical(dated.saved, db.night_on(person_id, dated.clock.date))
  }

  are_all = every date: time.Date {
    db.nights.row((person_id, date)) is none or any dated in nights { dated.clock.date == date }
  }

  are_by_date = every later in 0..nights.size {
    every i in 0..later { nights[i].clock.date < nights[later].clock.date }
  }

  are_as_saved and are_all and are_by_date
}

pub proof fn valid_nights_fit(db: State, person_id: Text, nights: [DatedNight]) {
  require db.is_valid(), are_nights_of(db, person_id, nights)
  claim earnings.fit_together(nights)

  prove db.calls_are_in_order(person_id) and db.pay_is_fair(person_id)

  fit.same_by_date(
    nights.map(dated => dated.clock.date),
    i => earnings.saved_at(nights, i),
    date => db.night_on(person_id, date),
  )
}
