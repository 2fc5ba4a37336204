// Who may see and do what. Queries and mutations ask these functions, and don't test the user
// themselves.
import calls
import time
import server/backend { User }
import server/private_rows { Reader }
import ../share/spans { Minute }
import ../share/steps { Party, Step }
import ./agreement
import ./night { Night, inside }
import ./reckoning { DatedNight }
import ./roles { Role }
import ./state { State }

pub fn is_admin(user: User) -> Bool { user.role >= Role.admin.rank() }
pub fn is_supervisor(user: User) -> Bool { user.role >= Role.supervisor.rank() }

pub fn check_may_change_agreement(user: User) {
  if not is_admin(user) {
    fail calls.forbidden("Only an admin can change the agreement.")
  }
}

// This refuses in the same way whether or not there's anything to see.
pub fn party(db: State, user: User, person_id: Str) -> Party {
  db.party(user.id, user.role, person_id) else fail calls.not_found(
    "A claim is seen only by the person who made it and their supervisor."
  )
}

pub fn supervised_by(db: State, user: User) -> List<Text> {
  db.supervisors.all().keys().filter(id => db.party(user.id, user.role, id) == :supervisor)
}

pub fn check_may_take(db: State, user: User, person_id: Str, step: Step) {
  if party(db, user, person_id) == step.party() { return }
  fail calls.forbidden(match step.party() {
    :claimant => "Only the person who was on call can do that."
    :supervisor => "Only your supervisor can do that."
  })
}

// This is the only way for a query or a mutation to look inside a person's nights.
pub fn reader_for(db: State, user: User, person_id: Str) -> Reader {
  claim succeeds
    == (person_id == user.id
      or (db.supervisors.get(person_id) == user.id and user.role > Role.member.rank()))
  claim if succeeds { result.owner == person_id }

  _ = party(db, user, person_id)
  private_rows.read_as(person_id)
}

pub fn saved_night(db: State, user: User, person_id: Str, date: time.Date) -> Night {
  inside(db.nights.get((person_id, date)), reader_for(db, user, person_id))
}

// Returns a person's nights in order of date.
pub fn nights_of(db: State, user: User, person_id: Str) -> List<DatedNight> {
  nights_since(db, reader_for(db, user, person_id), time.Date { year: 0, month: 1, day: 1 })
}

// This is the one fact about a person's nights that any colleague may have. A night's work and
// rest are over within five days of its date.
pub fn late_start(db: State, person_id: Str, now: Moment) -> Minute? {
  recent = nights_since(db, private_rows.read_as(person_id), time.date(now - 24h * 5))
  reckoning.late_start(recent, spans.minute_of(now))
}

fn nights_since(db: State, reader: Reader, first: time.Date) -> List<DatedNight> {
  team_zone = agreement.team_zone(db) else return []
  db.nights.all().under(reader.owner).from((reader.owner, first)).map(row => {
    agreement.apply_to(db, team_zone, row.key().1, inside(row.value(), reader))
      else panic("a saved night has terms")
  })
}
