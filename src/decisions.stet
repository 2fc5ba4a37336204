// Gathers the acceptances and reopenings that payroll is drawn from.
import time
import server/backend { User }
import server/members { Members }
import server/private_rows { Reader }
import ./access
import ./night { Event, inside }
import ./roles { Role }
import ./state { State }

// An acceptance or a reopening, which is at `position` in that night's history.
pub data Decision { person_id: Text, night: time.Date, position: Int, event: Event }

// Returns what's in the user's own payroll. This is all that a supervisor keeps of the nights of
// someone who has moved on. It looks inside every night, so its claims say just what comes out.
pub fn own(db: State, user: User) -> List<Decision> {
  claim every it in result { user.role > Role.member.rank() and is_by(db, it, user.id) }
  claim every it: Decision {
    if user.role > Role.member.rank() and is_by(db, it, user.id) { result.has(it) }
  }

  claim result.all_distinct(it => it)

  if not access.is_supervisor(user.role) { return [] }
  var made = List<Decision>()
  keys = db.nights.all().keys()
  for done, key in keys {
    invariant every it in made { is_by(db, it, user.id) and keys[..done].has(it.key()) }
    invariant every it: Decision {
      if is_by(db, it, user.id) and keys[..done].has(it.key()) { made.has(it) }
    }

    invariant made.all_distinct(it => it)

    decisions = decisions_on(db, private_rows.read_as(key.0), key.1)
    made.append(decisions.filter(it => it.event.by_id == user.id))
  }

  made
}

// Returns the decisions about the user's people whose makers can no longer open their own payroll.
pub fn left_behind(db: State, accounts: Members, user: User) -> List<Decision> {
  var left = List<Decision>()
  for person_id in access.supervised_by(db, user) {
    reader = access.reader_for(db, user, person_id)
    left.append(db.dates_of(person_id).flat_map(date => decisions_on(db, reader, date)))
  }

  left.filter(
    it => it.event.by_id != user.id
      and accounts.get(it.event.by_id).map(access.may_supervise) != true
  )
}

spec fn Decision.key(self) -> (Text, time.Date) { (@person_id, @night) }

spec fn is_saved(db: State, it: Decision) -> Bool {
  db.night_on(it.person_id, it.night).history.get(it.position) == it.event
    and it.event.step is :accept | :reopen
}

spec fn is_by(db: State, it: Decision, user_id: Text) -> Bool {
  is_saved(db, it) and it.event.by_id == user_id
}

fn decisions_on(db: State, reader: Reader, date: time.Date) -> List<Decision> {
  claim every it in result { it.key() == (reader.owner, date) and is_saved(db, it) }
  claim every it: Decision {
    if it.key() == (reader.owner, date) and is_saved(db, it) { result.has(it) }
  }

  claim result.all_distinct(it => it)

  history = inside(db.nights.get((reader.owner, date)), reader).history
  taken = List.filled_by(history.size, position => Decision {
    person_id: reader.owner,
    night: date,
    position,
    event: history[position],
  })

  taken.filter(it => it.event.step is :accept | :reopen)
}
