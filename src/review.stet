// What's waiting for someone's attention.
import server/backend { User }
import ./access
import ./account
import ./agreement
import ./nights { NightRow }
import ./state { database, State }

pub data Supervised { key id: Text, name: Text, nights: Int, is_disabled: Bool }
pub data Queue { currency: Text, waiting: List<NightRow> = [], people: List<Supervised> = [] }

export query queue(user: User) -> Queue {
  (db, accounts) = (database.state(), database.members())
  var found = Queue { currency: agreement.currency(db) }
  for id in access.supervised_by(db, user) {
    theirs = access.nights_of(db, user, id)
    found.waiting.append(nights.rows_of(db, id, theirs, only: :waiting))
    found.people.push(Supervised {
      id,
      name: account.name_of(db, id),
      nights: theirs.size,
      is_disabled: access.is_disabled(accounts, id),
    })
  }

  found.people.sort_by(person => person.name)
  found
}

// How many of the user's own nights are theirs to send again, and how many await their decision.
pub data Counts { returned: Int, waiting: Int }

export query counts(user: User, db: State) -> Counts {
  theirs = access.supervised_by(db, user).flat_map(id => access.nights_of(db, user, id))
  own = access.nights_of(db, user, user.id)
  Counts {
    returned: own.count(it => it.saved.status is :returned and not it.saved.callouts.is_empty()),
    waiting: theirs.count(dated => dated.saved.status is :waiting),
  }
}
