// The team's agreement, which everyone may read and an admin may change.
import calls
import time
import server/backend { User }
import ../share/terms { Terms }
import ./access
import ./state { State }

// These terms apply until the next period's first night.
pub data Period { key first_night: time.Date, terms: Terms }

// The latest comes first.
export query periods(_user: User, db: State) -> List<Period> {
  db.agreed_terms.all().reversed().map(row => Period { first_night: row.key(), terms: row.value() })
}

// allow(mass-assignment): an admin sets all of the terms.
export mutation add_period(user: User, edit db: State, period: Period) {
  access.check_may_change_agreement(user)
  if db.agreed_terms.has(period.first_night) {
    fail calls.invalid("Other terms already begin on that night. Edit those instead.")
  }

  db.agreed_terms.insert(period.first_night, period.terms)
}
