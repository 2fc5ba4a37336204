// What to pay in a month. Entries go by when a night was accepted or reopened, and not by its date,
// so a person's pay for a past month never changes, and a late claim is never missed. Each entry
// belongs for good to whoever made that decision.
import fields
import time
import zone { Zone }
import server/backend { Now, User }
import ../share/terms { Money }
import ./access { Decision }
import ./account
import ./agreement
import ./state { database, State }

// A night that's reopened gets an entry whose minutes and amount are negative.
pub data PayEntry {
  id: Text,
  person_id: Text,
  person: Text,
  email: Text,  // since two people may have the same name
  night: time.Date,
  decided: time.Date,
  is_reopening: Bool,
  minutes: Int,
  amount: Money,
  may_open: Bool,
}

pub PayEntry is fields.Fields

pub data PayMonth { month: time.YearMonth, currency: Text, entries: List<PayEntry> }

// It's none until the team has a time zone.
export query of_month(user: User, now: Now, chosen: time.YearMonth?) -> PayMonth? {
  db = database.state()
  team_zone = try agreement.team_zone(db)
  month = chosen else team_zone.to_local(now).date.year_month()
  entries = access.own_decisions(db, user)
    .filter(it => team_zone.to_local(it.event.at).date.year_month() == month)
    .map(it => entry_for(db, user, it, team_zone))
  PayMonth { month, currency: agreement.currency(db), entries }
}

fn entry_for(db: State, user: User, decision: Decision, team_zone: Zone) -> PayEntry {
  Decision { person_id, night, position, event } = decision
  PayEntry {
    id: "{person_id} {night} {position}",
    person_id,
    person: account.name_of(db, person_id),
    email: database.members().get(person_id)?.name else "",
    night,
    decided: team_zone.to_local(event.at).date,
    is_reopening: event.step is :reopen,
    minutes: event.minutes,
    amount: event.amount,
    may_open: access.may_open_nights(db, user, person_id),
  }
}
