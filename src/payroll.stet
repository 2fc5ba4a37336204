// What to pay in a month. Entries go by when a night was accepted or reopened, and not by its date,
// so a person's pay for a past month never changes, and a late claim is never missed. All of a
// person's entries go to whoever supervises them now, which NOTES.md has as an open question.
import fields
import time
import zone { Zone }
import server/backend { Now, User }
import ../share/terms { Money }
import ./access
import ./account
import ./agreement
import ./state { database, State }

// A night that's reopened gets an entry whose minutes and amount are negative.
pub data PayEntry {
  id: Text,
  person_id: Text,
  person: Text,
  email: Text,  // since two people may have the same name
  night: time.Date,
  decided: time.Date,
  is_reopening: Bool,
  minutes: Int,
  amount: Money,
}

pub PayEntry is fields.Fields

pub data PayMonth { month: time.YearMonth, currency: Text, entries: List<PayEntry> }

// This covers the people whom the user supervises. It's none until the team has a time zone.
export query of_month(user: User, now: Now, chosen: time.YearMonth?) -> PayMonth? {
  db = database.state()
  team_zone = try agreement.team_zone(db)
  month = chosen else team_zone.to_local(now).date.year_month()
  var entries = access.supervised_by(db, user).flat_map(id => entries_of(db, user, id, team_zone))
  entries.retain(entry => entry.decided.year_month() == month)
  PayMonth { month, currency: agreement.currency(db), entries }
}

fn entries_of(db: State, user: User, person_id: Str, team_zone: Zone) -> List<PayEntry> {
  email = database.members().get(person_id)?.name else ""
  var entries = List<PayEntry>()
  for dated in access.nights_of(db, user, person_id) {
    for i, event in dated.saved.history {
      if event.step is not :accept | :reopen { continue }
      entries.push(PayEntry {
        id: "{person_id} {dated.clock.date} {i}",
        person_id,
        person: account.name_of(db, person_id),
        email,
        night: dated.clock.date,
        decided: team_zone.to_local(event.at).date,
        is_reopening: event.step is :reopen,
        minutes: event.minutes,
        amount: event.amount,
      })
    }
  }

  entries
}
