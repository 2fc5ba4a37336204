// What to pay in a month. Entries go by when a night was accepted or reopened, and not by its date,
// so a person's pay for a past month never changes, and a late claim is never missed. Each entry
// belongs for good to whoever made that decision.
import fields
import time
import zone { Zone }
import server/backend { Now, User }
import ../share/parts { Parts }
import ../share/terms { Money }
import ./access
import ./account
import ./agreement
import ./decisions { Decision }
import ./state { database, State }

// A night that's reopened gets an entry whose minutes, amount and parts are negative.
pub data PayEntry {
  id: Text,
  person_id: Text,
  person: Text,
  email: Text,  // since two people may have the same name
  night: time.Date,
  decided: time.Date,
  is_reopening: Bool,
  minutes: Int,
  amount: Money,
  parts: Parts,
  may_open: Bool,
}

pub PayEntry is fields.Fields

// The entries of someone who is disabled, or is no longer a supervisor.
pub data LeftBehind { key decider_id: Text, decider: Text, email: Text, entries: List<PayEntry> }

// `entries` are the user's own. Those that were left behind are only there to be checked.
pub data PayMonth {
  month: time.YearMonth,
  currency: Text,
  entries: List<PayEntry>,
  left_behind: List<LeftBehind>,
}

// It's none until the team has a time zone.
export query of_month(user: User, now: Now, chosen: time.YearMonth?) -> PayMonth? {
  db = database.state()
  team_zone = try agreement.team_zone(db)
  month = chosen else team_zone.to_local(now).date.year_month()
  own = made_in(decisions.own(db, user), month, team_zone)
  left = made_in(decisions.left_behind(db, database.members(), user), month, team_zone)
  PayMonth {
    month,
    currency: agreement.currency(db),
    entries: own.map(decision => entry_for(db, user, decision, team_zone)),
    left_behind: by_decider(db, user, left, team_zone),
  }
}

fn made_in(all: [Decision], month: time.YearMonth, team_zone: Zone) -> List<Decision> {
  all.filter(it => team_zone.to_local(it.event.at).date.year_month() == month)
}

fn by_decider(db: State, user: User, left: [Decision], team_zone: Zone) -> List<LeftBehind> {
  var entries_by = Map<Text, List<PayEntry>>()
  for it in left {
    entries_by.get_or_insert(it.event.by_id, []).push(entry_for(db, user, it, team_zone))
  }

  groups = entries_by.map((decider_id, entries) => LeftBehind {
    decider_id,
    decider: account.name_of(db, decider_id),
    email: email_of(decider_id),
    entries,
  })

  groups.sorted_by(group => group.decider)
}

fn email_of(user_id: Str) -> Text { database.members().get(user_id)?.name else "" }

fn entry_for(db: State, user: User, decision: Decision, team_zone: Zone) -> PayEntry {
  Decision { person_id, night, position, event } = decision
  PayEntry {
    id: "{person_id} {night} {position}",
    person_id,
    person: account.name_of(db, person_id),
    email: email_of(person_id),
    night,
    decided: team_zone.to_local(event.at).date,
    is_reopening: event.step is :reopen,
    minutes: event.minutes,
    amount: event.amount,
    parts: event.parts(),
    may_open: access.may_open_nights(db, user, person_id),
  }
}
