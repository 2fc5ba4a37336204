// What the server saves, and the rules that every change has to follow.
part state_checks
part state_rules
part state_supervisors

import time
import server/backend { User }
import server/members
import server/private_rows { Private }
import server/saved_state
import server/store
import ../share/holidays { HolidayName }
import ../share/steps { Party }
import ../share/terms { Terms }
import ../share/workplace { Workplace }
import ./agreement
import ./fit
import ./fit_checks
import ./night { Night, inside }
import ./night_rules
import ./roles { Role }

// A form shows the message that follows each `where`.
pub type UserName = Text
  where not it.is_blank() and it.char_count() <= 100, "Enter a name of up to 100 characters."

pub type State {
  // By user id. Show these to others, and not email addresses.
  pub names: store.Table<Text, UserName> = store.Table(),
  // Each person's supervisor, by their ids.
  pub readonly supervisors: store.Table<Text, Text> = store.Table(),
  // By person, oldest first. It isn't pub, since only that person may see their list.
  supervisor_changes: store.Table<Text, List<SupervisorChange>> = store.Table(),
  pub workplace: Workplace? = none,
  // By the first night that they apply to.
  pub agreed_terms: store.Table<time.Date, Terms> = store.Table(),
  pub holidays: store.Table<time.Date, HolidayName> = store.Table(),
  // By person and date.
  pub nights: store.Table<(Text, time.Date), Private<Night>> = store.Table(),
}

pub State is store.Tables

pub const database = saved_state.Database<State>.new()

// Users sign in with an email address that they've shown is theirs. Their session is in a cookie.
pub const store_options: saved_state.Options = saved_state.Options {
  members: members.Options {
    token_transport: :cookie,
    names: :confirmed_emails,
    top_role: Role.admin.rank(),  // so that an admin who leaves can be removed by another
  },
}

pub State is saved_state.Stored {
  keeps_members = true
  keeps_jobs = true
  staff_role = Role.supervisor.rank()  // The lowest rank for an export that takes `Staff`.

  // This runs after every change, and if a rule is broken, nothing is saved. The rules themselves
  // are in state_rules.stet.
  fn rules(before: State, after: State, edit tx: saved_state.Tx) {
    // A new table won't compile until it's listed here, so give it a rule.
    State {
      names: _,
      supervisors: _,
      supervisor_changes: _,
      workplace: _,
      agreed_terms: _,
      holidays: _,
      nights,
    } = after

    guard_people(before, after, edit tx)
    guard_supervisor_lists(before, after, edit tx)
    guard_agreement(before, after, edit tx)
    guard_nights(before, after, edit tx)

    // No mutation can fail the check on accepted pay below, though a start on other rows could.
    if not tx.skips_proof {
      proved require if before.is_valid() {
        identical(nights, before.nights) or after.all_pay_is_fair()
      }
    }
  }

  // These are tested after every change too, and on the rows that a new release starts with.
  fn invariants(before: State, after: State, edit checks: saved_state.Checks) {
    nights = after.nights
    is_under_owner =
      nights.all_changes(before.nights, (key, _, row) => row is none or row?.owner == key.0)
    kept_owners = checks.keeps_rule("a night is saved under its owner", is_under_owner)
    proved require kept_owners

    is_paid_once = nights.all_changes(before.nights, (key, _, _) => after.pays_alone(key.0, key.1))
    kept_paid_once =
      checks.keeps_rule("no two accepted nights pay for the same minute", is_paid_once)
    proved require kept_paid_once

    // This rests on the time zone database, so it's only checked.
    in_order = calls_stay_in_order(before, after)
    checks.guard_rule("no callout begins before one of an earlier night", in_order)

    is_fair = pay_stays_fair(before, after)
    checks.guard_rule("accepted pay is what was earned, and leaves no work unpaid", is_fair)
    proved require if before.is_valid() and checks.have_passed() and in_order and is_fair {
      after.is_valid()
    }
  }
}

// Returns the dates of a person's saved nights, in order.
pub fn State.dates_of(self, person_id: Str) -> List<time.Date> {
  claim every date: time.Date {
    result.has(date) == (@nights.row((person_id, date)) is not none)
  }

  claim every later in 0..result.size {
    every i in 0..later { result[i] < result[later] }
  }

  keys = @nights.keys_in(:under(person_id))
  prove every key in keys { key.0 == person_id }
  prove every date: time.Date {
    if @nights.row((person_id, date)) is not none { keys.has((person_id, date)) }
  }

  prove every i in 1..keys.size { keys[i - 1].1 < keys[i].1 }
  prove every later in 0..keys.size {
    every i in 0..later { keys[i].1 < keys[later].1 }
  }

  keys.map(key => key.1)
}

// Returns what a user is to this person's nights, if anything.
pub fn State.party(self, user_id: Str, rank: Int, person_id: Str) -> Party? {
  // The rules and the mutations both call this, so only these claims would notice a mistake in it.
  claim (result == :claimant) == (user_id == person_id)
  claim (result == :supervisor)
    == (user_id != person_id
      and rank > Role.member.rank()
      and @supervisors.get(person_id) == user_id)

  if user_id == person_id { return :claimant }
  if rank >= Role.supervisor.rank() and @supervisors.get(person_id) == user_id {
    return :supervisor
  }

  none
}

// How a claim reads a night. One that isn't saved is blank.
pub spec fn State.night_on(self, person_id: Text, date: time.Date) -> Night {
  row = @nights.row((person_id, date)) else return Night()
  row.read(private_rows.read_as(row.owner)) else Night()
}

// A night with nothing in it isn't kept.
pub fn State.save_night(edit self, person_id: Str, date: time.Date, take saved: Night) {
  claim identical(@night_on(person_id, date), old saved)
  claim every id: Text {
    every other: time.Date {
      (id == person_id and other == date)
        or identical(@night_on(id, other), (old self).night_on(id, other))
    }
  }

  if saved.is_blank() {
    @nights.remove((person_id, date))
  } else {
    @nights.put((person_id, date), Private(person_id, saved))
  }
}
