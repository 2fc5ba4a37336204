// What the server saves, and the rules that every change has to follow.
part state_checks
part state_supervisors

import time
import server/backend { User }
import server/members
import server/private_rows { Private }
import server/saved_state
import server/store
import ../share/holidays { HolidayName }
import ../share/steps { Party }
import ../share/terms { Terms }
import ../share/workplace { Workplace }
import ./agreement
import ./fit
import ./fit_checks
import ./night { Night, inside }
import ./night_rules
import ./roles { Role }

// A form shows the message that follows each `where`.
pub type UserName = Text
  where not it.is_blank() and it.char_count() <= 100, "Enter a name of up to 100 characters."

pub type State {
  // By user id. Show these to others, and not email addresses.
  pub names: store.Table<Text, UserName> = store.Table(),
  // Each person's supervisor, by their ids.
  pub readonly supervisors: store.Table<Text, Text> = store.Table(),
  // By person, oldest first. It isn't pub, since only that person may see their list.
  supervisor_changes: store.Table<Text, List<SupervisorChange>> = store.Table(),
  pub workplace: Workplace? = none,
  // By the first night that they apply to.
  pub agreed_terms: store.Table<time.Date, Terms> = store.Table(),
  pub holidays: store.Table<time.Date, HolidayName> = store.Table(),
  // By person and date.
  pub nights: store.Table<(Text, time.Date), Private<Night>> = store.Table(),
}

pub State is store.Tables

pub const database = saved_state.Database<State>.new()

// Users sign in with an email address that they've shown is theirs. Their session is in a cookie.
pub const store_options: saved_state.Options = saved_state.Options {
  members: members.Options {
    token_transport: :cookie,
    names: :confirmed_emails,
    top_role: Role.admin.rank(),  // so that an admin who leaves can be removed by another
  },
}

pub State is saved_state.Stored {
  keeps_members = true
  keeps_jobs = true
  staff_role = Role.supervisor.rank()  // The lowest rank for an export that takes `Staff`.

  // This runs after every change, and if a rule is broken, nothing is saved. Each `proved require`
  // has the prover show that no mutation can break that rule.
  fn rules(before: State, after: State, edit tx: saved_state.Tx) {
    State { names, supervisors, supervisor_changes, workplace: _, agreed_terms, holidays, nights } =
      after
    is_admin = tx.role >= Role.admin.rank()
    is_supervisor = tx.role >= Role.supervisor.rank()

    only_own_name = names.all_changes(before.names, (id, _, _) => id == tx.user_id)
    tx.guard_rule("only a supervisor sets someone else's name", only_own_name or is_supervisor)

    // Someone has no name before they're invited, or after that's withdrawn.
    only_invitees = supervisors.all_changes(before.supervisors, (id, _, _) => {
      not before.names.has(id) or not names.has(id)
    })

    kept_supervisors =
      tx.keeps_rule("only an admin changes someone's supervisor", is_admin or only_invitees)
    proved require kept_supervisors

    // Otherwise another supervisor could remove them, and invite them again as their own.
    only_own_people = names.all_changes(before.names, (id, _, name) => {
      name is not none or before.supervisors.get(id) == tx.user_id
    })

    kept_people = tx.keeps_rule(
      "only an admin or their supervisor removes someone",
      is_admin or only_own_people,
    )
    proved require kept_people

    not_their_own = supervisors.all_changes(before.supervisors, (id, _, chosen) => chosen != id)
    kept_not_their_own = tx.keeps_rule("nobody is their own supervisor", not_their_own)
    proved require kept_not_their_own

    is_listed = supervisors.all_changes(before.supervisors, (id, _, _) => {
      after.has_gone(id) or lists_change(before, after, id, tx.user_id, tx.now)
    })

    kept_listed = tx.keeps_rule("each change of supervisor is in that person's list", is_listed)
    proved require kept_listed

    is_unedited = supervisor_changes.all_changes(before.supervisor_changes, (id, _, _) => {
      after.has_gone(id) or lists_change(before, after, id, tx.user_id, tx.now)
    })

    kept_lists = tx.keeps_rule("nothing else changes a person's list", is_unedited)
    proved require kept_lists

    is_as_agreed = after.workplace == before.workplace
      and agreed_terms.all_changes(before.agreed_terms, (_, _, _) => false)
      and holidays.all_changes(before.holidays, (_, _, _) => false)
    kept_agreement = tx.keeps_rule("only an admin changes the agreement", is_admin or is_as_agreed)
    proved require kept_agreement

    follows_rules = nights.all_changes(before.nights, (key, old_row, new_row) => {
      reader = private_rows.read_as(key.0)
      party = before.party(tx.user_id, tx.role, key.0) else return false
      night_rules.allows(party, inside(old_row, reader), inside(new_row, reader))
    })

    kept_nights = tx.keeps_rule("a night changes only as night_rules.stet allows", follows_rules)
    proved require kept_nights

    was_sent = nights.all_changes(before.nights, (key, old_row, new_row) => {
      reader = private_rows.read_as(key.0)
      is_disabled = tx.members.get(key.0)?.disabled == true
      night_rules.waits_for_claimant(is_disabled, inside(old_row, reader), inside(new_row, reader))
    })

    kept_sent = tx.keeps_rule("only a disabled person's night is accepted unsent", was_sent)
    proved require kept_sent

    // This isn't an invariant, since an earlier release may have accepted a short block.
    is_in_full = nights.all_changes(before.nights, (key, old_row, new_row) => {
      reader = private_rows.read_as(key.0)
      night_rules.awards_in_full(inside(old_row, reader), inside(new_row, reader))
    })

    kept_in_full = tx.keeps_rule("no block is accepted short of its minimum", is_in_full)
    proved require kept_in_full

    // This isn't one either, since an earlier release may have accepted a night early.
    is_in_time = nights.all_changes(before.nights, (key, old_row, new_row) => {
      reader = private_rows.read_as(key.0)
      inside(new_row, reader).status is not :accepted
        or inside(old_row, reader).status is :accepted
        or agreement.is_over(before, key.1, tx.now)
    })

    kept_in_time = tx.keeps_rule("no night is accepted before it's over", is_in_time)
    proved require kept_in_time

    is_limited = nights.all_changes(before.nights, (key, old_row, new_row) => {
      reader = private_rows.read_as(key.0)
      party = before.party(tx.user_id, tx.role, key.0) else return false
      night_rules.limits_history(party, inside(old_row, reader), inside(new_row, reader))
    })

    kept_limit = tx.keeps_rule("nobody can keep adding to a history alone", is_limited)
    proved require kept_limit

    is_recorded = nights.all_changes(before.nights, (key, old_row, new_row) => {
      reader = private_rows.read_as(key.0)
      night_rules.records_step(tx.user_id, tx.now, inside(old_row, reader), inside(new_row, reader))
    })

    kept_record = tx.keeps_rule("each step is recorded under whoever took it", is_recorded)
    proved require kept_record

    // No mutation can fail the check on accepted pay below, though a start on other rows could.
    if not tx.skips_proof {
      proved require if before.is_valid() {
        identical(nights, before.nights) or after.all_pay_is_fair()
      }
    }
  }

  // These are tested after every change too, and on the rows that a new release starts with.
  fn invariants(before: State, after: State, edit checks: saved_state.Checks) {
    nights = after.nights
    is_under_owner =
      nights.all_changes(before.nights, (key, _, row) => row is none or row?.owner == key.0)
    kept_owners = checks.keeps_rule("a night is saved under its owner", is_under_owner)
    proved require kept_owners

    is_paid_once = nights.all_changes(before.nights, (key, _, _) => after.pays_alone(key.0, key.1))
    kept_paid_once =
      checks.keeps_rule("no two accepted nights pay for the same minute", is_paid_once)
    proved require kept_paid_once

    // This rests on the time zone database, so it's only checked.
    in_order = calls_stay_in_order(before, after)
    checks.guard_rule("no callout begins before one of an earlier night", in_order)

    is_fair = pay_stays_fair(before, after)
    checks.guard_rule("accepted pay is what was earned, and leaves no work unpaid", is_fair)
    proved require if before.is_valid() and checks.have_passed() and in_order and is_fair {
      after.is_valid()
    }
  }
}

// Returns the dates of a person's saved nights, in order.
pub fn State.dates_of(self, person_id: Str) -> List<time.Date> {
  claim every date: time.Date {
    result.has(date) == (@nights.row((person_id, date)) is not none)
  }

  claim every later in 0..result.size {
    every i in 0..later { result[i] < result[later] }
  }

  keys = @nights.keys_in(:under(person_id))
  prove every key in keys { key.0 == person_id }
  prove every date: time.Date {
    if @nights.row((person_id, date)) is not none { keys.has((person_id, date)) }
  }

  prove every i in 1..keys.size { keys[i - 1].1 < keys[i].1 }
  prove every later in 0..keys.size {
    every i in 0..later { keys[i].1 < keys[later].1 }
  }

  keys.map(key => key.1)
}

// Returns what a user is to this person's nights, if anything.
pub fn State.party(self, user_id: Str, rank: Int, person_id: Str) -> Party? {
  // The rules and the mutations both call this, so only these claims would notice a mistake in it.
  claim (result == :claimant) == (user_id == person_id)
  claim (result == :supervisor)
    == (user_id != person_id
      and rank > Role.member.rank()
      and @supervisors.get(person_id) == user_id)

  if user_id == person_id { return :claimant }
  if rank >= Role.supervisor.rank() and @supervisors.get(person_id) == user_id {
    return :supervisor
  }

  none
}

// How a claim reads a night. One that isn't saved is blank.
pub spec fn State.night_on(self, person_id: Text, date: time.Date) -> Night {
  row = @nights.row((person_id, date)) else return Night()
  row.read(private_rows.read_as(row.owner)) else Night()
}

// A night with nothing in it isn't kept.
pub fn State.save_night(edit self, person_id: Str, date: time.Date, take saved: Night) {
  claim identical(@night_on(person_id, date), old saved)
  claim every id: Text {
    every other: time.Date {
      (id == person_id and other == date)
        or identical(@night_on(id, other), (old self).night_on(id, other))
    }
  }

  if saved.is_blank() {
    @nights.remove((person_id, date))
  } else {
    @nights.put((person_id, date), Private(person_id, saved))
  }
}
