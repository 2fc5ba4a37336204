// What `State.rules` asks of every change. Each `proved require` has the prover show that no
// mutation can break that rule. These test ranks for themselves, and don't ask access.stet, so that
// one slip can't change both.
part of state

fn guard_people(before: State, after: State, edit tx: saved_state.Tx) {
  (names, supervisors) = (after.names, after.supervisors)
  is_admin = tx.role >= Role.admin.rank()
  is_supervisor = tx.role >= Role.supervisor.rank()

  only_own_name = names.all_changes(before.names, (id, _, _) => id == tx.user_id)
  tx.guard_rule("only a supervisor sets someone else's name", only_own_name or is_supervisor)

  // Someone has no name before they're invited, or after that's withdrawn.
  only_invitees = supervisors.all_changes(before.supervisors, (id, _, _) => {
    not before.names.has(id) or not names.has(id)
  })

  kept_supervisors =
    tx.keeps_rule("only an admin changes someone's supervisor", is_admin or only_invitees)
  proved require kept_supervisors

  // Otherwise another supervisor could remove them, and invite them again as their own.
  only_own_people = names.all_changes(before.names, (id, _, name) => {
    name is not none or before.supervisors.get(id) == tx.user_id
  })

  kept_people =
    tx.keeps_rule("only an admin or their supervisor removes someone", is_admin or only_own_people)
  proved require kept_people

  not_their_own = supervisors.all_changes(before.supervisors, (id, _, chosen) => chosen != id)
  kept_not_their_own = tx.keeps_rule("nobody is their own supervisor", not_their_own)
  proved require kept_not_their_own
}

fn guard_supervisor_lists(before: State, after: State, edit tx: saved_state.Tx) {
  is_listed = after.supervisors.all_changes(before.supervisors, (id, _, _) => {
    after.has_gone(id) or lists_change(before, after, id, tx.user_id, tx.now)
  })

  kept_listed = tx.keeps_rule("each change of supervisor is in that person's list", is_listed)
  proved require kept_listed

  is_unedited = after.supervisor_changes.all_changes(before.supervisor_changes, (id, _, _) => {
    after.has_gone(id) or lists_change(before, after, id, tx.user_id, tx.now)
  })

  kept_lists = tx.keeps_rule("nothing else changes a person's list", is_unedited)
  proved require kept_lists
}

fn guard_agreement(before: State, after: State, edit tx: saved_state.Tx) {
  is_admin = tx.role >= Role.admin.rank()
  is_as_agreed = after.workplace == before.workplace
    and after.agreed_terms.all_changes(before.agreed_terms, (_, _, _) => false)
    and after.holidays.all_changes(before.holidays, (_, _, _) => false)
  kept_agreement = tx.keeps_rule("only an admin changes the agreement", is_admin or is_as_agreed)
  proved require kept_agreement
}

fn guard_nights(before: State, after: State, edit tx: saved_state.Tx) {
  is_allowed = all_changed_nights(before, after, (person_id, _, was, saved) => {
    party = before.party(tx.user_id, tx.role, person_id) else return false
    is_claimant_disabled = tx.members.get(person_id)?.disabled == true
    night_rules.allows(party, was, saved, is_claimant_disabled: is_claimant_disabled)
  })

  kept_nights = tx.keeps_rule("a night changes only as night_rules.stet allows", is_allowed)
  proved require kept_nights

  // These two aren't invariants, since an earlier release may have accepted a short block, or
  // accepted a night early.
  is_in_full = all_changed_nights(before, after, (_, _, was, saved) => {
    night_rules.awards_in_full(was, saved)
  })

  kept_in_full = tx.keeps_rule("no block is accepted short of its minimum", is_in_full)
  proved require kept_in_full

  is_in_time = all_changed_nights(before, after, (_, date, was, saved) => {
    night_rules.accepts_once_over(was, saved, () => agreement.is_over(before, date, tx.now))
  })

  kept_in_time = tx.keeps_rule("no night is accepted before it's over", is_in_time)
  proved require kept_in_time

  is_limited = all_changed_nights(before, after, (person_id, _, was, saved) => {
    party = before.party(tx.user_id, tx.role, person_id) else return false
    night_rules.limits_history(party, was, saved)
  })

  kept_limit = tx.keeps_rule("nobody can keep adding to a history alone", is_limited)
  proved require kept_limit

  is_recorded = all_changed_nights(before, after, (_, _, was, saved) => {
    night_rules.records_step(tx.user_id, tx.now, was, saved)
  })

  kept_record = tx.keeps_rule("each step is recorded under whoever took it", is_recorded)
  proved require kept_record
}

// Gives `holds` each changed night's person and date, and the night before and after the change.
// This is only for `State.rules`, as the claim in main.stet sees to.
fn all_changed_nights(
  before: State,
  after: State,
  holds: fn(Text, time.Date, Night, Night) -> Bool,
) -> Bool {
  after.nights.all_changes(before.nights, (key, old_row, new_row) => {
    reader = private_rows.read_as(key.0)
    holds(key.0, key.1, inside(old_row, reader), inside(new_row, reader))
  })
}
