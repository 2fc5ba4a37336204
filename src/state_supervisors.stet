// Who has supervised each person.
part of state

// This keeps the name that someone had, since they can change it or be withdrawn.
pub data Named { id: Text, name: Text }

pub data SupervisorChange { at: Moment, by: Named, supervisor: Named? }

// Whether a person's list gained just the entry that this change calls for, and lost none.
fn lists_change(before: State, after: State, person_id: Text, user_id: Str, now: Moment) -> Bool {
  chosen = after.supervisors.get(person_id)
  if chosen is none and not after.names.has(person_id) { return true }  // The account has gone.

  (earlier, listed) = (before.changes_for(person_id), after.changes_for(person_id))
  if chosen == before.supervisors.get(person_id) { return listed == earlier }
  listed.last() is some(latest)
    and listed[..listed.size - 1] == earlier
    and latest.supervisor?.id == chosen
    and latest.by.id == user_id
    and latest.at == now
}

fn State.changes_for(self, person_id: Str) -> List<SupervisorChange> {
  @supervisor_changes.get(person_id) else []
}
