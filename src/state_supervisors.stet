// Who has supervised each person.
part of state

// This keeps the name that someone had, since they can change it or be withdrawn.
pub data Named { id: Text, name: Text }

pub data SupervisorChange { at: Moment, by: Named, supervisor: Named? }

pub fn State.set_supervisor(edit self, tx: saved_state.Tx, person_id: Str, chosen: Text?) {
  if @supervisors.get(person_id) == chosen { return }
  if chosen is some(id) { @supervisors.put(person_id, id) } else { @supervisors.remove(person_id) }

  var listed = @changes_for(person_id)
  listed.push(SupervisorChange {
    at: tx.now,
    by: @named(tx.user_id),
    supervisor: chosen.map(id => @named(id)),
  })

  @supervisor_changes.put(person_id, listed)
}

// Leaves everyone whom they supervise with no supervisor.
pub fn State.release_people_of(edit self, tx: saved_state.Tx, supervisor_id: Str) {
  claim every id: Text { is_released(old self, self, id, supervisor_id, tx) }

  people = @supervisors.all().keys()
  for done, id in people {
    invariant every other: Text {
      if people[..done].has(other) {
        is_released(old self, self, other, supervisor_id, tx)
      } else {
        is_untouched(old self, self, other)
      }
    }

    if @supervisors.get(id) == supervisor_id { @set_supervisor(tx, id, none) }
  }
}

spec fn is_released(
  before: State,
  after: State,
  id: Text,
  from_id: Text,
  tx: saved_state.Tx,
) -> Bool {
  if before.supervisors.row(id) != from_id { return is_untouched(before, after, id) }
  after.supervisors.row(id) is none and lists_change(before, after, id, tx.user_id, tx.now)
}

spec fn is_untouched(before: State, after: State, id: Text) -> Bool {
  after.supervisors.row(id) == before.supervisors.row(id)
    and identical(after.supervisor_changes.row(id), before.supervisor_changes.row(id))
}

fn State.named(self, id: Str) -> Named {
  Named { id, name: @names.get(id) else panic("every account has a name") }
}

// For an account that's being removed.
pub fn State.forget(edit self, person_id: Str) {
  @names.remove(person_id)
  @supervisors.remove(person_id)
  @supervisor_changes.remove(person_id)
}

// This is the only way for another module to read a list.
pub fn State.own_supervisor_changes(self, user: User) -> List<SupervisorChange> {
  claim result == (@supervisor_changes.row(user.id) else [])

  @changes_for(user.id)
}

fn State.has_gone(self, person_id: Text) -> Bool {
  not @names.has(person_id) and not @supervisors.has(person_id)
}

// Whether a person's list gained just the entry that this change calls for, and lost none.
fn lists_change(before: State, after: State, person_id: Text, user_id: Str, now: Moment) -> Bool {
  chosen = after.supervisors.get(person_id)
  (earlier, listed) = (before.changes_for(person_id), after.changes_for(person_id))
  if chosen == before.supervisors.get(person_id) { return listed == earlier }
  listed.last() is some(latest)
    and listed[..listed.size - 1] == earlier
    and latest.supervisor?.id == chosen
    and latest.by.id == user_id
    and latest.at == now
}

fn State.changes_for(self, person_id: Str) -> List<SupervisorChange> {
  @supervisor_changes.get(person_id) else []
}
