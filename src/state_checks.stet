// What `State.invariants` asks of the saved nights.
part of state

// Everyone's nights fit together, so `earnings.blocks_by_night` pays for all of their work.
pub spec fn State.is_valid(self) -> Bool { @all_calls_are_in_order() and @all_pay_is_fair() }

pub proof fn new_state_is_valid() { claim State {}.is_valid() }

pub spec fn State.all_calls_are_in_order(self) -> Bool {
  opaque
  every id: Text { @calls_are_in_order(id) }
}

pub spec fn State.all_pay_is_fair(self) -> Bool {
  opaque
  every id: Text { @pay_is_fair(id) }
}

pub spec fn State.calls_are_in_order(self, person_id: Text) -> Bool {
  opaque
  fit.calls_are_in_order<time.Date>(date => @night_on(person_id, date))
}

pub spec fn State.pay_is_fair(self, person_id: Text) -> Bool {
  opaque
  fit.pay_is_fair<time.Date>(date => @night_on(person_id, date))
}

fn State.pays_alone(self, person_id: Text, date: time.Date) -> Bool {
  claim result == every other: time.Date {
    other == date
      or night_rules.share_no_minute(@night_on(person_id, date), @night_on(person_id, other))
  }

  changed = @read_night((person_id, date))
  changed.award is none or @nights.keys_in(:under(person_id)).all(other => {
    other.1 == date or night_rules.share_no_minute(changed, @read_night(other))
  })
}

fn calls_stay_in_order(before: State, after: State) -> Bool {
  claim if after.all_calls_are_in_order() { result }
  claim if result
      and before.all_calls_are_in_order()
      and after.nights.has_same_origin(before.nights) {
    after.all_calls_are_in_order()
  }

  prove every id: Text {
    if is_unchanged(before, after, id) {
      before.calls_are_in_order(id) == after.calls_are_in_order(id)
    }
  } by {
    unchanged_nights_fit(before, after, id)
  }

  changed_people(before, after).all(id => fit_checks.calls_are_in_order(after.read_nights(id)))
}

fn pay_stays_fair(before: State, after: State) -> Bool {
  claim if after.all_pay_is_fair() { result }
  claim if result and before.all_pay_is_fair() and after.nights.has_same_origin(before.nights) {
    after.all_pay_is_fair()
  }

  prove every id: Text {
    if is_unchanged(before, after, id) { before.pay_is_fair(id) == after.pay_is_fair(id) }
  } by {
    unchanged_nights_fit(before, after, id)
  }

  changed_people(before, after).all(id => fit_checks.pay_is_fair(after.read_nights(id)))
}

// At a start every night is new, so this saves testing a person again for each of theirs.
fn changed_people(before: State, after: State) -> Set<Text> {
  claim if after.nights.has_same_origin(before.nights) {
    every id: Text { result.has(id) or is_unchanged(before, after, id) }
  }

  var people = Set<Text>()
  _ = after.nights.all_changes(before.nights, (key, _, _) => {
    people.add(key.0)
    true
  })

  // A proof doesn't know that the first walk reached every change.
  if not after.nights.all_changes(before.nights, (key, _, _) => people.has(key.0)) {
    panic("each of them was just added")
  }

  people
}

pub spec fn is_unchanged(before: State, after: State, person_id: Text) -> Bool {
  every date: time.Date {
    identical(before.night_on(person_id, date), after.night_on(person_id, date))
  }
}

pub proof fn unchanged_nights_fit(before: State, after: State, person_id: Text) {
  require is_unchanged(before, after, person_id)
  claim before.calls_are_in_order(person_id) == after.calls_are_in_order(person_id)
  claim before.pay_is_fair(person_id) == after.pay_is_fair(person_id)
}

fn State.read_nights(self, person_id: Text) -> List<Night> {
  claim fit.calls_are_in_order<Int>(i => fit_checks.night_at(result, i))
    == @calls_are_in_order(person_id)
  claim fit.pay_is_fair<Int>(i => fit_checks.night_at(result, i)) == @pay_is_fair(person_id)

  dates = @dates_of(person_id)
  nights = dates.map(date => @read_night((person_id, date)))
  proof fit.same_by_date(
    dates,
    i => fit_checks.night_at(nights, i),
    date => @night_on(person_id, date),
  )
  nights
}

// This is only for `State.invariants`, as the claim in main.stet sees to.
fn State.read_night(self, key: (Text, time.Date)) -> Night {
  claim identical(result, @night_on(key.0, key.1))

  inside(@nights.get(key), private_rows.read_as(key.0))
}
