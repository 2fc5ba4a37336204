// These tests break each rule in `State.rules` on purpose. The mutations never do, so nothing else
// would notice if a rule were weakened or removed.

const sunday = time.Date { year: 2027, month: 2, day: 28 }

// Returns whether the rules let `user_id` make this edit to `before`.
fn allows(before: State, user_id: Str, role: Role, make_edit: fn(edit State)) -> Bool {
  var after = copy before, tx = saved_state.fake_tx(user_id, Moment.epoch(), role.rank())
  make_edit(edit after)
  saved_state.run_rules(before, after, edit tx)
  tx.broken_rule is none
}

test "only a supervisor sets someone else's name" {
  expect allows(State {}, "ann", :member, db => db.names.put("ann", "Ann"))
  expect not allows(State {}, "bo", :member, db => db.names.put("ann", "Ann"))
  expect allows(State {}, "sue", :supervisor, db => db.names.put("ann", "Ann"))
}

test "only an admin changes the agreement" (role: Role) {
  expect allows(State {}, "ann", role, db => db.agreed_terms.put(sunday, Terms { hourly_rate: 99 }))
    == (role is :admin)

  tokyo = Workplace { zone: "Asia/Tokyo", currency: "JPY" }
  expect allows(State {}, "ann", role, db => { db.workplace = tokyo }) == (role is :admin)
}

test "only an admin changes someone's supervisor, and never to that person" {
  var before = State {}
  before.names.put("ann", "Ann")
  before.supervisors.put("ann", "sue")
  expect allows(before, "al", :admin, db => db.supervisors.put("ann", "sam"))
  expect not allows(before, "al", :admin, db => db.supervisors.put("ann", "ann"))
  expect not allows(before, "sam", :supervisor, db => db.supervisors.put("ann", "sam"))
  expect not allows(before, "ann", :member, db => db.supervisors.remove("ann"))
}
