// These tests break each rule in `State.rules` on purpose. The mutations never do, so nothing else
// would notice if a rule were weakened or removed.
import ../share/spans { Span }
import ../share/steps { Step }
import ./night { Award, Callout, Event }

const sunday = time.Date { year: 2027, month: 2, day: 28 }

// Returns whether the rules let `user_id` make this edit to `before`.
fn allows(before: State, user_id: Str, role: Role, make_edit: fn(edit State)) -> Bool {
  var after = copy before, tx = saved_state.fake_tx(user_id, Moment.epoch(), role.rank())
  make_edit(edit after)
  saved_state.run_rules(before, after, edit tx)
  tx.broken_rule is none
}

test "only a supervisor sets someone else's name" {
  expect allows(State {}, "ann", :member, db => db.names.put("ann", "Ann"))
  expect not allows(State {}, "bo", :member, db => db.names.put("ann", "Ann"))
  expect allows(State {}, "sue", :supervisor, db => db.names.put("ann", "Ann"))
}

test "only an admin changes the agreement" (role: Role) {
  expect allows(State {}, "ann", role, db => db.agreed_terms.put(sunday, Terms { hourly_rate: 99 }))
    == (role is :admin)

  tokyo = Workplace { zone: "Asia/Tokyo", currency: "JPY" }
  expect allows(State {}, "ann", role, db => { db.workplace = tokyo }) == (role is :admin)
}

test "only an admin changes someone's supervisor, and never to that person" {
  var before = State {}
  before.names.put("ann", "Ann")
  before.supervisors.put("ann", "sue")
  expect allows(before, "al", :admin, db => db.supervisors.put("ann", "sam"))
  expect not allows(before, "al", :admin, db => db.supervisors.put("ann", "ann"))
  expect not allows(before, "sam", :supervisor, db => db.supervisors.put("ann", "sam"))
  expect not allows(before, "ann", :member, db => db.supervisors.remove("ann"))
}

// ## Nights

// Returns a night with one callout, which earns the two hours from `from`, after these steps.
fn night_after(taken: [Step], from: Int = 0) -> Night {
  var saved = Night([Callout { id: 1, work: Span { from: 0, to: 10 } }])
  offer = Award(Terms { hourly_rate: 30 }, [Span { from, to: from + 120 }])
  for step in taken {
    saved.take_step(Event { step, at: Moment.epoch(), by_id: "" }, offer)
  }

  saved
}

// Sue supervises Ann, whose night this is.
fn state_with(saved: Night) -> State {
  var db = State {}
  db.supervisors.put("ann", "sue")
  db.save_night("ann", sunday, saved)
  db
}

// Returns who may replace one night with the other, even if they're all admins.
fn who_may(before: Night, after: Night) -> List<Text> {
  people: List<Text> = ["ann", "sue", "bo", ""]
  people.filter(
    id => allows(state_with(before), id, :admin, db => db.save_night("ann", sunday, after))
  )
}

test "only its claimant edits a night, while it's open" {
  for taken in [List<Step>(), [:send], [:send, :send_back], [:send, :accept]] {
    var edited = night_after(taken)
    if each(true, false) { edited.day_ended = 5 } else { edited.callouts.clear() }
    expected: List<Text> = if taken.last() is none | some(:send_back) { ["ann"] } else { [] }
    expect who_may(night_after(taken), edited) == expected
  }
}

test "the claimant sends, and the supervisor decides" {
  expect who_may(night_after([]), night_after([:send])) == ["ann"]
  expect who_may(night_after([:send]), night_after([:send, :take_back])) == ["ann"]
  expect who_may(night_after([:send]), night_after([:send, each(:accept, :send_back)])) == ["sue"]
  expect who_may(night_after([]), night_after([:send, :accept])).is_empty()
}

test "accepted pay is fixed until it's reopened" {
  accepted = night_after([:send, :accept])
  expect who_may(accepted, night_after([:send, :accept], from: 5)).is_empty()
  expect who_may(accepted, Night()).is_empty()
  expect who_may(accepted, night_after([:send, :accept, :reopen])) == ["sue"]
}

test "a night's history is only added to" {
  expect who_may(night_after([:send, :take_back]), night_after([])).is_empty()
}

test "no two accepted nights pay for the same minute" {
  from = each(-120, -119, 0, 119, 120)
  saturday = time.Date { ..sunday, day: 27 }
  var before = state_with(night_after([:send, :accept]))
  before.save_night("ann", saturday, night_after([:send]))
  accepted = night_after([:send, :accept], from)
  expect allows(before, "sue", :supervisor, db => db.save_night("ann", saturday, accepted))
    == (from.abs() == 120)
}
