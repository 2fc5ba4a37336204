// These tests break each rule in `State.rules` on purpose. The mutations never do, so nothing else
// would notice if a rule were weakened or removed.
import ../share/spans { Span }
import ../share/steps { Step }
import ../share/terms { HourlyRate }
import ./night { Callout, Event, award_at }
import ./pay

const saturday = time.Date { year: 2027, month: 2, day: 27 }
const sunday = time.Date { year: 2027, month: 2, day: 28 }
const monday = time.Date { year: 2027, month: 3, day: 1 }

// The time of each change, which is just as Sunday's night ends.
const now = monday.start_of_day() + 12h

// Returns the first rule that stops `user_id` from making this edit to `before`, or else "".
fn broken_rule(before: State, user_id: Str, role: Role, make_edit: fn(edit State)) -> Text {
  var after = copy before, tx = saved_state.fake_tx(user_id, now, role.rank())
  make_edit(edit after)
  saved_state.run_rules(before, after, edit tx)
  "{tx.broken_rule?.text() else ""}"
}

fn allows(before: State, user_id: Str, role: Role, make_edit: fn(edit State)) -> Bool {
  broken_rule(before, user_id, role, make_edit).is_empty()
}

test "only a supervisor sets someone else's name" {
  expect allows(State {}, "ann", :member, db => db.names.put("ann", "Ann"))
  expect not allows(State {}, "bo", :member, db => db.names.put("ann", "Ann"))
  expect allows(State {}, "sue", :supervisor, db => db.names.put("ann", "Ann"))
}

test "only an admin changes the agreement" (role: Role) {
  expect allows(State {}, "ann", role, db => db.agreed_terms.put(sunday, Terms { hourly_rate: 99 }))
    == (role is :admin)

  expect allows(State {}, "ann", role, db => db.holidays.put(sunday, "Feast")) == (role is :admin)

  tokyo = Workplace { zone: "Asia/Tokyo", currency: "JPY" }
  expect allows(State {}, "ann", role, db => { db.workplace = tokyo }) == (role is :admin)
}

test "only an admin changes someone's supervisor, and never to that person" {
  var before = State {}
  before.names.put("ann", "Ann")
  before.supervisors.put("ann", "sue")
  expect allows(before, "al", :admin, db => hand_over(edit db, "sam", "al"))
  expect not allows(before, "al", :admin, db => hand_over(edit db, "ann", "al"))
  expect not allows(before, "sam", :supervisor, db => hand_over(edit db, "sam", "sam"))
  expect not allows(before, "ann", :member, db => hand_over(edit db, none, "ann"))
}

fn listing(chosen: Text?, by_id: Str, at: Moment = now) -> SupervisorChange {
  supervisor = chosen.map(id => Named { id, name: "" })
  SupervisorChange { at, by: Named { id: by_id, name: "" }, supervisor }
}

// Changes Ann's supervisor, and adds that to her list.
fn hand_over(edit db: State, chosen: Text?, by_id: Str) {
  if chosen is some(id) { db.supervisors.put("ann", id) } else { db.supervisors.remove("ann") }
  db.supervisor_changes.put("ann", db.changes_for("ann") + [listing(chosen, by_id)])
}

// Returns whether Al may leave Ann, whom Sue invited, with this supervisor and this list.
fn may_leave(chosen: Text?, listed: [SupervisorChange]) -> Bool {
  var before = State {}
  before.names.put("ann", "Ann")
  hand_over(edit before, "sue", "sue")
  allows(before, "al", :admin, db => {
    hand_over(edit db, chosen, "al")
    db.supervisor_changes.put("ann", listed)
  })
}

test "a person's list gains each change of supervisor, as it happened, and nothing else" {
  (first, chosen) = (listing("sue", "sue"), each(some(Text("al")), none))
  expect may_leave(chosen, [first, listing(chosen, "al")])
  expect not may_leave(chosen, [first])
  expect not may_leave(chosen, [listing(chosen, "al")])
  expect not may_leave(chosen, [first, listing("sam", "al")])
  expect not may_leave(chosen, [first, listing(chosen, "sue")])
  expect not may_leave(chosen, [first, listing(chosen, "al", now - 1m)])

  expect may_leave("sue", [first])
  expect not may_leave("sue", [])
  expect not may_leave("sue", [listing("sue", "al")])
  expect not may_leave("sue", [first, listing("sue", "al")])
}

test "only an admin or their supervisor removes someone" {
  var before = State {}
  before.names.put("ann", "Ann")
  before.supervisors.put("ann", "sue")
  expect allows(before, "al", :admin, db => db.names.remove("ann"))
  expect allows(before, "sue", :supervisor, db => db.names.remove("ann"))
  expect not allows(before, "sam", :supervisor, db => db.names.remove("ann"))
}

// ## Nights

// Returns a night with one callout, which is offered the two hours from `from`, after these steps.
fn night_after(taken: [Step], from: Int = 0, hourly_rate: HourlyRate = 30) -> Night {
  night_with([(0, 10)], [(from, from + 120)], taken, hourly_rate)
}

fn night_with(
  work: [(Int, Int)],
  paid: [(Int, Int)],
  taken: [Step],
  hourly_rate: HourlyRate = 30,
) -> Night {
  var saved = Night(work.map(((from, to)) => Callout { id: 1, work: Span { from, to } }))
  offer = award_at(Terms { hourly_rate }, paid.map(((from, to)) => Span { from, to }))
  for step in taken {
    by_id = if step.party() is :claimant { "ann" } else { "sue" }
    saved.take_step(Event { step, at: now, by_id }, offer)
  }

  saved
}

// Sue supervises Ann, whose night this is.
fn state_with(saved: Night) -> State {
  var db = State { workplace: Workplace { zone: "Europe/London", currency: "GBP" } }
  db.supervisors.put("ann", "sue")
  db.save_night("ann", sunday, saved)
  db
}

const misrecorded = "each step is recorded under whoever took it"

// Returns who may replace one night with the other, even if they're all admins. It overlooks whose
// name is on the steps, since that rule comes last and would hide a slip in the others.
fn who_may(before: Night, after: Night) -> List<Text> {
  people: List<Text> = ["ann", "sue", "bo", ""]
  people.filter(id => {
    broken = broken_rule(state_with(before), id, :admin, db => db.save_night("ann", sunday, after))
    broken == "" or broken == misrecorded
  })
}

test "only its claimant edits a night, while it's open" {
  for taken in [List<Step>(), [:send], [:send, :send_back], [:send, :accept]] {
    var edited = night_after(taken)
    if each(true, false) { edited.day_ended = 5 } else { edited.callouts.clear() }
    expected: List<Text> = if taken.last() is none | some(:send_back) { ["ann"] } else { [] }
    expect who_may(night_after(taken), edited) == expected
  }
}

test "the claimant sends, and the supervisor decides" {
  expect who_may(night_after([]), night_after([:send])) == ["ann"]
  expect who_may(night_after([:send]), night_after([:send, :take_back])) == ["ann"]
  expect who_may(night_after([:send]), night_after([:send, each(:accept, :send_back)])) == ["sue"]
  expect who_may(night_after([]), night_after([:send, :accept])).is_empty()
}

// Returns the rule that this user would break by accepting a night that Sue's leaver left as it is.
fn accepting_for_leaver(left: Night, user_id: Str, is_disabled: Bool) -> Text {
  var tx = saved_state.fake_tx(user_id, now, Role.admin.rank())
  leaver = members.add_account(edit tx, "lee@example.com", members.no_password(), database)
  if is_disabled {
    members.disable(edit tx, leaver.id, members.allowed_by_app(), database)
  }

  var before = state_with(Night()), accepted = copy left
  before.supervisors.put(leaver.id, "sue")
  before.save_night(leaver.id, sunday, left)
  offer = award_at(Terms { hourly_rate: 30 }, pay.blocks(left.callout_work(), 120))
  accepted.take_step(
    Event { step: :accept, at: now, by_id: user_id },
    offer,
    is_claimant_disabled: true,
  )

  var after = copy before
  after.save_night(leaver.id, sunday, accepted)
  saved_state.run_rules(before, after, edit tx)
  "{tx.broken_rule?.text() else ""}"
}

test "a night that isn't waiting is only accepted for someone disabled, and by their supervisor" {
  (left, refused) =
    (night_after(each([], [:send, :send_back])), "a night changes only as night_rules.stet allows")
  expect accepting_for_leaver(left, "sue", is_disabled: true) == ""
  expect accepting_for_leaver(left, "sue", is_disabled: false) == refused
  expect accepting_for_leaver(Night(), "sue", is_disabled: true) == refused
  expect accepting_for_leaver(left, "sam", is_disabled: true) == refused
}

test "accepted pay is fixed until it's reopened" {
  accepted = night_after([:send, :accept])
  expect who_may(accepted, night_after([:send, :accept], from: 5)).is_empty()
  expect who_may(accepted, night_after([:send, :accept], hourly_rate: 31)).is_empty()
  expect who_may(accepted, Night()).is_empty()
  expect who_may(accepted, night_after([:send, :accept, :reopen])) == ["sue"]
}

test "a night's history is only added to" {
  expect who_may(night_after([:send, :take_back]), night_after([])).is_empty()
}

test "a decision is recorded once, with the name of whoever made it and the time" {
  (by_id, at, expected) =
    each(("sue", now, ""), ("sam", now, misrecorded), ("sue", now - 1m, misrecorded))
  waiting = night_after([:send])
  var accepted = copy waiting
  offer = award_at(Terms { hourly_rate: 30 }, [Span { from: 0, to: 120 }])
  accepted.take_step(Event { step: :accept, at, by_id }, offer)
  expect saving(state_with(waiting), "sue", sunday, accepted) == expected
  expect saving(state_with(waiting), "sue", sunday, night_after([:send, :accept, :reopen]))
    == misrecorded
}

test "a long history only grows with its supervisor's help" {
  var long = List<Step>()
  for _ in 0..100 { long.extend([Step.send, :take_back]) }
  sent = night_after(long + [Step.send])
  expect who_may(night_after(long), sent) == ["ann"]
  expect who_may(sent, night_after(long + [Step.send, :take_back])).is_empty()
  expect who_may(sent, night_after(long + [Step.send, :send_back])) == ["sue"]
}

// ## How a person's nights fit together

const paid_twice = "no two accepted nights pay for the same minute"
const out_of_order = "no callout begins before one of an earlier night"
const unfair = "accepted pay is what was earned, and leaves no work unpaid"
const too_short = "no block is accepted short of its minimum"

// Returns the rule that Sue would break by accepting this work with these blocks.
fn accepting(others: State, date: time.Date, work: [(Int, Int)], paid: [(Int, Int)]) -> Text {
  var db = copy others
  db.save_night("ann", date, night_with(work, paid, [:send]))
  saving(db, "sue", date, night_with(work, paid, [:send, :accept]))
}

// Returns the rule that Ann's next change would break, if another release had accepted them.
fn inheriting(others: State, date: time.Date, work: [(Int, Int)], paid: [(Int, Int)]) -> Text {
  var db = copy others
  db.save_night("ann", date, night_with(work, paid, [:send, :accept]))
  saving(db, "ann", monday, night_with([(2000, 2010)], [], []))
}

fn saving(before: State, user_id: Str, date: time.Date, saved: Night) -> Text {
  broken_rule(before, user_id, :supervisor, db => db.save_night("ann", date, saved))
}

test "no two accepted nights pay for the same minute" {
  (from, expected) =
    each((-120, ""), (-119, paid_twice), (0, paid_twice), (119, paid_twice), (120, out_of_order))
  before = state_with(night_after([:send, :accept]))
  expect accepting(before, saturday, [(from, from + 10)], [(from, from + 120)]) == expected
}

fn accepting_alone(work: [(Int, Int)], paid: [(Int, Int)]) -> Text {
  accepting(state_with(Night()), sunday, work, paid)
}

test accepting_alone {
  [(0, 10)], [(0, 120)]                         => ""
  [(0, 10)], []                                 => unfair
  [(0, 10)], [(0, 119)]                         => too_short
  [(0, 10)], [(0, 121)]                         => unfair
  [(0, 10)], [(-1, 119)]                        => unfair
  [(0, 10)], [(1, 10)]                          => unfair
  [(0, 10)], [(0, 120), (0, 120)]               => unfair
  [(0, 10)], [(0, 120), (200, 320)]             => unfair
  [(0, 150)], [(0, 149)]                        => unfair
  [(0, 10), (119, 130)], [(0, 130)]             => ""
  [(0, 10), (119, 130)], [(0, 119), (119, 239)] => too_short
  [(0, 10), (120, 130)], [(0, 120), (120, 240)] => ""
  [(0, 10), (120, 130)], [(0, 130)]             => unfair
}

test "a night is only accepted once it's over" {
  expect accepting(state_with(Night()), sunday, [(0, 10)], [(0, 120)]) == ""
  expect accepting(state_with(Night()), monday, [(0, 10)], [(0, 120)])
    == "no night is accepted before it's over"

  var accepted_early = state_with(Night())
  accepted_early.save_night("ann", monday, night_after([:send, :accept]))
  expect saving(accepted_early, "sue", monday, night_after([:send, :accept, :reopen])) == ""
}

test "a night only leaves its work to an earlier one that's accepted, and stays so" {
  var db = state_with(Night())
  db.save_night("ann", saturday, night_after([:send]))
  expect accepting(db, sunday, [(100, 130)], [(120, 130)]) == unfair

  db.save_night("ann", saturday, night_after([:send, :accept]))
  expect accepting(db, sunday, [(100, 130)], [(120, 130)]) == ""
  expect accepting(db, sunday, [(100, 130)], [each((121, 130), (120, 240))]) == unfair
  expect accepting(db, sunday, [(120, 130)], [(120, 130)]) == too_short
  expect inheriting(db, sunday, [(120, 130)], [(120, 130)]) == unfair

  db.save_night("ann", sunday, night_with([(100, 130)], [(120, 130)], [:send, :accept]))
  expect saving(db, "sue", saturday, night_after([:send, :accept, :reopen])) == unfair
}

test "a short block is only inherited, and only beside a later night that stays accepted" {
  expect inheriting(state_with(night_after([:send])), saturday, [(-60, -50)], [(-60, 0)]) == unfair

  var db = state_with(night_after([:send, :accept]))
  expect accepting(db, saturday, [(-60, -50)], [(-60, 0)]) == too_short
  expect inheriting(db, saturday, [(-60, -50)], [(-60, 0)]) == ""
  expect inheriting(db, saturday, [(-60, -50)], [(-60, -1)]) == unfair

  db.save_night("ann", saturday, night_with([(-60, -50)], [(-60, 0)], [:send, :accept]))
  expect saving(db, "sue", sunday, night_after([:send, :accept, :reopen])) == unfair
}

test "a callout doesn't run into a later night's accepted pay, or begin after its calls" {
  db = state_with(night_after([:send, :accept]))
  expect saving(db, "ann", saturday, night_with([(-60, 0)], [], [])) == ""
  expect saving(db, "ann", saturday, night_with([(-60, 1)], [], [])) == unfair
  expect saving(state_with(night_after([])), "ann", saturday, night_with([(1, 5)], [], []))
    == out_of_order
}
