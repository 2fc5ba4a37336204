import calls { Edit, Seen }
import server/access_test { Customer }
import server/scenarios { Reply, TestClient, anonymous, wait }
import server/two_worlds
import ../share/entries
import ../share/holidays { Holiday }
import ../share/steps { Step }
import ../share/terms { Terms }
import ./account { signed_in }
import ./agreement { agree, christmas, correct_terms, higher_rates, london, usual_period }
import ./breakdown { Breakdown }
import ./callouts
import ./claims { Standing }
import ./clocks { at, day, entry }
import ./main { play }
import ./payroll
import ./people { invited }
import ./sheet
import ./team { Team, assign, friday, last_night, new_team, saturday, take_step_for }

// This fails if a user can see or change what's another's, or use what's only for staff. It finds
// each export by itself. What the app is meant to share is listed here.
test "each route keeps users apart" with scenarios {
  set_time_limit(5m)
  access_test.run(play_with_agreement, set_up_users, [
    :shared("/_calls/account/join"),
    :shared("/_calls/reset/*"),
    :shared("/_calls/board/current"),
    :shared("/_calls/agreement/current"),
    :shared("/_calls/agreement/time_zones"),
  ])
}

// The first test lets a `:shared` route send anything. Each of these plays a scene twice, changing
// only a secret, and fails if any route then sends an outsider something different.
test "only supervisors can tell what a member's email address is" with scenarios {
  set_time_limit(5m)
  two_worlds.run(play_with_agreement, worlds => {
    (admin, (bo, bo_id)) = (signed_in("admin"), invited("bo"))
    _ = worlds.secretly_either(
      owner: admin,
      outsiders: [bo, anonymous()],
      () => admin.post_call(Server.people.invite("Ann", "ann@example.com", :member)),
      () => admin.post_call(Server.people.invite("Ann", "amy@example.com", :member)),
    )
    pry(bo, bo_id)
  })
}

test "others learn nothing of Ann's claims but when she's due back" with scenarios {
  set_time_limit(5m)
  two_worlds.run(play, worlds => {
    it = new_team()
    outsiders = [invited("bo").0, invited("sam", :supervisor).0, copy it.admin, anonymous()]
    _ = worlds.secretly_either(
      owner: it.ann,
      outsiders: outsiders,
      () => it.ann.post_call(Server.callouts.add(last_night, entry("02:50", "03:00", "Lift"))),
      () => {
        it.call_out("22:00", "23:00", saturday)
        it.call_out("00:10", "03:00")
        it.ann.post_call(it.step_call(:send))
      },
    )
    for outsider in outsiders { pry(outsider, it.ann_id) }
  })
}

test "others can't tell that Ann was called out, if it only keeps her from a day off"
    with scenarios {
  set_time_limit(5m)
  two_worlds.run(play, worlds => {
    it = new_team()
    correct_terms(it.admin, Terms { hourly_rate: 30, has_days_off: true })
    it.admin.send(Server.agreement.add_holiday(Holiday { date: day("2027-03-01"), name: "Feast" }))
    (bo, _) = invited("bo")
    _ = worlds.secretly(owner: it.ann, outsiders: [copy bo], () => {
      it.ann.post_call(Server.callouts.add(last_night, entry("02:50", "03:00")))
    })

    pry(bo, it.ann_id)
  })
}

// Ann is due back at the same time in both worlds, but only one has any pay or any reasons.
test "others learn nothing of what Sue decides, or of what Ann is paid" with scenarios {
  set_time_limit(10m)
  two_worlds.run(play, worlds => {
    it = new_team()
    ((bo, bo_id), (sam, sam_id)) = (invited("bo"), invited("sam", :supervisor))

    // Sam has a payroll and a queue of his own, in which Ann's nights could turn up.
    assign(it.admin, bo_id, sam_id)
    for date in [saturday, friday] {
      bo.send(Server.callouts.add(date, entry("01:00", "01:30")))
      take_step_for(bo_id, bo, :send, date)
    }

    take_step_for(bo_id, sam, :accept, saturday)

    outsiders = [bo, sam, copy it.admin, anonymous()]
    it.call_out("00:10", "03:00")
    wait(3h)  // until last night can be accepted
    _ = worlds.secretly(owner: it.sue, outsiders: outsiders, () => decide_each_way(it))
    for outsider in outsiders { pry(outsider, it.ann_id) }
  })
}

// Leaves one of Ann's nights accepted, one returned and one reopened.
fn decide_each_way(it: Team) -> Reply {
  for date in [friday, saturday] { it.call_out("22:00", "23:00", date) }
  for date in [saturday, last_night] { it.send_and_accept(date) }
  it.step(:send, friday)
  it.sue.send(it.step_call(:send_back, friday, "That was Bo's job"))
  reply = it.sue.post_call(it.step_call(:reopen, saturday, "The log disagrees"))
  expect reply.status() == 200
  reply
}

// Sue has a line for that night, and Ann is due back at the same time in both worlds.
test "an old supervisor learns nothing of what happens to a night that they accepted"
    with scenarios {
  set_time_limit(10m)
  two_worlds.run(play, worlds => {
    (first, (sam, _)) = (new_team(), invited("sam", :supervisor))
    first.call_out("22:00", "23:00", friday)
    first.send_and_accept(friday)
    it = first.with_ann_handed_to("sam")
    _ = worlds.secretly(owner: sam, outsiders: [copy it.sue], () => {
      it.step(:reopen, friday)
      it.call_out("19:00", "19:30", friday)
      it.step(:send, friday)
      sam.post_call(it.step_call(:accept, friday))
    })

    pry(it.sue, it.ann_id)
  })
}

// Sue has a line for that night, but only Sam supervises Ann now. The admin adds the same holiday
// in both worlds, and it changes the night's price in just one.
test "others can't tell whether a holiday has marked Ann's night" with scenarios {
  set_time_limit(10m)
  two_worlds.run(play, worlds => {
    (first, (sam, _)) = (new_team(), invited("sam", :supervisor))
    correct_terms(first.admin, higher_rates)
    first.call_out("22:00", "23:00", friday)
    first.send_and_accept(friday)
    it = first.with_ann_handed_to("sam")
    outsiders = [copy it.sue, invited("bo").0, copy it.admin]
    _ = worlds.secretly(owner: sam, outsiders: outsiders, () => {
      it.step(:reopen, friday)
      it.call_out("23:50", "00:30", friday)
      it.step(:send, friday)
      sam.post_call(it.step_call(:accept, friday))
    })

    it.admin.send(Server.agreement.add_holiday(Holiday { date: saturday, name: "Feast" }))
    night = it.sheet(friday)
    expect (night.would_now_be is none) == (night.lines.size == 1)
    for outsider in outsiders { pry(outsider, it.ann_id) }
  })
}

test "nobody else can tell what's in a person's list of supervisors" with scenarios {
  set_time_limit(10m)
  two_worlds.run(play, worlds => {
    it = new_team()
    (bo, (sam, sam_id), (kim, _)) =
      (invited("bo").0, invited("sam", :supervisor), invited("kim", :admin))
    outsiders = [bo, sam, copy it.sue, copy it.admin, anonymous()]
    _ = worlds.secretly(owner: it.ann, outsiders: outsiders, () => {
      assign(kim, it.ann_id, sam_id)
      kim.post_call(Server.people.set_supervisor(it.ann_id, Seen.of(some(copy sam_id)), it.sue_id))
    })
  })
}

// Makes the calls whose arguments two_worlds can't guess.
fn pry(outsider: TestClient, person_id: Str) {
  (guess, no_pay) = (
    entry("02:50", "03:00"),
    Standing { status: :waiting, steps_taken: 1, blocks: [], amount: 0, breakdown: Breakdown {} },
  )
  for date in [friday, saturday, last_night] {
    _ = outsider.post_call(Server.sheet.of_night(person_id, date))
    for step in Step.all {
      _ = outsider.post_call(Server.claims.take_step(person_id, date, step, Seen.of(no_pay), "Why"))
    }
  }

  _ = outsider.post_call(Server.payroll.of_month(last_night.year_month()))
  _ = outsider.post_call(Server.callouts.add(last_night, guess))
  _ = outsider.post_call(Server.callouts.change(last_night, 1, Edit.of(guess, guess)))
  _ = outsider.post_call(Server.callouts.set_day_end(last_night, Edit.of(none, guess.end)))
  _ = outsider.post_call(Server.agreement.set_workplace(Seen.of(london), london))
  raise = Edit.of(usual_period.terms, higher_rates)
  _ = outsider.post_call(Server.agreement.change_terms(usual_period.first_night, raise))
  _ = outsider.post_call(Server.agreement.remove_period(Seen.of(usual_period)))
  _ = outsider.post_call(Server.agreement.remove_holiday(Seen.of(christmas)))
}

// List what a lower role may use after `except`, so that a route that's added later is refused too.
const only_for_admins = """
  /_calls/people/* except /_calls/people/list /_calls/people/invite /_calls/people/withdraw
  /_calls/people/set_disabled
  """

fn play_with_agreement(scene: fn()) {
  play(() => {
    agree(signed_in("admin"))
    scene()
  })
}

// This is called for each of two users, on one server. If the test can't make an export work, it
// prints a line to add here, and a release waits for that.
fn set_up_users(name: Str) -> Customer {
  ((user, user_id), signed_out, admin) =
    (invited(name), invited("old-{name}").0, signed_in("admin"))
  expect signed_out.post("/_calls/sign_out", "").status() == 204
  ((clerk, _), (leaver, leaver_id)) =
    (invited("clerk-{name}", :supervisor), invited("left-{name}", :supervisor))
  assign(admin, user_id, leaver_id)
  use_each_export(admin, user, user_id, name)
  Customer {
    people: [user],
    staff: [copy admin, copy clerk],
    staff_only: [
      "/_calls/people/*", "/_calls/agreement/set_workplace", "/_calls/agreement/add_period",
      "/_calls/agreement/change_terms", "/_calls/agreement/remove_period",
      "/_calls/agreement/add_holiday", "/_calls/agreement/remove_holiday",
    ],
    refused: [(signed_out, "/_calls/account/me"), (clerk, only_for_admins)],
    leavers: [(leaver, admin.new_call(Server.people.set_disabled(leaver_id, true)))],
  }
}

fn use_each_export(admin: TestClient, user: TestClient, user_id: Str, name: Str) {
  admin.send(Server.agreement.set_workplace(Seen.of(london), london))
  correct_terms(admin, higher_rates)
  admin.send(Server.agreement.add_holiday(christmas))
  admin.send(Server.agreement.remove_holiday(Seen.of(christmas)))

  noted = entry("02:00", "02:40", entries.Note.of("Called by {name}") else panic("it's short"))
  user.send(Server.callouts.add(last_night, entry("02:00", "02:30")))
  _ = user.send(Server.callouts.change(last_night, 1, Edit.of(entry("02:00", "02:30"), noted)))
  _ = user.send(Server.callouts.set_day_end(last_night, Edit.of(none, at("17:00"))))
  user.send(Server.callouts.add(last_night, entry("04:00", "04:30")))
  user.send(Server.callouts.remove(last_night, 2, Seen.of(entry("04:00", "04:30"))))
  user.send(Server.callouts.add(saturday, entry("11:30", "12:30")))
  take_step_for(user_id, user, :send, saturday)
}
