import calls { Edit }
import tasks
import server/scenarios { anonymous }
import ../share/terms { Terms }
import ../share/workplace { Workplace }
import ./agreement { Period, london }
import ./callouts
import ./clocks { at, entry }
import ./dated_night { night_of }
import ./earnings { accepted }
import ./payroll
import ./people { invited }
import ./team { Team, friday, last_night, saturday, times_shown, with_team, with_team_at_noon }

test "a night is returned, corrected, sent again and accepted" with scenarios {
  with_team_at_noon(it => {
    expect it.step(:send) fails e and e.message.contains("Add a callout before")
    it.call_out("02:00", "02:30")
    it.step(:send)
    expect it.sue.send(it.step_call(:send_back, note: " ")) fails e
      and e.message == "Say what needs to change."
    it.step(:send_back)
    it.call_out("05:00", "05:10")
    it.step(:send)
    it.step(:accept)
    expect it.sheet().standing is Standing { status: :accepted, steps_taken: 4, .. }
    expect it.sheet().standing.amount == 120
  })
}

test "nobody else can take a step for Ann or for her supervisor" with scenarios {
  with_team_at_noon(it => {
    outsiders = [copy it.admin, invited("sam", :supervisor).0, invited("bo").0]
    it.call_out("02:00", "02:30")
    for step in [Step.send, :take_back, :send, :send_back, :send, :accept, :reopen] {
      other_party = if step is :send | :take_back { it.sue } else { it.ann }
      expect other_party.send(it.step_call(step)) fails e and e.kind is :forbidden
      for outsider in outsiders {
        expect outsider.send(it.step_call(step)) fails e and e.kind is :not_found
      }

      expect anonymous().send(it.step_call(step)) fails e and e.kind is :signed_out
      it.step(step)
    }
  })
}

fn expect_locked(it: Team, message: Str) {
  first = entry("02:00", "02:30")
  replies = [
    it.ann.post_call(Server.callouts.add(last_night, entry("05:00", "05:10"))),
    it.ann.post_call(
      Server.callouts.change(last_night, 1, Edit.of(first, entry("02:00", "06:00")))
    ),
    it.ann.post_call(Server.callouts.remove(last_night, 1, Seen.of(first))),
    it.ann.post_call(Server.callouts.set_day_end(last_night, Edit.of(none, at("17:00")))),
  ]
  expect replies.all(reply => reply.contains(message))
}

test "callouts can't change while a night is waiting or accepted" with scenarios {
  with_team_at_noon(it => {
    it.call_out("02:00", "02:30")
    it.step(:send)
    expect_locked(it, "is waiting for a decision")
    it.step(:accept)
    expect_locked(it, "has already been accepted")
  })
}

test "a supervisor can't accept a claim that has grown since they saw it" with scenarios {
  with_team_at_noon(it => {
    it.call_out("02:00", "02:30")
    it.step(:send)
    stale = it.step_call(:accept)
    it.step(:take_back)
    expect it.sue.send(stale) fails e and e.message.contains("has been taken back")
    it.call_out("05:00", "08:00")
    it.step(:send)
    expect it.sue.send(stale) fails e and e.message.contains("has changed since you saw it")
  })
}

test "of several steps that are taken at once, exactly one counts" with scenarios {
  with_team_at_noon(it => {
    it.call_out("02:00", "02:30")
    it.step(:send)
    racers = [Step.accept, :accept, :send_back, :take_back].map(
      step => it.taker_of(step).new_call(it.step_call(step))
    )
    simulate(only: [], () => {
      replies = tasks.map_index(racers.size, i => racers[i].send())
      expect replies.count(reply => reply.status() == 200) == 1
      expect it.sheet().standing.steps_taken == 2
    })
  })
}

test "a night can be taken back 100 times, and is then left for its supervisor" with scenarios {
  with_team_at_noon(it => {
    it.call_out("02:00", "02:30")
    it.step(:send)
    for _ in 0..100 {
      for step in [Step.take_back, :send] { it.step(step) }
    }

    expect it.step(:take_back) fails e and e.message.contains("Ask your supervisor to return it")
    for step in [Step.send_back, :send, :accept] { it.step(step) }
  })
}

test "new terms apply from their date, but not to a night that's accepted" with scenarios {
  with_team_at_noon(it => {
    for date in [friday, saturday, last_night] { it.call_out("02:00", "02:30", date) }
    it.send_and_accept(last_night)
    raise = Terms { hourly_rate: 40, minimum_minutes: 180 }
    it.admin.send(Server.agreement.add_period(Period { first_night: saturday, terms: raise }))
    expect [friday, saturday, last_night].map(date => it.sheet(date).standing.amount)
      == [60, 120, 60]

    in_euros =
      Server.agreement.set_workplace(Seen.of(london), Workplace { ..london, currency: "EUR" })
    expect it.admin.send(in_euros) fails e and e.message.contains("can't be changed now")
  })
}

test "a night that runs into the next is accepted first, and reopened last" with scenarios {
  with_team_at_noon(it => {
    it.call_out("11:30", "11:40", saturday)
    it.call_out("13:00", "14:00")
    expect it.send_and_accept(last_night) fails e
      and e.message.contains("Sat 27 Feb runs into this one")
    it.send_and_accept(saturday)
    it.step(:accept)
    expect it.sheet(saturday).standing.amount == 60 and it.sheet().standing.amount == 15
    expect it.sheet().lines.map(line => (line.opens_block, line.paid_minutes)) == [(false, 30)]
    expect it.step(:reopen, saturday) fails e and e.message.contains("reopen that one first")
  })
}

test "a late claim isn't paid for minutes that the next night was" with scenarios {
  with_team_at_noon(it => {
    it.call_out("12:30", "12:40")
    it.send_and_accept(last_night)
    expect it.call_out("11:30", "12:31", saturday) fails e
      and e.message.contains("already pays you from 12:30")
    it.call_out("11:30", "12:30", saturday)
    expect it.sheet(saturday).standing.amount == 30 and it.sheet().standing.amount == 60

    it.step(:reopen)
    expect it.sheet(saturday).standing.amount == 60 and it.sheet().standing.amount == 0
  })
}

// Only an earlier release could have saved these two.
test "a night that was accepted with a short block is reopened before the one that cut it short" {
  sunday = accepted(night_of("2027-02-28", ["12:30-12:40"]))
  nights: List<DatedNight> = [
    accepted(night_of("2027-02-27", ["11:30-12:30"]), later: [copy sunday]),
    sunday,
  ]
  expect check_step(Diary { nights, position: 1 }, :reopen, "A reason") fails e
    and e.message.contains("Sat 27 Feb was cut short")
  expect check_step(Diary { nights, position: 0 }, :reopen, "A reason") succeeds
}

// The call at 12:30 is within the block from 11:30, so the one at 14:00 earns a block of its own.
test "a late claim is paid what it would have been if it had come first" with scenarios {
  with_team_at_noon(it => {
    it.call_out("12:30", "12:40")
    it.call_out("14:00", "14:10")
    it.send_and_accept(last_night)
    it.call_out("11:30", "11:40", saturday)
    expect it.send_and_accept(saturday) fails e and e.message.contains("reopen that one first")

    it.step(:reopen)
    it.step(:accept, saturday)
    it.send_and_accept(last_night)
    expect it.sue.send(Server.payroll.of_month(none))?.entries.sum(line => line.amount) == 120
  })
}

// The next night pays from 12:30 to 14:30, and not for the rest of this callout.
test "someone whose callout runs into accepted pay is told how to claim all of it" with scenarios {
  with_team_at_noon(it => {
    it.call_out("12:30", "12:40")
    it.send_and_accept(last_night)
    expect it.call_out("11:30", "18:00", saturday) fails e
      and e.message.contains("Ask your supervisor to reopen")

    it.step(:reopen)
    it.call_out("11:30", "18:00", saturday)
    expect it.sheet(saturday).standing.amount == 195 and it.sheet().standing.amount == 0
  })
}

test "a short block that only carries on isn't taken for one that was cut short" with scenarios {
  with_team(it => {
    thursday = clocks.day("2027-02-25")
    terms = Terms { hourly_rate: 30, minimum_minutes: 720 }
    it.admin.send(Server.agreement.add_period(Period { first_night: thursday, terms }))
    it.call_out("11:00", "02:00", thursday)
    it.call_out("01:30", "12:30", friday)
    it.call_out("12:15", "13:00", saturday)
    dates = [thursday, friday, saturday]
    for date in dates { it.send_and_accept(date) }
    expect dates.map(date => it.sheet(date).standing.amount) == [450, 315, 15]

    expect it.step(:reopen, friday) fails e and e.message.contains("reopen that one first")
    for date in reverse dates { it.step(:reopen, date) }
  })
}

// ## A night isn't accepted until it's over

fn expect_too_early(it: Team, date: time.Date) {
  before = it.sheet(date).standing
  expect it.step(:accept, date) fails e and e.message.contains("isn't over")
  expect it.sheet(date).standing == before and before.status is :waiting
}

test "a night stays open to the morning's callout until noon" with scenarios {
  with_team(team => {
    (it, thursday) = (team.at("2027-01-08T09:30:00Z"), clocks.day("2027-01-07"))
    it.call_out("01:00", "01:30", thursday)
    it.step(:send, thursday)
    expect_too_early(it, thursday)

    it.step(:take_back, thursday)
    it.call_out("08:00", "08:45", thursday)
    it.step(:send, thursday)
    expect times_shown(it.admin) == ["ann Fri 19:45"]
    expect_too_early(it.at("2027-01-08T11:59:59Z"), thursday)

    noon = it.at("2027-01-08T12:00:00Z")
    noon.step(:accept, thursday)
    paid = noon.sue.send(Server.payroll.of_month(none))?.entries else []
    expect paid.map(line => (line.minutes, line.amount)) == [(240, 120)]
  })
}

test "a night can be returned before it's over" with scenarios {
  with_team(it => {
    it.call_out("02:00", "02:30")
    for step in [Step.send, :send_back, :send] { it.step(step) }
    expect it.step(:accept) fails e
      and e.message == "This night isn't over yet. You can accept it from 12:00 on Mon 1 Mar."
  })
}

test "a night in which the clocks change is over at noon by those clocks" with scenarios {
  with_team(team => {
    (date, eleven, last_minute, noon) = each(
      ("2026-10-24", "2026-10-25T11:00:00Z", "2026-10-25T11:59:00Z", "2026-10-25T12:00:00Z"),
      ("2027-03-27", "2027-03-28T10:00:00Z", "2027-03-28T10:59:00Z", "2027-03-28T11:00:00Z"),
    )
    (it, night) = (team.at(eleven), clocks.day(date))
    it.call_out("23:00", "23:30", night)
    it.step(:send, night)
    expect_too_early(it, night)
    expect_too_early(it.at(last_minute), night)
    it.at(noon).step(:accept, night)
    expect it.sheet(night).standing.status is :accepted and it.sheet(night).standing.amount == 60
  })
}
