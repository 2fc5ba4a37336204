// Scenes in which the team has higher rates, and holidays.
import calls { Seen }
import test_tabs { css }

import tasks
import server/scenarios
import ../share/holidays { Holiday }
import ../share/terms { HourlyRate, Late, Terms }
import ./agreement { Period, christmas, correct_terms, higher_rates }
import ./breakdown { described }
import ./callouts
import ./clocks { at, day, entry }
import ./payroll
import ./screens { table_rows, was_stopped }
import ./team { expect_would_now_be, pay_of, with_team, with_terms }

test "each screen has a night's new price, and its rest is as before" with scenarios, test_tabs {
  with_terms(higher_rates, it => {
    monday = day("2026-11-09")
    it.call_out("21:15", "21:30", monday)
    it.call_out("05:00", "05:20", monday)
    expect pay_of(it, monday) == ["105 ordinary 52.50", "135 late 90.00", "142.50"]
    tab = it.ann.open_tab(it.address(monday))
    expect tab.texts(css(".figure")) == ["£142.50", "4 h", "Tue 16:20", "Tue 16:20"]
    expect tab.is_visible("At £30.00 to £40.00 an hour")
    expect table_rows(tab, ".by-rate")
      == ["Ordinary | 1 h 45 min | £30.00 | £52.50", "Late | 2 h 15 min | £40.00 | £90.00"]
    expect table_rows(it.ann.open_tab("/")) == ["Mon 9 Nov 2026 | 2 | 4 h | £142.50 | Not sent"]

    it.step(:send, monday)
    review = it.sue.open_tab("/review")
    expect table_rows(review) == ["ann | Mon 9 Nov 2026 | 2 | 4 h | £142.50"]
    expect review.is_visible("1 night waiting, for £142.50")
    review.click("Mon 9 Nov 2026")
    review.click("Accept £142.50")
    expect it.sue.open_tab("/payroll").is_visible("£142.50 to pay")
  })
}

test "a weekend runs from midnight to midnight, and changing its rate reprices a night"
    with scenarios {
  with_terms(higher_rates, it => {
    (friday, sunday) = (day("2026-11-13"), day("2026-11-15"))
    it.call_out("23:30", "23:45", sunday)
    expect pay_of(it, sunday) == ["90 late 60.00", "30 sunday 30.00", "90.00"]

    it.call_out("23:00", "23:10", friday)
    it.call_out("00:30", "01:30", friday)
    expect pay_of(it, friday) == ["60 late 40.00", "90 saturday 67.50", "107.50"]
    correct_terms(it.admin, Terms { ..higher_rates, saturday_rate: 40 })
    expect pay_of(it, friday) == ["60 late 40.00", "90 saturday 60.00", "100.00"]
    correct_terms(it.admin, Terms { ..higher_rates, saturday_rate: 35 })
    expect pay_of(it, friday) == ["150 late 100.00", "100.00"]
  })
}

test "late hours go by the team's clocks when those change" with scenarios {
  late = Late { rate: 40, start: at("22:00"), end: at("01:30") }
  with_terms(Terms { ..higher_rates, late, sunday_rate: none }, it => {
    (autumn, spring) = (day("2026-10-24"), day("2026-03-28"))
    it.call_out("00:30", "02:30", autumn)
    expect pay_of(it, autumn) == ["90 ordinary 45.00", "90 late 60.00", "105.00"]

    it.call_out("00:30", "00:45", spring)
    expect pay_of(it, spring) == ["90 ordinary 45.00", "30 late 20.00", "65.00"]
    expect it.sheet(spring).clock.span_label(it.sheet(spring).standing.blocks[0]) == "00:30–03:30"
  })
}

test "a night is rounded once, and its parts add up to that" with scenarios {
  (rate, expected): (HourlyRate, List<Text>) = each(
    (10.03, ["30 ordinary 5.00", "90 late 15.05", "20.05"]),
    (15.02, ["30 ordinary 5.01", "90 late 22.53", "27.54"]),
  )
  late = Late { rate, start: at("22:00"), end: at("06:00") }
  with_terms(Terms { ..higher_rates, hourly_rate: 10.01, late }, it => {
    it.call_out("21:30", "21:40", day("2026-11-09"))
    expect pay_of(it, day("2026-11-09")) == expected
  })
}

test "a block that runs past noon keeps its own night's rates" with scenarios {
  with_terms(higher_rates, it => {
    (friday, saturday) = (day("2026-11-13"), day("2026-11-14"))
    raised = Terms { ..higher_rates, saturday_rate: 50 }
    it.admin.send(Server.agreement.add_period(Period { first_night: saturday, terms: raised }))
    it.call_out("11:00", "11:20", friday)
    it.call_out("12:30", "13:30", saturday)
    expect pay_of(it, friday) == ["120 saturday 90.00", "90.00"]
    expect pay_of(it, saturday) == ["30 saturday 25.00", "25.00"]
  })
}

test "the longest callout finds a holiday two dates after its night's, among many" with scenarios {
  with_terms(higher_rates, it => {
    for date in day("2026-12-20").through(day("2026-12-28")) {
      it.admin.send(Server.agreement.add_holiday(Holiday { date, name: "Feast" }))
    }

    night = day("2026-12-23")
    it.call_out("23:00", "23:10", night)
    it.call_out("11:59", "03:59", night)
    expect pay_of(it, night) == ["1080 holiday 1350.00", "1350.00"]
    expect it.sheet(night).standing.breakdown.holidays.map(one => one.date.day) == [23, 24, 25]
  })
}

test "Accept is stopped once if the breakdown changed, though the total didn't"
    with scenarios, test_tabs {
  with_terms(Terms { ..higher_rates, holiday_rate: 60 }, it => {
    night = day("2026-12-26")
    it.call_out("02:00", "02:30", night)
    it.step(:send, night)
    expect pay_of(it, night) == ["120 sunday 120.00", "120.00"]

    (sue, stale) = (it.sue.open_tab(it.address(night)), it.step_call(:accept, night))
    it.admin.send(Server.agreement.add_holiday(Holiday { date: day("2026-12-27"), name: "Feast" }))
    expect it.sue.send(stale) fails e and e.message.contains("has changed since you saw it")
    scenarios.wait(each(0s, 20s))  // The page may have had the change by then, or not.
    sue.click("Accept £120.00")
    expect was_stopped(sue) and it.sheet(night).standing.status is :waiting
    sue.click("Accept £120.00")
    expect it.sheet(night).standing.status is :accepted
    expect table_rows(sue, ".by-rate") == ["Holiday | 2 h | £60.00 | £120.00"]
    expect sue.is_visible("At £60.00 an hour")
      and sue.is_visible("Holiday pay is for Feast, Sun 27 Dec.")
  })
}

test "an Accept that races a new holiday pays what was seen, or nothing" with scenarios {
  with_terms(higher_rates, it => {
    night = day("2026-12-24")
    it.call_out("23:00", "23:30", night)
    it.step(:send, night)
    adding = Server.agreement.add_holiday(christmas)
    racers = [
      it.sue.new_call(it.step_call(:accept, night)),
      it.admin.new_call(adding),
      it.admin.new_call(adding),
    ]
    simulate(only: [], () => {
      worked = tasks.map_index(racers.size, i => racers[i].send().status() == 200)
      expect worked[1] != worked[2]
      after = it.sheet(night)
      if worked[0] {
        expect after.standing.amount == 80 and after.would_now_be == 115
      } else {
        expect after.standing.amount == 115 and after.standing.status is :waiting
      }
    })
  })
}

test "Accept isn't stopped by a rate or a holiday that the night doesn't have" with scenarios {
  with_terms(higher_rates, it => {
    night = day("2026-12-24")
    it.call_out("22:00", "22:30", night)
    it.step(:send, night)
    accepting = it.step_call(:accept, night)
    it.admin.send(Server.agreement.add_holiday(christmas))
    correct_terms(it.admin, Terms { ..higher_rates, sunday_rate: 61 })
    expect it.sue.send(accepting) succeeds
  })
}

test "an accepted night and its line in payroll outlast any change of rates or holidays"
    with scenarios {
  with_terms(higher_rates, it => {
    night = day("2026-12-24")
    it.admin.send(Server.agreement.add_holiday(christmas))
    it.call_out("23:00", "23:30", night)
    it.send_and_accept(night)
    (accepted, paid) = (it.sheet(night).standing, it.sue.send(Server.payroll.of_month(none)))
    expect accepted.breakdown.holidays == [christmas]

    it.admin.send(Server.agreement.remove_holiday(Seen.of(christmas)))
    it.admin.send(Server.agreement.add_holiday(Holiday { ..christmas, name: "Yule" }))
    correct_terms(it.admin, Terms { hourly_rate: 20 })
    scenarios.kill()
    scenarios.start([])
    expect it.sheet(night).standing == accepted
      and it.sue.send(Server.payroll.of_month(none)) == paid

    it.step(:reopen, night)
    lines = it.sue.send(Server.payroll.of_month(none))?.entries else []
    expect lines.map(line => described(line.parts).join(", "))
      == ["60 late 40.00, 60 holiday 75.00", "-60 late -40.00, -60 holiday -75.00"]
    expect pay_of(it, night) == ["120 ordinary 40.00", "40.00"]
  })
}

// ## When an accepted night would now be priced at another total

test "a holiday that was forgotten marks an accepted night, and only reopening corrects that"
    with scenarios, test_tabs {
  with_terms(higher_rates, team => {
    (december, night) = (team.at("2026-12-28T10:00:00Z"), day("2026-12-24"))
    december.call_out("23:00", "23:30", night)
    december.send_and_accept(night)
    expect_would_now_be(december, night, none)

    it = december.at("2027-01-04T10:00:00Z")
    it.admin.send(Server.agreement.add_holiday(christmas))
    expect pay_of(it, night) == ["120 late 80.00", "80.00"]
    expect_would_now_be(it, night, "£115.00")
    expect table_rows(it.ann.open_tab("/"))
      == ["Thu 24 Dec 2026 | 1 | 2 h | £80.00 | Accepted Price out of date"]

    it.step(:reopen, night)
    it.send_and_accept(night)
    expect_would_now_be(it, night, none)

    it.admin.send(Server.agreement.remove_holiday(Seen.of(christmas)))
    expect pay_of(it, night) == ["60 late 40.00", "60 holiday 75.00", "115.00"]
    expect it.ann.open_tab(it.address(night))
      .is_visible("Holiday pay is for Christmas Day, Fri 25 Dec.")
    expect_would_now_be(it, night, "£80.00")
  })
}

test "a corrected minimum counts in what an accepted night would now be" with scenarios, test_tabs {
  with_team(it => {
    night = day("2026-11-09")
    it.call_out("03:00", "03:05", night)
    it.send_and_accept(night)
    correct_terms(it.admin, Terms { hourly_rate: 30, minimum_minutes: 180 })
    expect_would_now_be(it, night, "£90.00")
    correct_terms(it.admin, Terms { hourly_rate: 40, minimum_minutes: 180 })
    expect_would_now_be(it, night, "£120.00")
    correct_terms(it.admin, Terms { hourly_rate: 40, minimum_minutes: 90 })
    expect_would_now_be(it, night, none)
    expect it.sheet(night).standing.amount == 60 and it.paid() == ["60.00"]
  })
}

test "two nights that would now meet are both marked, with what reopening them pays"
    with scenarios, test_tabs {
  with_team(it => {
    (monday, tuesday) = (day("2026-11-09"), day("2026-11-10"))
    it.call_out("10:00", "10:10", monday)
    it.call_out("12:30", "12:40", tuesday)
    for date in [monday, tuesday] { it.send_and_accept(date) }
    correct_terms(it.admin, Terms { hourly_rate: 30, minimum_minutes: 180 })
    expect it.ann.open_tab("/").count(css("tbody .outdated")) == 2
    expect it.sheet(monday).would_now_be == 90 and it.sheet(tuesday).would_now_be == 0

    for date in [tuesday, monday] { it.step(:reopen, date) }
    for date in [monday, tuesday] { it.send_and_accept(date) }
    expect it.sheet(monday).standing.amount == 90 and it.sheet(tuesday).standing.amount == 0
    for date in [monday, tuesday] { expect_would_now_be(it, date, none) }
  })
}

test "a callout on the night before marks a night, and its notice blames nothing else"
    with scenarios, test_tabs {
  with_team(it => {
    (monday, tuesday) = (day("2026-11-09"), day("2026-11-10"))
    it.call_out("12:30", "12:40", tuesday)
    it.send_and_accept(tuesday)
    it.call_out("11:30", "11:40", monday)
    expect_would_now_be(it, tuesday, "£0.00")
    notice = it.ann.open_tab(it.address(tuesday)).texts(css(".outdated"))[0]
    for word in ["rate", "holiday", "terms", "changed"] { expect not notice.contains(word) }

    it.ann.send(Server.callouts.remove(monday, 1, Seen.of(entry("11:30", "11:40"))))
    expect_would_now_be(it, tuesday, none)
  })
}

test "only another total marks a night, and only while that lasts" with scenarios {
  with_terms(higher_rates, it => {
    night = day("2026-12-26")
    it.call_out("02:00", "02:30", night)
    it.send_and_accept(night)
    it.admin.send(Server.agreement.add_holiday(Holiday { date: day("2026-12-27"), name: "Feast" }))
    correct_terms(it.admin, Terms { ..higher_rates, holiday_rate: 60, minimum_minutes: 180 })
    expect it.sheet(night).would_now_be == 180
    correct_terms(it.admin, Terms { ..higher_rates, holiday_rate: 60 })
    expect it.sheet(night).would_now_be is none

    later = Period { first_night: night, terms: Terms { hourly_rate: 31 } }
    it.admin.send(Server.agreement.add_period(later))
    expect it.sheet(night).would_now_be == 62
    it.admin.send(Server.agreement.remove_period(Seen.of(later)))
    expect it.sheet(night).would_now_be is none
  })
}
