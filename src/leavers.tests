// The nights of someone who has been disabled, and so can't send them.
import calls { Edit }
import tasks
import test_tabs { BrowserTab, css }
import server/scenarios { becomes_true }
import ../share/steps { Step }
import ../share/terms { Terms }
import ./agreement { correct_terms }
import ./callouts
import ./clocks { at, day }
import ./nights
import ./people { invited }
import ./screens { table_rows, was_stopped }
import ./team { assign, with_team }

const monday = day("2026-11-09")

fn reopen(tab: BrowserTab) {
  tab.click("Reopen it")
  tab.type("What needs to change?", "The rate was wrong.")
  tab.click("Return")
}

test "a leaver's night is reopened, and accepted again at the corrected rate"
    with scenarios, test_tabs {
  with_team(team => {
    team.call_out("02:00", "02:30", monday)
    team.send_and_accept(monday)
    it = team.with_ann_disabled()
    correct_terms(it.admin, Terms { hourly_rate: 40 })

    expect it.sue.open_tab("/review").texts(css(".tile .badge")) == ["Disabled"]
    sue = it.sue.open_tab(it.address(monday))
    expect sue.has_text(css(".leaver"), "ann is disabled")
    reopen(sue)
    sue.reload()
    sue.click("Accept £80.00")
    expect it.paid() == ["60.00", "-60.00", "80.00"]
    expect sue.texts(css(".deed"))
      == ["ann sent it", "sue accepted it", "sue reopened it", "sue accepted it"]
  })
}

test "Sue's sheet and Review say that Ann is disabled, for just as long as she is"
    with scenarios, test_tabs {
  with_team(team => {
    team.call_out("02:00", "02:30", monday)
    (sheet, review, list) = (
      team.sue.open_tab(team.address(monday)),
      team.sue.open_tab("/review"),
      team.sue.open_tab("/review/{team.ann_id}"),
    )
    notice = "ann is disabled, and can't change or send a night. You can accept any that has a callout, as it stands."
    for is_disabled in [false, true, false] {
      _ = team.with_ann_disabled(is_disabled)
      expect becomes_true(5s, () => {
        [sheet.is_visible(notice), list.is_visible(notice), review.is_visible("Disabled")]
          == [is_disabled; 3]
      })

      expect sheet.texts(css(".step-buttons button"))
        == if is_disabled { ["Accept £60.00"] } else { [] }
    }
  })
}

test "Accept is stopped once if Sue's own reopening changed the price" with scenarios, test_tabs {
  with_team(team => {
    team.call_out("02:00", "02:30", monday)
    team.send_and_accept(monday)
    (it, is_corrected) = (team.with_ann_disabled(), each(true, false))
    if is_corrected { correct_terms(it.admin, Terms { hourly_rate: 40 }) }

    sue = it.sue.open_tab(it.address(monday))
    reopen(sue)
    if is_corrected {
      sue.click("Accept £80.00")
      expect was_stopped(sue) and it.paid() == ["60.00", "-60.00"]
    }

    sue.click(css(".step-buttons .primary"))
    expect it.paid() == ["60.00", "-60.00", if is_corrected { "80.00" } else { "60.00" }]
  })
}

test "a leaver's unsent night is accepted by her supervisor alone, and only while she's disabled"
    with scenarios {
  with_team(team => {
    (first, next, last) = (day("2026-11-16"), day("2026-11-17"), day("2026-11-23"))
    team.call_out("11:30", "11:40", first)
    team.call_out("13:00", "13:10", next)
    team.call_out("02:00", "06:00", next)
    team.step(:send, next)
    team.call_out("02:00", "02:30", last)
    expect team.step(:accept, first) fails e and e.message.contains("hasn't been sent")

    it = team.with_ann_disabled()
    for outsider in [invited("sam", :supervisor).0, copy it.admin] {
      expect outsider.send(it.step_call(:accept, first)) fails e and e.kind is :not_found
    }

    expect it.step(:accept, next) fails e and e.message.contains("has to be accepted first")
    for date in [first, next] { it.step(:accept, date) }
    expect it.paid() == ["60.00", "120.00"]
    expect it.sheet(first).history.map(past => (past.step, past.by)) == [(:accept, "sue")]

    back = it.with_ann_disabled(false)
    for date in [first, next] { expect back.sheet(date).standing.status is :accepted }
    expect back.step(:accept, last) fails e and e.message.contains("hasn't been sent")
    back.send_and_accept(last)
    expect back.paid() == ["60.00", "120.00", "60.00"]
  })
}

test "a leaver's returned night is accepted by her new supervisor, at the first press"
    with scenarios, test_tabs {
  with_team(team => {
    team.call_out("02:00", "02:30", monday)
    for step in [Step.send, :send_back] { team.step(step, monday) }
    (it, (sam, sam_id)) = (team.with_ann_disabled(), invited("sam", :supervisor))
    accepting = it.step_call(:accept, monday)
    assign(it.admin, it.ann_id, sam_id)
    expect it.sue.send(accepting) fails e and e.kind is :not_found

    tab = sam.open_tab(it.address(monday))
    expect tab.has_text(css(".leaver"), "ann is disabled")
    expect tab.texts(css(".step-buttons button")) == ["Accept £60.00"]
    tab.click("Accept £60.00")
    expect tab.texts(css(".deed")) == ["ann sent it", "sue returned it", "sam accepted it"]
    expect table_rows(sam.open_tab("/payroll"), ".totals") == ["ann | 2 h | £60.00"]
    expect it.sue.open_tab("/payroll").is_visible("You have nothing to pay for this month.")
  })
}

test "a leaver's unsent night that runs into an accepted one is put right without her"
    with scenarios {
  with_team(team => {
    tuesday = day("2026-11-10")
    team.call_out("12:30", "12:40", tuesday)
    team.send_and_accept(tuesday)
    team.call_out("11:30", "11:40", monday)
    it = team.with_ann_disabled()
    expect it.sheet(monday).standing.amount == 30 and it.sheet(tuesday).would_now_be == 0
    expect it.step(:accept, monday) fails e
      and e.message == "This night runs into the next one, so reopen that one first."

    it.step(:reopen, tuesday)
    for date in [monday, tuesday] { it.step(:accept, date) }
    expect it.paid() == ["60.00", "60.00", "-60.00", "0.00"]
    expect it.sue.send(Server.nights.of_person(it.ann_id)).rows.map(row => row.is_outdated)
      == [false, false]
  })
}

test "nobody can send a leaver's night, and it's only accepted if it has a callout and is over"
    with scenarios {
  with_team(team => {
    team.call_out("02:00", "02:30")
    _ = team.ann.send(Server.callouts.set_day_end(monday, Edit.of(none, at("23:00"))))
    it = team.with_ann_disabled()
    expect it.sheet().next_steps == [:accept]
    expect it.step(:accept) fails e and e.message.contains("isn't over")
    expect it.ann.send(it.step_call(:send)) fails e and e.kind is :signed_out
    expect it.sue.send(it.step_call(:send)) fails e and e.kind is :forbidden
    for date in [monday, day("2026-11-10")] {
      expect it.sheet(date).next_steps.is_empty()
      expect it.step(:accept, date) fails e and e.message == "This night has no callout to accept."
    }
  })
}

test "if Accept races an enabling, the night is either accepted once or left for Ann to send"
    with scenarios {
  with_team(team => {
    team.call_out("02:00", "02:30", monday)
    it = team.with_ann_disabled()
    racers = [
      it.sue.new_call(it.step_call(:accept, monday)),
      it.sue.new_call(it.step_call(:accept, monday)),
      it.admin.new_call(Server.people.set_disabled(it.ann_id, false)),
    ]
    simulate(only: [], () => {
      worked = tasks.map_index(racers.size, i => racers[i].send().status() == 200)
      expect worked[2] and not (worked[0] and worked[1])
      is_accepted = worked[0] or worked[1]
      expect it.sheet(monday).standing.status == if is_accepted { :accepted } else { :draft }
      expect it.paid() == if is_accepted { ["60.00"] } else { [] }
    })
  })
}
