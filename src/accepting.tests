// Pressing Accept on a sheet that has been open while its claim changed.
import calls { Seen }
import test_tabs { BrowserTab, css }
import server/scenarios { wait }
import ../share/terms { Terms }
import ./agreement { correct_terms }
import ./callouts
import ./clocks { day }
import ./screens { was_stopped }
import ./team { Team, with_team }

const monday = day("2026-11-09")

fn send_again_enlarged(it: Team) {
  it.step(:take_back, monday)
  wait(4s)
  it.call_out("04:00", "11:30", monday)
  wait(4s)
  it.step(:send, monday)
  wait(4s)
}

test "Accept is stopped once if the claim was taken back, enlarged and sent while Sue watched"
    with scenarios, test_tabs {
  with_team(it => {
    it.call_out("02:00", "02:30", monday)
    it.step(:send, monday)
    sue = it.sue.open_tab(it.address(monday))
    send_again_enlarged(it)
    sue.click("Accept £285.00")
    expect was_stopped(sue)
      and it.sheet(monday).standing.status is :waiting
      and it.paid().is_empty()
    sue.click("Accept £285.00")
    expect it.paid() == ["285.00"]
  })
}

test "one press accepts it if she opens the sheet after all that" with scenarios, test_tabs {
  with_team(it => {
    it.call_out("02:00", "02:30", monday)
    it.step(:send, monday)
    sue = it.sue.open_tab(each(Text("/review"), it.address(monday)))
    sue.click(css("nav a[href='/review']"))
    send_again_enlarged(it)
    sue.click("Mon 9 Nov 2026")
    sue.click("Accept £285.00")
    expect it.paid() == ["285.00"]
  })
}

// Back shows a screen as it was left, and then starts it over with what has changed.
test "Accept is stopped once if Back showed the old claim first" with scenarios, test_tabs {
  with_team(it => {
    it.call_out("02:00", "02:30", monday)
    it.step(:send, monday)
    sue = it.sue.open_tab(it.address(monday))
    sue.click("All that's waiting")
    send_again_enlarged(it)
    sue.set_network(:late_request(1s), only: "of_night")
    sue.back()
    expect sue.is_visible("Accept £60.00")
    sue.set_network(:ok)
    wait(4s)
    sue.click("Accept £285.00")
    expect was_stopped(sue) and it.paid().is_empty()
    sue.click("Accept £285.00")
    expect it.paid() == ["285.00"]
  })
}

test "so it is if she comes Back to it past another night's sheet" with scenarios, test_tabs {
  with_team(it => {
    for date in [monday, day("2026-11-12")] {
      it.call_out("02:00", "02:30", date)
      it.step(:send, date)
    }

    sue = it.sue.open_tab(it.address(monday))
    sue.click("All that's waiting")
    sue.click("Thu 12 Nov 2026")
    send_again_enlarged(it)
    sue.set_network(:late_request(1s), only: "of_night")
    sue.back()
    sue.back()
    expect sue.address() == it.address(monday) and sue.is_visible("Accept £60.00")
    sue.set_network(:ok)
    wait(4s)
    sue.click("Accept £285.00")
    expect was_stopped(sue) and it.paid().is_empty()
    sue.click("Accept £285.00")
    expect it.paid() == ["285.00"]
  })
}

test "a double press doesn't get past the stop, and no later step is stopped for that change"
    with scenarios, test_tabs {
  with_team(it => {
    it.call_out("02:00", "02:30", monday)
    it.step(:send, monday)
    sue = it.sue.open_tab(it.address(monday))
    send_again_enlarged(it)
    if each(true, false) {
      sue.double_click("Accept £285.00")
      expect was_stopped(sue)
    } else {
      sue.press_in("Accept £285.00", "enter")
      expect was_stopped(sue)  // Any Enter clears a notice, even one that's dropped.
      sue.press("enter")
    }

    wait(1s)
    expect it.paid().is_empty()
    buttons: List<Text> = each(["Return it"], ["Accept £285.00", "Reopen it"])
    for button in buttons { sue.click(button) }
    sue.type("What needs to change?", "The log disagrees.")
    sue.click("Return")
    expect it.sheet(monday).standing.status is :returned
  })
}

test "Return is stopped once too, and keeps its reason" with scenarios, test_tabs {
  with_team(it => {
    it.call_out("02:00", "02:30", monday)
    it.step(:send, monday)
    sue = it.sue.open_tab(it.address(monday))
    sue.click("Return it")
    sue.type("What needs to change?", "You left out the lift.")
    send_again_enlarged(it)
    sue.click("Return")
    expect was_stopped(sue) and it.sheet(monday).standing.status is :waiting
    sue.click("Return")
    expect it.sheet(monday).history.last()?.note == "You left out the lift."
  })
}

// ## Any changes, however they're spaced

type Change = enlarge | shrink | toggle_rate | send | take_back | send_back

// The tab may be hidden for a change, and the next may come before the page has had it.
data Turn { change: Change, is_hidden: Bool, is_hurried: Bool }

// This does nothing if the night's status doesn't allow the change.
fn make(it: Team, change: Change) {
  night = it.sheet(monday)
  (status, extra) = (night.standing.status, night.lines.get(1))
  match change {
    :enlarge if status.is_open() and extra is none => it.call_out("04:00", "11:30", monday)
    :shrink if status.is_open() and extra is some(line) =>
      it.ann.send(Server.callouts.remove(monday, line.id, Seen.of(line.entry)))
    :toggle_rate => correct_terms(it.admin, Terms {
      hourly_rate: if night.terms.hourly_rate == 30 { 40 } else { 30 },
    })
    :send if status.is_open() => it.step(:send, monday)
    :take_back if status is :waiting => it.step(:take_back, monday)
    :send_back if status is :waiting => it.step(:send_back, monday)
    else => {}
  }
}

fn breakdown_on(tab: BrowserTab) -> List<Text> { tab.texts(css(".by-rate td, .sums span")) }

// Sue opens the sheet after the first changes, and the claim is sent after the rest.
fn play_out(first: [Change], turns: [Turn]) {
  with_team(it => {
    it.call_out("02:00", "02:30", monday)
    for change in first { make(it, change) }
    (sue, opened) = (it.sue.open_tab(it.address(monday)), it.sheet(monday))
    first_shown = breakdown_on(sue)

    var was_shown_another = false, is_as_opened = true
    for turn in turns + [Turn { change: :send, is_hidden: false, is_hurried: false }] {
      if turn.is_hidden { sue.hide() } else { sue.show() }
      make(it, turn.change)
      if not turn.is_hurried { wait(4s) }
      if breakdown_on(sue) != first_shown { was_shown_another = true }
      if it.sheet(monday).standing.breakdown != opened.standing.breakdown { is_as_opened = false }
    }

    last = it.sheet(monday)
    button = "Accept £{last.standing.amount}"
    sue.click(button)
    if was_shown_another { expect it.paid().is_empty() }
    if is_as_opened and last.history[opened.history.size..].all(past => past.step is :send) {
      expect not was_stopped(sue)
    }

    if it.paid().is_empty() {
      expect was_stopped(sue)
      sue.click(button)
    }

    expect it.paid() == [Text("{last.standing.amount}")]
  })
}

test "nobody accepts a breakdown that changed on their screen without being stopped just once" (
  first: [Change; 3],
  turns: [Turn; 6],
) with scenarios, test_tabs {
  set_time_limit(5m)
  play_out(first, turns)
}

// Random changes seldom undo each other, or leave the claim alone.
test "that holds from each status, and for a change that's undone" with scenarios, test_tabs {
  set_time_limit(5m)
  first: List<Change> = each([], [:send], [:send, :send_back])
  changes: List<Change> =
    each([], [:take_back, :enlarge], [:send_back, :enlarge, :shrink], [:toggle_rate, :toggle_rate])
  play_out(first, changes.map(change => Turn { change, is_hidden: false, is_hurried: false }))
}
