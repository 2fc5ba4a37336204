// Pressing Accept on a sheet that has been open while its claim changed.
import test_tabs { BrowserTab, css }
import server/scenarios { wait }
import ./clocks { day }
import ./payroll
import ./team { Team, with_team }

const monday = day("2026-11-09")

fn paid(it: Team) -> List<Text> {
  it.sue.send(Server.payroll.of_month(none))?.entries.map(line => Text("{line.amount}")) else []
}

fn was_stopped(tab: BrowserTab) -> Bool { tab.has_text(css("body"), "has changed since") }

fn send_again_enlarged(it: Team) {
  it.step(:take_back, monday)
  wait(4s)
  it.call_out("04:00", "11:30", monday)
  wait(4s)
  it.step(:send, monday)
  wait(4s)
}

test "Accept is stopped once if the claim was taken back, enlarged and sent while Sue watched"
    with scenarios, test_tabs {
  with_team(it => {
    it.call_out("02:00", "02:30", monday)
    it.step(:send, monday)
    sue = it.sue.open_tab(it.address(monday))
    send_again_enlarged(it)
    sue.click("Accept £285.00")
    expect was_stopped(sue) and it.sheet(monday).standing.status is :waiting and paid(it).is_empty()
    sue.click("Accept £285.00")
    expect paid(it) == ["285.00"]
  })
}

test "one press accepts it if she opens the sheet after all that" with scenarios, test_tabs {
  with_team(it => {
    it.call_out("02:00", "02:30", monday)
    it.step(:send, monday)
    sue = it.sue.open_tab("/review")
    send_again_enlarged(it)
    sue.click("Mon 9 Nov 2026")
    sue.click("Accept £285.00")
    expect paid(it) == ["285.00"]
  })
}
