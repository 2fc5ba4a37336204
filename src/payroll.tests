import calls
import test_tabs { BrowserTab, css }
import server/scenarios { TestClient, becomes_true }
import ../share/terms { Terms }
import ./account { signed_in }
import ./agreement { christmas, correct_terms, higher_rates }
import ./callouts
import ./clocks { day, entry }
import ./nights
import ./old_stores { before_higher_rates, with_old_store }
import ./people { invited }
import ./roles { Role }
import ./screens { download, table_rows }
import ./sheet
import ./team {
  Team, assign, expect_would_now_be, friday, last_night, pay_of, saturday, take_step_for, with_team,
  with_team_at_noon, with_terms,
}

test "a night that's reopened in a later month is paid only the difference"
    with scenarios, test_tabs {
  with_team_at_noon(march => {
    march.call_out("02:00", "02:10", saturday)
    march.call_out("02:00", "04:15")
    for date in [saturday, last_night] { march.send_and_accept(date) }

    // That's 00:30 on 1 April in London, and still March in UTC.
    april = march.at("2027-03-31T23:30:00Z")
    april.step(:reopen, saturday)
    april.call_out("03:50", "04:20", saturday)
    april.send_and_accept(saturday)

    tab = april.sue.open_tab("/payroll")
    expect tab.is_visible("Payroll for April 2027") and tab.is_visible("£10.00 to pay")
    expect table_rows(tab, ".totals") == ["ann | 20 min | £10.00"]
    expect table_rows(tab, ".entries") == [
      "ann | Sat 27 Feb 2027 | Reopened Thu 1 Apr | -2 h | -£60.00",
      "ann | Sat 27 Feb 2027 | Accepted Thu 1 Apr | 2 h 20 min | £70.00",
    ]
    tab.click("Download CSV")
    expect tab.downloads()[0].name == "callouts-2027-04.csv"
    expect tab.downloads()[0].body.starts_with("\u{feff}")
    expect tab.downloads()[0].text().replace(`"`, "").lines() == [
      "Person,Email,Night,Decided,Minutes,Amount,Currency,Ordinary minutes,Ordinary amount,Late minutes,Late amount,Saturday minutes,Saturday amount,Sunday minutes,Sunday amount,Holiday minutes,Holiday amount",
      "ann,ann@example.com,2027-02-27,2027-04-01,-120,-60.00,GBP,-120,-60.00,0,0.00,0,0.00,0,0.00,0,0.00",
      "ann,ann@example.com,2027-02-27,2027-04-01,140,70.00,GBP,140,70.00,0,0.00,0,0.00,0,0.00,0,0.00",
    ]

    tab.click("Previous month")
    expect table_rows(tab, ".totals") == ["ann | 4 h 15 min | £127.50"]
    tab.click("Previous month")
    expect tab.count(css("table")) == 0 and tab.is_disabled("Download CSV")
  })
}

test "payroll has only what's accepted, and only for whoever accepted it" with scenarios {
  with_team(it => {
    for date in [saturday, last_night] { it.call_out("02:00", "02:10", date) }
    it.send_and_accept(saturday)
    it.step(:send)
    asking = Server.payroll.of_month(none)
    expect it.sue.send(asking)?.entries.size == 1
    expect it.admin.send(asking)?.entries.size == 0
  })
}

test "each person has their own total, even if two have the same name" with scenarios, test_tabs {
  with_team_at_noon(it => {
    (bo, bo_id) = invited("bo")
    assign(it.admin, bo_id, it.sue_id)
    _ = bo.send(Server.account.rename(calls.Edit.of("bo", "ann")))
    it.call_out("02:00", "02:10")
    bo.send(Server.callouts.add(last_night, entry("02:00", "05:00")))
    it.send_and_accept(last_night)
    take_step_for(bo_id, bo, :send, last_night)
    take_step_for(bo_id, it.sue, :accept, last_night)

    tab = it.sue.open_tab("/payroll")
    expect table_rows(tab, ".totals").sorted() == ["ann | 2 h | £60.00", "ann | 3 h | £90.00"]
    expect table_rows(tab, ".kinds").sorted()
      == ["ann | Ordinary | 2 h | £60.00", "ann | Ordinary | 3 h | £90.00"]
    expect tab.is_visible("£150.00 to pay")
  })
}

// Ann has more time than Bo, and less pay.
test "the totals are sorted by time or by pay" with scenarios, test_tabs {
  with_terms(higher_rates, it => {
    (bo, bo_id) = invited("bo")
    assign(it.admin, bo_id, it.sue_id)
    it.call_out("15:00", "18:00", friday)
    it.send_and_accept(friday)
    bo.send(Server.callouts.add(saturday, entry("02:00", "02:10")))
    take_step_for(bo_id, bo, :send, saturday)
    take_step_for(bo_id, it.sue, :accept, saturday)

    (tab, table) = (it.sue.open_tab("/payroll"), each(".totals", ".kinds"))
    names = css("{table} tbody tr > :first-child")
    tab.click(css("{table} th button", text: "Paid time"))
    expect tab.texts(names) == ["bo", "ann"]
    tab.click(css("{table} th button", text: "Pay"))
    expect tab.texts(names) == ["ann", "bo"]
  })
}

test "a long month is shown in pages, and its CSV has every line" with scenarios, test_tabs {
  with_team(it => {
    for date in day("2026-11-01").through(day("2026-11-30")) {
      it.call_out("02:00", "02:30", date)
      it.send_and_accept(date)
    }

    tab = it.sue.open_tab("/payroll")
    expect tab.is_visible("£1,800.00 to pay") and table_rows(tab, ".entries").size == 25
    tab.click("Next page")
    expect table_rows(tab, ".entries").size == 5
    expect Set.of(download(tab, "Download CSV")).size == 30
    expect tab.downloads()[0].text().lines().size == 31
  })
}

// ## When a person changes hands

const november_night = day("2026-11-09")
const sixty_pounds = "ann | Mon 9 Nov 2026 | Accepted Wed 11 Nov | 2 h | £60.00"

const sixty_pounds_csv =
  "ann,ann@example.com,2026-11-09,2026-11-11,120,60.00,GBP,120,60.00,0,0.00,0,0.00,0,0.00,0,0.00"

fn payroll_tab(name: Str, month: Str) -> BrowserTab {
  signed_in(name).open_tab("/payroll?month={month}")
}

fn expect_november_is_sues() {
  tab = payroll_tab("sue", "2026-11")
  expect table_rows(tab, ".entries") == [sixty_pounds] and tab.is_visible("£60.00 to pay")
  expect download(tab, "Download CSV") == [sixty_pounds_csv]
  expect tab.count(css("table a")) == 0
  for name in ["sam", "admin"] { expect payroll_tab(name, "2026-11").count(css("table")) == 0 }
}

// Sue accepts a night of Ann's, and it's then 20 November.
fn accept_in_november(team: Team) -> Team {
  it = team.at("2026-11-11T10:00:00Z")
  it.call_out("02:00", "02:30", november_night)
  it.send_and_accept(november_night)
  it.at("2026-11-20T10:00:00Z")
}

// Sam takes Ann over, reopens that night in December, and accepts it with another callout.
fn correct_in_december(team: Team) -> Team {
  _ = invited("sam", :supervisor)
  it = team.with_ann_handed_to("sam").at("2026-12-02T10:00:00Z")
  it.step(:reopen, november_night)
  it.call_out("03:30", "04:30", november_night)
  it.send_and_accept(november_night)
  it
}

test "a line stays with whoever accepted it, who can't open the night" with scenarios, test_tabs {
  with_team(team => {
    (_, sam_id) = invited("sam", :supervisor)
    it = accept_in_november(team)
    expect payroll_tab("sue", "2026-11").attribute(css("table a"), "href")
      == it.address(november_night)
    for supervisor_id in [none, some(copy sam_id)] {
      assign(it.admin, it.ann_id, supervisor_id)
      expect_november_is_sues()
      expect it.sue.send(Server.sheet.of_night(it.ann_id, november_night)) fails e
        and e.kind is :not_found
      expect it.sue.send(Server.nights.of_person(it.ann_id)) fails e and e.kind is :not_found
    }
  })
}

test "a new supervisor who corrects a night pays only the difference" with scenarios, test_tabs {
  with_team(team => {
    _ = correct_in_december(accept_in_november(team))
    tab = payroll_tab("sam", "2026-12")
    expect tab.is_visible("£15.00 to pay")
      and table_rows(tab, ".entries") == [
        "ann | Mon 9 Nov 2026 | Reopened Wed 2 Dec | -2 h | -£60.00",
        "ann | Mon 9 Nov 2026 | Accepted Wed 2 Dec | 2 h 30 min | £75.00",
      ]
    expect_november_is_sues()
    expect payroll_tab("sue", "2026-12").count(css("table")) == 0
  })
}

test "the lines of someone who can't check them are shown apart to the present supervisor"
    with scenarios, test_tabs {
  with_team(team => {
    it = correct_in_december(accept_in_november(team))
    (leaving, returning) = each(
      (Server.people.set_disabled(it.sue_id, true), Server.people.set_disabled(it.sue_id, false)),
      (Server.people.set_role(it.sue_id, :member), Server.people.set_role(it.sue_id, :supervisor)),
    )
    it.admin.send(leaving)
    tab = payroll_tab("sam", "2026-11")
    expect tab.texts(css("h2")) == ["Decided by sue"] and tab.is_disabled("Download CSV")
    expect tab.has_text(css(".left-behind .alert"), "These may have been paid already")
    expect table_rows(tab, ".left-behind") == [sixty_pounds]
    expect download(tab, "Download their CSV (sue@example.com)") == [sixty_pounds_csv]
    expect tab.downloads()[0].name == "check-2026-11-decided-by-sue@example.com.csv"
    for name in ["admin", "ann"] { expect payroll_tab(name, "2026-11").count(css("table")) == 0 }
    expect payroll_tab("sam", "2026-12").texts(css("h2"))
      == ["£15.00 to pay", "By kind of rate", "Night by night"]

    it.admin.send(returning)
    expect becomes_true(15s, () => tab.count(css("table")) == 0)
    expect_november_is_sues()
  })
}

test "lines that are shown apart stay out of the supervisor's totals and CSV"
    with scenarios, test_tabs {
  with_team(it => {
    (sam, _) = invited("sam", :supervisor)
    it.call_out("02:00", "02:10", friday)
    it.call_out("02:00", "05:00", saturday)
    it.send_and_accept(friday)
    it.with_ann_handed_to("sam").send_and_accept(saturday)
    it.admin.send(Server.people.set_disabled(it.sue_id, true))

    tab = sam.open_tab("/payroll")
    expect tab.texts(css("h2"))
      == ["£90.00 to pay", "By kind of rate", "Night by night", "Decided by sue"]
    expect table_rows(tab, ".totals") == ["ann | 3 h | £90.00"]
    expect table_rows(tab, ".kinds") == ["ann | Ordinary | 3 h | £90.00"]
    expect download(tab, "Download CSV") == [
      "ann,ann@example.com,2027-02-27,2027-03-01,180,90.00,GBP,180,90.00,0,0.00,0,0.00,0,0.00,0,0.00",
    ]
    expect download(tab, "Download their CSV (sue@example.com)") == [
      "ann,ann@example.com,2027-02-26,2027-03-01,120,60.00,GBP,120,60.00,0,0.00,0,0.00,0,0.00,0,0.00",
    ]
  })
}

// ## By kind of rate

test "a night that's corrected for a holiday takes back its parts, and pays the new ones"
    with scenarios, test_tabs {
  with_terms(higher_rates, team => {
    (december, night) = (team.at("2026-12-28T10:00:00Z"), day("2026-12-24"))
    december.call_out("23:00", "23:30", night)
    december.send_and_accept(night)
    it = december.at("2027-01-04T10:00:00Z")
    it.admin.send(Server.agreement.add_holiday(christmas))
    it.step(:reopen, night)
    it.send_and_accept(night)

    tab = payroll_tab("sue", "2027-01")
    lines: List<Text> = [
      "ann,ann@example.com,2026-12-24,2027-01-04,-120,-80.00,GBP,0,0.00,-120,-80.00,0,0.00,0,0.00,0,0.00",
      "ann,ann@example.com,2026-12-24,2027-01-04,120,115.00,GBP,0,0.00,60,40.00,0,0.00,0,0.00,60,75.00",
    ]
    expect tab.is_visible("£35.00 to pay") and download(tab, "Download CSV") == lines
    expect table_rows(tab, ".kinds")
      == ["ann | Late | -1 h | -£40.00", "ann | Holiday | 1 h | £75.00"]

    tab.click("Previous month")
    expect tab.is_visible("£80.00 to pay")
      and table_rows(tab, ".kinds") == ["ann | Late | 2 h | £80.00"]
    expect download(tab, "Download CSV") == [
      "ann,ann@example.com,2026-12-24,2026-12-28,120,80.00,GBP,0,0.00,120,80.00,0,0.00,0,0.00,0,0.00",
    ]

    assign(it.admin, it.ann_id, invited("sam", :supervisor).1)
    it.admin.send(Server.people.set_disabled(it.sue_id, true))
    expect download(payroll_tab("sam", "2027-01"), "Download their CSV (sue@example.com)") == lines
  })
}

test "each kind has its own columns, and a corrected rate shows with no minutes"
    with scenarios, test_tabs {
  with_terms(higher_rates, team => {
    (it, night) = (team.at("2026-11-16T10:00:00Z"), day("2026-11-14"))
    it.call_out("23:20", "23:30", night)
    it.send_and_accept(night)
    expect download(payroll_tab("sue", "2026-11"), "Download CSV") == [
      "ann,ann@example.com,2026-11-14,2026-11-16,120,110.00,GBP,0,0.00,0,0.00,40,30.00,80,80.00,0,0.00",
    ]

    later = it.at("2026-12-01T10:00:00Z")
    correct_terms(later.admin, Terms { ..higher_rates, sunday_rate: 63 })
    later.step(:reopen, night)
    later.send_and_accept(night)
    expect table_rows(payroll_tab("sue", "2026-12"), ".kinds") == ["ann | Sunday | 0 min | £4.00"]
  })
}

test "what was saved with one rate is ordinary time, until it's reopened"
    with scenarios, test_tabs {
  with_old_store(before_higher_rates, it => {
    night = day("2026-11-14")
    (paid, taken_back) = (
      "120,60.00,GBP,120,60.00,0,0.00,0,0.00,0,0.00,0,0.00",
      "-120,-60.00,GBP,-120,-60.00,0,0.00,0,0.00,0,0.00,0,0.00",
    )
    expect it.admin.send(Server.agreement.current()).periods[0].terms == Terms { hourly_rate: 30 }
    expect_would_now_be(it, night, none)

    correct_terms(it.admin, Terms { hourly_rate: 30, sunday_rate: 60 })
    expect table_rows(it.ann.open_tab(it.address(night)), ".by-rate")
      == ["Ordinary | 2 h | £30.00 | £60.00"]
    expect_would_now_be(it, night, "£120.00")

    it.step(:reopen, night)
    it.send_and_accept(night)
    expect pay_of(it, night) == ["120 sunday 120.00", "120.00"]
    expect download(payroll_tab("sue", "2026-11"), "Download CSV")
      == [paid, taken_back, paid].map(line => "ann,ann@example.com,2026-11-14,2026-11-16,{line}")
    expect download(payroll_tab("sue", "2027-03"), "Download CSV") == [
      "ann,ann@example.com,2026-11-14,2027-03-03,{taken_back}",
      "ann,ann@example.com,2026-11-14,2027-03-03,120,120.00,GBP,0,0.00,0,0.00,0,0.00,120,120.00,0,0.00",
    ]
  })
}

// ## Any run of decisions, and of changes to who may make them

const staff_names: List<Text> = ["sue", "sam", "kim"]

type WhichStaff = Int where 0 <= it < 3

type Turn =
  | decide(WhichStaff)
  | assign(WhichStaff?)
  | set_role(WhichStaff, Role)
  | set_disabled(WhichStaff, Bool)

// Accepts Ann's night for an hour more than last time, or else reopens it. Returns what that pays.
fn decide(it: Team) -> Money {
  standing = it.sheet(saturday).standing
  if standing.status is :accepted {
    it.step(:reopen, saturday)
    return -standing.amount
  }

  it.call_out("00:00", "{(3 + it.sheet(saturday).lines.size).zero_pad(2)}:00", saturday)
  it.send_and_accept(saturday)
  it.sheet(saturday).standing.amount
}

fn may_supervise(admin: TestClient, id: Str) -> Bool {
  admin.send(Server.people.list()).any(person => person.id == id and person.may_supervise)
}

test "each decision is in its maker's payroll and no other, whoever supervises whom" (
  turns: [Turn; 8],
) with scenarios {
  set_time_limit(5m)
  with_team(it => {
    ids = [copy it.sue_id, invited("sam", :supervisor).1, invited("kim", :admin).1]
    var made: List<(Int, Money)> = [(0, decide(it))]
    for turn in turns {
      match turn {
        :decide(who) | :assign(some(who)) if not may_supervise(it.admin, ids[who]) => continue
        :decide(who) => made.push((who, decide(it.with_ann_handed_to(staff_names[who]))))
        :assign(who) => assign(it.admin, it.ann_id, who.map(i => copy ids[i]))
        :set_role(who, role) => it.admin.send(Server.people.set_role(ids[who], role))
        :set_disabled(who, is_so) => it.admin.send(Server.people.set_disabled(ids[who], is_so))
      }

      everyone = it.admin.send(Server.people.list())
      present_id = everyone.first_where(one => one.id == it.ann_id)?.supervisor_id
      left = made.filter(((who, _)) => not may_supervise(it.admin, ids[who]))
      for person in everyone.filter(one => not one.is_disabled) {
        pay = signed_in(person.email.cut('@').0).send(Server.payroll.of_month(none))
          else panic("there's an agreement")
        own = made.filter(((who, _)) => ids[who] == person.id and person.role is not :member)
        expect pay.entries.map(entry => entry.amount) == own.map(((_, amount)) => amount)

        apart = pay.left_behind.flat_map(by => by.entries.map(line => "{by.decider} {line.amount}"))
        to_check = left.filter(_ => person.id == present_id)
        expect apart.sorted()
          == to_check.map(((who, amount)) => "{staff_names[who]} {amount}").sorted()
      }
    }
  })
}
