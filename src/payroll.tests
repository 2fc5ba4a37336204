import calls
import test_tabs { css }
import server/scenarios { move_clock }
import ./account { signed_in }
import ./nights { table_rows }
import ./people { invited }
import ./team { Team, assign, last_night, saturday, with_team }

test "a night that's reopened in a later month is paid only the difference"
    with scenarios, test_tabs {
  with_team(march => {
    march.call_out("02:00", "02:10", saturday)
    march.call_out("02:00", "04:15")
    for date in [saturday, last_night] { march.send_and_accept(date) }

    // That's 00:30 on 1 April in London, and still March in UTC.
    move_clock(24h * 30 + 14h + 30m)
    april = Team { ..march, ann: signed_in("ann"), sue: signed_in("sue") }
    april.step(:reopen, saturday)
    april.call_out("03:50", "04:20", saturday)
    april.send_and_accept(saturday)

    tab = april.sue.open_tab("/payroll")
    expect tab.is_visible("Payroll for April 2027") and tab.is_visible("£10.00 to pay")
    expect table_rows(tab, ".totals") == ["ann | 20 min | £10.00"]
    expect table_rows(tab, ".entries") == [
      "ann | Sat 27 Feb 2027 | Reopened Thu 1 Apr | -2 h | -£60.00",
      "ann | Sat 27 Feb 2027 | Accepted Thu 1 Apr | 2 h 20 min | £70.00",
    ]
    tab.click("Download CSV")
    expect tab.downloads()[0].name == "callouts-2027-04.csv"
    expect tab.downloads()[0].body.starts_with("\u{feff}")
    expect tab.downloads()[0].text().replace(`"`, "").lines() == [
      "Person,Email,Night,Decided,Minutes,Amount,Currency",
      "ann,ann@example.com,2027-02-27,2027-04-01,-120,-60.00,GBP",
      "ann,ann@example.com,2027-02-27,2027-04-01,140,70.00,GBP",
    ]

    tab.click("Previous month")
    expect table_rows(tab, ".totals") == ["ann | 4 h 15 min | £127.50"]
    tab.click("Previous month")
    expect tab.count(css("table")) == 0 and tab.is_disabled("Download CSV")
  })
}

test "payroll has only what's accepted, and only for one's own people" with scenarios {
  with_team(it => {
    for date in [saturday, last_night] { it.call_out("02:00", "02:10", date) }
    it.send_and_accept(saturday)
    it.step(:send)
    asking = Server.payroll.of_month(none)
    expect it.sue.send(asking)?.entries.size == 1
    expect it.admin.send(asking)?.entries.size == 0
  })
}

test "each person has their own total, even if two have the same name" with scenarios, test_tabs {
  with_team(it => {
    (bo, bo_id) = invited("bo")
    assign(it.admin, bo_id, it.sue_id)
    _ = bo.send(Server.account.rename(calls.Edit.of("bo", "ann")))
    namesake = Team { ..it, ann: bo, ann_id: bo_id }
    it.call_out("02:00", "02:10")
    namesake.call_out("02:00", "05:00")
    it.send_and_accept(last_night)
    namesake.send_and_accept(last_night)

    tab = it.sue.open_tab("/payroll")
    expect table_rows(tab, ".totals").sorted() == ["ann | 2 h | £60.00", "ann | 3 h | £90.00"]
    expect tab.is_visible("£150.00 to pay")
  })
}
