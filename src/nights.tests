import test_tabs { BrowserTab, css }
import server/scenarios { wait }
import ../share/terms { Terms }
import ./account { signed_in }
import ./clocks { day }
import ./main { play }
import ./screens { table_rows, type_callout }
import ./team { last_night, saturday, times_shown, with_team, with_terms }

test "a new server leads its admin to the agreement, which needs only a rate"
    with scenarios, test_tabs {
  play(() => {
    tab = signed_in("admin").open_tab("/")
    tab.click("Set up the agreement")
    expect tab.is_visible("Where does the team work?")
    tab.click("Save")
    tab.click("Add terms")
    tab.type("Hourly rate", "30")
    tab.click("Save")
    tab.click("My nights")
    tab.click(css("a.primary"))
    expect tab.is_visible("Add callout")
  })
}

test "a person's nights are listed, newest first, and totaled by where they stand"
    with scenarios, test_tabs {
  with_team(it => {
    (last_year, january, friday) = (day("2026-12-31"), day("2027-01-05"), day("2027-02-26"))
    for date in [last_year, january] {
      it.call_out("01:00", "04:00", date)
      it.send_and_accept(date)
    }

    it.call_out("01:00", "03:10", friday)
    it.step(:send, friday)
    it.step(:send_back, friday)
    it.call_out("22:00", "22:10", saturday)
    it.call_out("03:00", "03:10", saturday)
    it.step(:send, saturday)
    it.call_out("04:00", "04:36")

    tab = it.ann.open_tab("/")
    expect table_rows(tab) == [
      "Sun 28 Feb 2027 | 1 | 2 h | £60.00 | Not sent",
      "Sat 27 Feb 2027 | 2 | 4 h | £120.00 | Waiting",
      "Fri 26 Feb 2027 | 1 | 2 h 10 min | £65.00 | Returned",
      "Tue 5 Jan 2027 | 1 | 3 h | £90.00 | Accepted",
      "Thu 31 Dec 2026 | 1 | 3 h | £90.00 | Accepted",
    ]
    expect tab.texts(css(".figure")) == ["£125.00", "£120.00", "£90.00"]
    expect tab.texts(css(".detail")) == ["2 nights", "1 night", "1 night"]

    // 04:36 is 444 of the day's 1,440 minutes before noon.
    strip = tab.attribute(css("tbody tr:first-child .work"), "style")
    expect strip?.replace(" ", "") == "right:30.83%;width:2.5%;"
    tab.click("Sat 27 Feb 2027")
    expect tab.address() == it.address(saturday)
  })
}

test "the buttons lead to the right night, before noon and after it" with scenarios, test_tabs {
  with_team(it => {
    tab = it.ann.open_tab("/")
    expect tab.has_text(css(".empty"), "No broken nights so far.")
    expect tab.attribute("Last night's callouts", "href") == it.address(last_night)
    wait(181m)
    expect tab.attribute("Last night", "href") == it.address(last_night)
    expect tab.attribute("Tonight's callouts", "href") == it.address(day("2027-03-01"))
    tab.click("Another night")
    tab.type("The date of its evening", "2027-02-27")
    tab.click("Open")
    expect tab.address() == it.address(saturday)
  })
}

test "from noon, Last night opens the night that has just ended, also when the clocks change"
    with scenarios, test_tabs {
  (now, ended) = each(
    ("2027-03-28T12:00:00+01:00", "2027-03-27"),
    ("2027-03-28T12:30:00+01:00", "2027-03-27"),
    ("2027-03-28T13:05:00+01:00", "2027-03-27"),
    ("2027-10-31T12:30:00Z", "2027-10-30"),
  )
  with_team(it => {
    tab = it.on_reaching(now).ann.open_tab("/")
    tab.click("Last night")
    expect tab.address() == it.address(day(ended))
  })
}

test "a call on the morning that the clocks go forward is paid as Sunday's, and is on the board"
    with scenarios, test_tabs {
  with_terms(Terms { hourly_rate: 30, saturday_rate: 45, sunday_rate: 60 }, team => {
    it = team.on_reaching("2027-03-28T12:30:00+01:00")
    tab = it.ann.open_tab("/")
    tab.click("Last night")
    type_callout(tab, "05:00", "05:30")
    expect tab.texts(css(".figure"))[0] == "£120.00" and times_shown(it.sue) == ["ann Sun 16:30"]
  })
}

test "each person's tabs lead to their screens" with scenarios, test_tabs {
  with_team(it => {
    expect it.ann.open_tab("/").texts(css("nav a")) == ["My nights", "Due back", "Agreement"]
    tab = it.sue.open_tab("/account")
    headings = [
      "My nights",
      "Due back",
      "Review",
      "Payroll for March 2027",
      "The agreement",
      "People",
    ]
    for i, heading in headings {
      tab.click(css("header nav a:nth-child({i + 1})"))
      expect tab.texts(css("h1"))[0] == heading
    }
  })
}
