// A night's sheet, through the page.
import calls { Seen }
import test_tabs { BrowserTab, css }
import server/scenarios { becomes_true, move_clock, wait }
import ../share/entries { Entry }
import ../share/terms { Late }
import ../share/workplace { Workplace }
import ./agreement { higher_rates, london }
import ./clocks { at, day, entry }
import ./nights
import ./screens { type_callout, was_stopped }
import ./team { last_night, saturday, times_shown, with_team, with_team_at_noon, with_terms }

test "the sheet totals the pay, and finds the rest, wherever the reader is"
    with scenarios, test_tabs {
  with_team(it => {
    tab = test_tabs.open_blank_tab()
    tab.set_time_zone(each("Europe/London", "Asia/Tokyo"))
    tab.visit(it.address())
    account.sign_in_by_form(tab, "ann", "a-password")
    expect tab.is_visible("Only you and sue see this claim") and tab.count(css(".figure")) == 0
    type_callout(tab, "04:00", "04:10")
    type_callout(tab, "23:40", "00:10")
    type_callout(tab, "00:30", "00:45")
    type_callout(tab, "01:30", "02:05")
    expect tab.texts(css(".times")) == ["23:40–00:10", "00:30–00:45", "01:30–02:05", "04:00–04:10"]
    expect tab.texts(css(".times + span")) == ["· 30 min", "· 15 min", "· 35 min", "· 10 min"]
    expect tab.texts(css(".effect"))
      == ["New block, 2 h", "Already covered", "Extends by 25 min", "New block, 2 h"]
    expect tab.texts(css(".sums span")) == ["23:40–02:05", "2 h 25 min", "04:00–06:00", "2 h"]
    expect tab.texts(css(".figure")) == ["£132.50", "4 h 25 min", "Mon 15:10", "Mon 15:10"]
    expect tab.texts(css(".detail")) == [
      "At £30.00 an hour",
      "4 callouts in 2 blocks",
      "11 h from Mon 04:10",
      "7 h 10 min later than usual",
    ]
  })
}

test "a callout is corrected, and then removed" with scenarios, test_tabs {
  with_team(it => {
    it.call_out("18:00", "18:30")
    tab = it.ann.open_tab(it.address())
    tab.click("Edit 18:00–18:30")
    tab.type(css("dialog .time-field:last-child input"), "20:30")
    tab.click("Save")
    expect tab.texts(css(".figure")) == ["£75.00", "2 h 30 min", "Mon 07:30", "Mon 08:00"]
    tab.click("Remove 18:00–20:30")
    tab.click("Remove it")
    expect tab.count(css(".times")) == 0
  })
}

test "swapped times are explained, and what was typed stays" with scenarios, test_tabs {
  with_team(it => {
    tab = it.ann.open_tab(it.address())
    type_callout(tab, "08:30", "08:10")
    expect tab.is_visible("That would be over 16 hours. Check that it starts before it ends.")
    tab.click("Ended just now")
    expect tab.is_visible("Mon 08:30 to Mon 09:00, which is 30 min")
  })
}

test "a late finish delays the rest, and earns nothing" with scenarios, test_tabs {
  with_team(it => {
    it.call_out("18:00", "18:30")
    tab = it.ann.open_tab(it.address())
    tab.type("My day's work ended at (optional)", "22:00")
    tab.click("Set")
    expect tab.texts(css(".figure")) == ["£60.00", "2 h", "Mon 09:00", "Mon 09:00"]
  })
}

test "a day's end alone makes a night with a rest and no pay, until it's emptied"
    with scenarios, test_tabs {
  with_team(it => {
    (tab, field) = (it.ann.open_tab(it.address()), "My day's work ended at (optional)")
    in_euros =
      Server.agreement.set_workplace(Seen.of(london), Workplace { ..london, currency: "EUR" })
    tab.type(field, "23:00")
    tab.click("Set")
    expect tab.texts(css(".figure")) == ["Mon 10:00", "Mon 10:00"]
    expect tab.is_visible("2 h later than usual") and tab.count(css(".step-buttons button")) == 0
    expect times_shown(it.sue) == ["ann Mon 10:00"]
    expect it.ann.send(Server.nights.mine()).rows.map(row => row.date) == [last_night]
    expect it.admin.send(in_euros) fails e and e.message.contains("can't be changed now")

    tab.type(field, "")
    tab.click("Set")
    expect tab.count(css(".figure")) == 0 and times_shown(it.sue).is_empty()
    expect it.ann.send(Server.nights.mine()).rows.is_empty()
    expect it.admin.send(in_euros) succeeds
  })
}

test "the form asks which 01:10 is meant when the clocks go back" with scenarios, test_tabs {
  with_team(it => {
    tab = it.ann.open_tab("/nights/{it.ann_id}/2026-10-24")
    tab.type("Started", "01:10")
    tab.type("Ended", "02:00")
    expect tab.is_visible("Sun 01:10 to Sun 02:00, which is 1 h 50 min")
    tab.click("Started after the clocks went back")
    expect tab.is_visible("Sun 01:10 to Sun 02:00, which is 50 min")
  })
}

test "it also asks of a long callout that ends on the next night" with scenarios, test_tabs {
  with_team(it => {
    tab = it.ann.open_tab("/nights/{it.ann_id}/2026-10-23")
    tab.type("Started", "11:30")
    tab.type("Ended", "01:30")
    expect tab.is_visible("Sat 11:30 to Sun 01:30, which is 14 h")
    tab.click("Ended after the clocks went back")
    tab.click("Add callout")
    expect tab.texts(css(".times + span")) == ["· 15 h"]
  })
}

test "the form asks about a time just when the answer changes the callout"
    with scenarios, test_tabs {
  with_team(it => {
    date = day(each("2026-10-23", "2026-10-24", "2026-10-25"))
    (tab, clock) = (it.ann.open_tab(it.address(date)), it.sheet(date).clock)
    for start in ["12:00", "00:30", "01:10", "11:30"] {
      for end in ["01:30", "02:30"] {
        tab.type("Started", start)
        tab.type("Ended", end)
        typed = entry(start, end)
        expect tab.is_visible("Started after the clocks went back")
          == (Entry { ..typed, starts_second_time: true }.work(clock) != typed.work(clock))
        expect tab.is_visible("Ended after the clocks went back")
          == (Entry { ..typed, ends_second_time: true }.work(clock) != typed.work(clock))
      }
    }
  })
}

test "a callout is added once, whatever the network does" with scenarios, test_tabs {
  with_team(it => {
    tab = it.ann.open_tab(it.address())
    tab.set_network(each(:lost_request(1), :lost_reply(1), :repeat(5s)))
    type_callout(tab, "02:00", "02:30")
    wait(45s)
    expect tab.texts(css(".times")) == ["02:00–02:30"] and tab.value("Started") == ""
  })
}

// The axis runs for the 20 hours from 20:00 to 16:00, so an hour is 5% of it.
test "the drawing puts the work, the blocks and the rest at their times" with scenarios, test_tabs {
  with_team(it => {
    it.call_out("21:00", "21:30")
    it.call_out("03:00", "04:00")
    tab = it.ann.open_tab(it.address())
    hours = tab.texts(css(".hour"))
    expect hours.size == 11 and hours[0] == "20:00" and hours[10] == "16:00"
    expect place_of(tab, ".work:first-child") == "left:5%;width:2.5%;"
    expect place_of(tab, ".work:last-child") == "left:35%;width:5%;"
    expect place_of(tab, ".paid:first-child") == "left:5%;width:10%;"
    expect place_of(tab, ".paid:last-child") == "left:35%;width:10%;"
    expect place_of(tab, ".rest") == "left:40%;width:55%;"
    expect place_of(tab, ".usual") == "left:60%;" and place_of(tab, ".now") == "left:65%;"
    expect place_of(tab, ".due") == "left:95%;" and tab.is_visible("Due back 15:00")
    expect tab.count(css(".rate, figcaption")) == 0
  })
}

// The axis is the same, on a Sunday night.
test "the drawing shows where the rate changes, and says so in words" with scenarios, test_tabs {
  with_terms(higher_rates, it => {
    it.call_out("21:00", "21:30")
    it.call_out("23:30", "23:40")
    it.call_out("03:00", "04:00")
    tab = it.ann.open_tab(it.address())
    expect place_of(tab, ".rate.kind-sunday:nth-child(1)") == "left:5%;width:10%;"
    expect place_of(tab, ".rate.kind-sunday:nth-child(2)") == "left:17.5%;width:2.5%;"
    expect place_of(tab, ".rate.kind-late:nth-child(3)") == "left:20%;width:7.5%;"
    expect place_of(tab, ".rate.kind-late:nth-child(4)") == "left:35%;width:10%;"
    expect tab.texts(css(".key li")) == ["Late", "Sunday"]
    expect tab.texts(css(".close-up p")) == ["The rate changes within 23:30–01:30"]
    expect tab.texts(css(".close-up li > :not(.swatch)"))
      == ["Sunday", "from 23:30", "Late", "from 00:00"]
  })
}

test "the drawing tells a repeated hour's two showings apart" with scenarios, test_tabs {
  late = Late { rate: 40, start: at("22:00"), end: at("01:30") }
  with_terms(Terms { hourly_rate: 30, late }, it => {
    it.call_out("00:30", "02:30", day("2026-10-24"))
    expect it.ann.open_tab(it.address(day("2026-10-24"))).texts(css(".close-up li > :last-child"))
      == ["from 00:30", "from 01:30", "from 01:00 (2nd)", "from 01:30 (2nd)"]
  })
}

fn place_of(tab: BrowserTab, selector: Str) -> Text? {
  tab.attribute(css(selector), "style")?.replace(" ", "")
}

fn shows_status(tab: BrowserTab, status: Str) -> Bool {
  becomes_true(15s, () => tab.texts(css("h1 .claim-status")) == [status])
}

test "a claim goes back and forth, and each person is offered only their own steps"
    with scenarios, test_tabs {
  with_team_at_noon(it => {
    it.call_out("02:00", "02:30")
    (ann, buttons) = (it.ann.open_tab(it.address()), css(".step-buttons button"))
    ann.click("Send the claim")
    expect ann.texts(buttons) == ["Take it back"] and not ann.is_visible("Add callout")

    sue = it.sue.open_tab(it.address())
    expect sue.texts(buttons) == ["Accept £60.00", "Return it"]
    sue.click("Return it")
    sue.type("What needs to change?", "You left out the lift.")
    sue.click("Return")
    expect sue.count(buttons) == 0 and not sue.is_visible("Add callout")

    expect shows_status(ann, "Returned")
    expect ann.is_visible("sue returned this night: You left out the lift.")
    type_callout(ann, "03:50", "04:30")
    ann.click("Send the claim")
    expect shows_status(sue, "Waiting")
    sue.reload()
    sue.click("Accept £75.00")
    expect shows_status(ann, "Accepted") and ann.count(buttons) == 0
    expect sue.texts(buttons) == ["Reopen it"]
    expect ann.texts(css(".deed"))
      == ["ann sent it", "sue returned it", "ann sent it", "sue accepted it"]
    expect ann.texts(css(".history small"))[0] == "1 Mar 2027, 12:00"
  })
}

test "the sheet says when a night can be accepted, and allows that from then"
    with scenarios, test_tabs {
  with_team(it => {
    it.call_out("02:00", "02:30")
    it.step(:send)
    (sue, notice) = (it.sue.open_tab(it.address()), css(".too-early"))
    expect sue.texts(notice)
      == ["You can accept this night from 12:00 on Mon 1 Mar, when it's over by the team's clocks."]
    expect sue.is_disabled("Accept £60.00") and sue.is_enabled("Return it")
    expect it.ann.open_tab(it.address()).count(notice) == 0

    // The page's own clock is left three hours slow.
    move_clock(2h + 59m)
    wait(45s)
    expect sue.is_disabled("Accept £60.00")
    wait(20s)
    expect sue.count(notice) == 0
    sue.click("Accept £60.00")
    expect it.sheet().standing.status is :accepted
  })
}

test "Accept is stopped once if the claim changed while it was on the screen"
    with scenarios, test_tabs {
  with_team_at_noon(it => {
    it.call_out("02:00", "02:30")
    it.step(:send)
    sue = it.sue.open_tab(it.address())
    sue.hide()
    it.step(:take_back)
    it.call_out("05:00", "08:00")
    it.step(:send)
    sue.show()
    sue.click("Accept £150.00")
    expect was_stopped(sue) and it.sheet().standing.status is :waiting
    sue.click("Accept £150.00")
    expect it.sheet().standing.status is :accepted
  })
}

test "a sheet says when its pay or its rest depends on another night" with scenarios, test_tabs {
  with_team(it => {
    it.call_out("11:30", "11:40", saturday)
    tab = it.ann.open_tab(it.address(saturday))
    expect tab.count(css(".alert")) == 0
    it.call_out("12:30", "12:40")
    tab.reload()
    expect tab.texts(css(".alert"))
      == ["Work on another night's sheet broke this rest, so it began again."]
    tab.visit(it.address())
    expect tab.texts(css(".alert"))
      == ["Some of this time is paid on the night before or after, so it isn't paid here."]
    expect tab.texts(css(".figure")) == ["£0.00", "0 min", "Sun 23:40", "Mon 08:00"]
  })
}
