import test_tabs { css }
import server/scenarios
import ../share/terms { Late }
import ./account { signed_in }
import ./clocks { at, day }
import ./main { play }
import ./people { invited }
import ./screens { table_rows }

pub const usual_period = Period {
  first_night: time.Date { year: 2026, month: 1, day: 1 },
  terms: Terms { hourly_rate: 30 },
}

pub const london = Workplace { zone: "Europe/London", currency: "GBP" }

// Sets up a two-hour minimum at £30 an hour, with 11 hours' rest and a usual start of 08:00.
pub fn agree(admin: scenarios.TestClient) {
  admin.send(Server.agreement.set_workplace(Seen.of(none), london))
  admin.send(Server.agreement.add_period(usual_period))
}

pub const higher_rates = Terms {
  hourly_rate: 30,
  late: Late { rate: 40, start: at("22:00"), end: at("06:00") },
  saturday_rate: 45,
  sunday_rate: 60,
  holiday_rate: 75,
}

pub const christmas = Holiday { date: day("2026-12-25"), name: "Christmas Day" }

// Corrects the earliest terms.
pub fn correct_terms(admin: scenarios.TestClient, corrected: Terms) {
  earliest = admin.send(Server.agreement.current()).periods.last() else panic("there are terms")
  _ = admin.send(
    Server.agreement.change_terms(earliest.first_night, Edit.of(earliest.terms, corrected))
  )
}

test "an admin sets up the agreement, which everyone can read" with scenarios, test_tabs {
  play(() => {
    office = signed_in("admin").open_tab("/agreement")
    office.type("Time zone", "Europe/London")
    office.click("Save")
    office.click("Add terms")
    office.type("First night", "2027-02-01")
    office.type("Hourly rate", "31.50")
    office.type("Minimum block, in minutes", "90")
    office.click("Save")

    tab = invited("ann").0.open_tab("/agreement")
    expect tab.texts(css(".period h2")) == ["From Mon 1 Feb 2027"]
    expect tab.texts(css(".period .figure")) == ["1 h 30 min", "£31.50", "11 h", "08:00"]
    expect not tab.is_visible("Add terms")
  })
}

test "later terms start from the latest, and can be corrected or removed"
    with scenarios, test_tabs {
  play(() => {
    admin = signed_in("admin")
    agree(admin)
    tab = admin.open_tab("/agreement")
    tab.click("Add terms")
    tab.type("First night", "2027-04-01")
    tab.click("Save")
    tab.click("Edit the terms from Thu 1 Apr 2027")
    tab.type("Unbroken rest, in hours", "10.5")
    tab.click("Save")
    expect tab.texts(css(".figure"))
      == ["2 h", "£30.00", "10 h 30 min", "08:00", "2 h", "£30.00", "11 h", "08:00"]

    tab.click("Remove the terms from Thu 1 Apr 2027")
    tab.click("Remove them")
    expect tab.texts(css(".period h2")) == ["From Thu 1 Jan 2026"]
  })
}

test "only an admin changes the agreement" with scenarios {
  play(() => {
    agree(signed_in("admin"))
    (sue, _) = invited("sue", :supervisor)
    raise = Edit.of(usual_period.terms, Terms { hourly_rate: 99 })
    replies = [
      sue.post_call(Server.agreement.set_workplace(Seen.of(london), london)),
      sue.post_call(Server.agreement.add_period(usual_period)),
      sue.post_call(Server.agreement.change_terms(usual_period.first_night, raise)),
      sue.post_call(Server.agreement.remove_period(Seen.of(usual_period))),
    ]
    expect replies.all(reply => reply.contains("Only an admin can change the agreement."))
  })
}

test "an admin's mistakes are explained" with scenarios {
  play(() => {
    admin = signed_in("admin")
    agree(admin)
    nowhere = Workplace { zone: "Middle/Earth", currency: "GBP" }
    expect admin.send(Server.agreement.set_workplace(Seen.of(london), nowhere)) fails e
      and e.message == "Choose a time zone from the list."
    expect admin.send(Server.agreement.add_period(usual_period)) fails e
      and e.message.contains("already begin on that night")
    expect admin.send(Server.agreement.remove_period(Seen.of(usual_period))) fails e
      and e.message.contains("The earliest terms can't be removed")
  })
}

test "the setting for an earlier rest says what it costs" with scenarios, test_tabs {
  play(() => {
    admin = signed_in("admin")
    agree(admin)
    (tab, cost) = (admin.open_tab("/agreement"), "earns no more rest, however long it is")
    expect tab.texts(css(".detail"))[2] == "Starts again after every call"
    tab.click("Edit the terms from Thu 1 Jan 2026")
    expect tab.is_visible("If this is ticked, a callout after a full rest {cost}.")
    tab.click("A full rest still counts if a callout comes after it")
    tab.click("Save")
    expect tab.texts(css(".detail"))[2] == "A callout after a full rest {cost}"
  })
}

test "an admin sets the higher rates, which everyone can read, and drops some again"
    with scenarios, test_tabs {
  play(() => {
    admin = signed_in("admin")
    agree(admin)
    office = admin.open_tab("/agreement")
    office.click("Edit the terms from Thu 1 Jan 2026")
    office.click("Late hours have their own rate")
    office.type("Late rate", "40")
    office.type("Late hours start", "22:00")
    office.type("Late hours end", "06:00")
    office.type("Saturday rate", "45")
    office.type("Sunday rate", "60")
    office.type("Holiday rate", "75")
    office.click("Save")
    expect admin.send(Server.agreement.current()).periods[0].terms == higher_rates

    tab = invited("bo").0.open_tab("/agreement")
    expect tab.texts(css(".higher-rates dt"))
      == ["Late rate", "Saturday rate", "Sunday rate", "Holiday rate"]
    expect tab.texts(css(".higher-rates .figure")) == ["£40.00", "£45.00", "£60.00", "£75.00"]
    expect tab.is_visible("From 22:00 to 06:00") and tab.is_visible("For ordinary time")

    office.click("Edit the terms from Thu 1 Jan 2026")
    office.click("Late hours have their own rate")
    office.type("Sunday rate", "")
    office.type("Saturday rate", "30")
    office.click("Save")
    expect office.texts(css(".higher-rates dt")) == ["Saturday rate", "Holiday rate"]
    expect office.texts(css(".higher-rates .figure")) == ["£30.00", "£75.00"]
  })
}

const too_low = "A late, Saturday, Sunday or holiday rate can't be below the hourly rate."

test "a higher rate that's too low, too high or without its hours is refused"
    with scenarios, test_tabs {
  play(() => {
    admin = signed_in("admin")
    agree(admin)
    correct_terms(admin, higher_rates)
    (field, typed, message) = each(
      ("Saturday rate", "1.50", too_low),
      ("Sunday rate", "29.99", too_low),
      ("Holiday rate", "29.99", too_low),
      ("Late rate", "29.99", too_low),
      ("Hourly rate", "40.01", too_low),
      ("Holiday rate", "1000000.01", "Enter a rate from 0 to 1,000,000."),
      ("Late hours end", "22:00", "Late hours have to start and end at different times."),
      ("Late hours start", "", "This is required."),
      ("Late hours end", "", "This is required."),
    )
    tab = admin.open_tab("/agreement")
    tab.click("Edit the terms from Thu 1 Jan 2026")
    tab.type(field, typed)
    tab.click("Save")
    expect tab.has_text(css("dialog"), message)
    expect admin.send(Server.agreement.current()).periods[0].terms == higher_rates
  })
}

test "the server refuses those too, whatever the page sends" with scenarios {
  play(() => {
    admin = signed_in("admin")
    agree(admin)
    call =
      Server.agreement.add_period(Period { first_night: day("2026-11-14"), terms: higher_rates })
    (fair, unfair) = each(
      ("45.00", "1.50"),
      ("06:00:00", "22:00:00"),
      ("06:00:00", "22:00:30"),
      (`"06:00:00"`, "null"),
    )
    expect call.body.contains(fair)
    expect admin.send(calls.ExportCall { ..call, body: call.body.replace(fair, unfair) }) fails _
    expect admin.send(Server.agreement.current()).periods == [usual_period]
    expect admin.send(call) succeeds
  })
}

// ## Holidays

fn type_holiday(tab: test_tabs.BrowserTab, date: Str, name: Str) {
  tab.type("Holiday's date", date)
  tab.type("Holiday's name", name)
  tab.click("Add holiday")
}

test "an admin adds and removes holidays, past or future, which everyone can read"
    with scenarios, test_tabs {
  play(() => {
    admin = signed_in("admin")
    agree(admin)
    office = admin.open_tab("/agreement")
    expect office.is_visible("No holidays are listed.")
    type_holiday(office, "2026-12-27", "Day of rest")
    type_holiday(office, "2027-05-03", "May Day")

    tab = invited("bo").0.open_tab("/agreement")
    expect table_rows(tab) == ["Mon 3 May 2027 | May Day", "Sun 27 Dec 2026 | Day of rest"]
    expect tab.count(css("main button", text: "Remove")) == 0 and not tab.is_visible("Add holiday")

    office.click("Remove May Day, Mon 3 May 2027")
    office.click("Remove it")
    tab.reload()
    expect table_rows(tab) == ["Sun 27 Dec 2026 | Day of rest"]
  })
}

test "a holiday needs a date of its own, and a name of 1 to 60 characters"
    with scenarios, test_tabs {
  play(() => {
    admin = signed_in("admin")
    agree(admin)
    tab = admin.open_tab("/agreement")
    type_holiday(tab, "2026-12-27", "é".repeat(60))
    type_holiday(tab, "2026-12-27", "Another")
    expect tab.is_visible("There's already a holiday on that date.")
    type_holiday(tab, "2026-12-28", each("  ", "é".repeat(61)))
    expect tab.is_visible("Enter a name of 1 to 60 characters.")
    expect admin.send(Server.agreement.current()).holidays.map(it => it.name) == ["é".repeat(60)]
  })
}

test "only an admin adds or removes a holiday, and only the one that they saw" with scenarios {
  play(() => {
    admin = signed_in("admin")
    admin.send(Server.agreement.add_holiday(christmas))
    boxing_day = Holiday { date: day("2026-12-26"), name: "Boxing Day" }
    for other in [invited("bo").0, invited("sue", :supervisor).0] {
      expect other.send(Server.agreement.add_holiday(boxing_day)) fails e and e.kind is :forbidden
      expect other.send(Server.agreement.remove_holiday(Seen.of(christmas))) fails e
        and e.kind is :forbidden
    }

    for stale in [boxing_day, Holiday { ..christmas, name: "Yule" }] {
      expect admin.send(Server.agreement.remove_holiday(Seen.of(stale))) fails _
    }

    expect admin.send(Server.agreement.current()).holidays == [christmas]
  })
}
