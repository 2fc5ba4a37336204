import test_tabs { css }
import server/scenarios
import ./account { signed_in }
import ./main { play }
import ./people { invited }

pub const usual_period = Period {
  first_night: time.Date { year: 2026, month: 1, day: 1 },
  terms: Terms { hourly_rate: 30 },
}

pub const london = Workplace { zone: "Europe/London", currency: "GBP" }

// Sets up a two-hour minimum at £30 an hour, with 11 hours' rest and a usual start of 08:00.
pub fn agree(admin: scenarios.TestClient) {
  admin.send(Server.agreement.set_workplace(Seen.of(none), london))
  admin.send(Server.agreement.add_period(usual_period))
}

test "an admin sets up the agreement, which everyone can read" with scenarios, test_tabs {
  play(() => {
    office = signed_in("admin").open_tab("/agreement")
    office.type("Time zone", "Europe/London")
    office.click("Save")
    office.click("Add terms")
    office.type("First night", "2027-02-01")
    office.type("Hourly rate", "31.50")
    office.type("Minimum block, in minutes", "90")
    office.click("Save")

    tab = invited("ann").0.open_tab("/agreement")
    expect tab.texts(css(".period h2")) == ["From Mon 1 Feb 2027"]
    expect tab.texts(css(".period .figure")) == ["1 h 30 min", "£31.50", "11 h", "08:00"]
    expect not tab.is_visible("Add terms")
  })
}

test "later terms start from the latest, and can be corrected or removed"
    with scenarios, test_tabs {
  play(() => {
    admin = signed_in("admin")
    agree(admin)
    tab = admin.open_tab("/agreement")
    tab.click("Add terms")
    tab.type("First night", "2027-04-01")
    tab.click("Save")
    tab.click("Edit the terms from Thu 1 Apr 2027")
    tab.type("Unbroken rest, in hours", "10.5")
    tab.click("Save")
    expect tab.texts(css(".figure"))
      == ["2 h", "£30.00", "10 h 30 min", "08:00", "2 h", "£30.00", "11 h", "08:00"]

    tab.click("Remove the terms from Thu 1 Apr 2027")
    tab.click("Remove them")
    expect tab.texts(css(".period h2")) == ["From Thu 1 Jan 2026"]
  })
}

test "only an admin changes the agreement" with scenarios {
  play(() => {
    agree(signed_in("admin"))
    (sue, _) = invited("sue", :supervisor)
    raise = Edit.of(usual_period.terms, Terms { hourly_rate: 99 })
    replies = [
      sue.post_call(Server.agreement.set_workplace(Seen.of(london), london)),
      sue.post_call(Server.agreement.add_period(usual_period)),
      sue.post_call(Server.agreement.change_terms(usual_period.first_night, raise)),
      sue.post_call(Server.agreement.remove_period(Seen.of(usual_period))),
    ]
    expect replies.all(reply => reply.contains("Only an admin can change the agreement."))
  })
}

test "an admin's mistakes are explained" with scenarios {
  play(() => {
    admin = signed_in("admin")
    agree(admin)
    nowhere = Workplace { zone: "Middle/Earth", currency: "GBP" }
    expect admin.send(Server.agreement.set_workplace(Seen.of(london), nowhere)) fails e
      and e.message == "Choose a time zone from the list."
    expect admin.send(Server.agreement.add_period(usual_period)) fails e
      and e.message.contains("already begin on that night")
    expect admin.send(Server.agreement.remove_period(Seen.of(usual_period))) fails e
      and e.message.contains("The earliest terms can't be removed")
  })
}

test "the setting for an earlier rest says what it costs" with scenarios, test_tabs {
  play(() => {
    admin = signed_in("admin")
    agree(admin)
    (tab, cost) = (admin.open_tab("/agreement"), "earns no more rest, however long it is")
    expect tab.texts(css(".detail"))[2] == "Starts again after every call"
    tab.click("Edit the terms from Thu 1 Jan 2026")
    expect tab.is_visible("If this is ticked, a callout after a full rest {cost}.")
    tab.click("A full rest still counts if a callout comes after it")
    tab.click("Save")
    expect tab.texts(css(".detail"))[2] == "A callout after a full rest {cost}"
  })
}
