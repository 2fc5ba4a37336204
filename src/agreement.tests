import test_tabs { css }
import server/scenarios
import ./account { signed_in }
import ./main { play }
import ./people { invited }

pub const usual_period = Period {
  first_night: time.Date { year: 2026, month: 1, day: 1 },
  terms: Terms { hourly_rate: 30 },
}

test "an admin adds terms, which everyone can read" with scenarios, test_tabs {
  play(() => {
    office = signed_in("admin").open_tab("/agreement")
    office.click("Add terms")
    office.type("First night", "2027-02-01")
    office.type("Hourly rate", "31.50")
    office.type("Minimum block, in minutes", "90")
    office.click("Save")

    tab = invited("ann").0.open_tab("/agreement")
    expect tab.texts(css(".period h2")) == ["From Mon 1 Feb 2027"]
    expect tab.texts(css(".period .figure")) == ["1 h 30 min", "31.50", "11 h", "08:00"]
    expect not tab.is_visible("Add terms")
  })
}

test "only an admin adds terms, and only once for a date" with scenarios {
  play(() => {
    (admin, (sue, _)) = (signed_in("admin"), invited("sue", :supervisor))
    adding = Server.agreement.add_period(usual_period)
    expect sue.send(adding) fails e and e.message == "Only an admin can change the agreement."
    admin.send(adding)
    expect admin.send(adding) fails e and e.message.contains("already begin on that night")
  })
}
