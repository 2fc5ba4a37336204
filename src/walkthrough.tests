// The app's main job, from an empty server to payroll's CSV, through the page alone.
import test_tabs { css, open_tab }
import time
import server/scenarios { checkpoint, wait }
import ../share/words
import ./account { mailed_code, sign_in_by_form, signed_in }
import ./clocks { day }
import ./main { play }
import ./screens { download, type_callout }

// This is the example in README.md, whose dates are typed so that the day it's tried doesn't
// matter.
test "the README's example runs as shown, on any day" with scenarios, test_tabs {
  play(() => {
    wait(each(0s, 24h * 500 + 5h))
    pay_first_claim("2026-01-01", "2026-02-24")
  })
}

test "the first terms already reach back to last week's night" with scenarios, test_tabs {
  play(() => pay_first_claim(none, "2027-02-23"))
}

fn pay_first_claim(first_night: Str?, tuesday: Str) {
  (al, since) = (signed_in("admin").open_tab("/"), checkpoint())
  al.click("Set up the agreement")
  al.type("Time zone", "Europe/London")
  al.click("Save")
  al.click("Add terms")
  if first_night is some(date) { al.type("First night", date) }
  al.type("Hourly rate", "30")
  al.click("Save")

  al.click("People")
  al.click("Invite someone")
  al.type("Their name", "Ann")
  al.type("Their email", "ann@example.com")
  al.click("Invite")

  ann = open_tab("/reset#{mailed_code("ann", since)}", browser: "ann's")
  ann.type("Password", "a-password")
  ann.click("Set password")
  ann.click("Sign in with it")
  sign_in_by_form(ann, "ann", "a-password")
  ann.click("Another night")
  ann.type("The date of its evening", tuesday)
  ann.click("Open")
  type_callout(ann, "23:40", "00:10")
  type_callout(ann, "00:30", "00:45")
  type_callout(ann, "01:30", "02:05")
  expect ann.texts(css(".sums span")) == ["23:40–02:05", "2 h 25 min"]
  expect ann.texts(css(".figure")) == ["£72.50", "2 h 25 min", "Wed 13:05", "Wed 13:05"]
  ann.click("Send the claim")

  al.click(css("nav a[href='/review']"))
  al.click(words.day_and_year(day(tuesday)))
  al.click("Accept £72.50")
  al.click("Payroll")
  expect al.is_visible("£72.50 to pay")
  today = time.date(Moment.from_ms(checkpoint().at))
  expect download(al, "Download CSV")
    == ["Ann,ann@example.com,{tuesday},{today},145,72.50,GBP,145,72.50,0,0.00,0,0.00,0,0.00,0,0.00"]
}
