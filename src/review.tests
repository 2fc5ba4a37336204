import calls
import test_tabs { css }
import server/scenarios { becomes_true }
import ./callouts
import ./clocks { day, entry }
import ./people { invited }
import ./screens { table_rows }
import ./sheet
import ./team { assign, last_night, saturday, with_team, with_team_at_noon }

test "a supervisor's queue has their people's waiting nights, oldest first"
    with scenarios, test_tabs {
  with_team(it => {
    it.call_out("02:00", "05:00")
    it.call_out("02:00", "02:10", saturday)
    it.call_out("02:00", "02:10", day("2027-02-26"))
    for date in [last_night, saturday] { it.step(:send, date) }
    expect it.admin.open_tab("/review").is_visible("Nothing is waiting for you.")

    tab = it.sue.open_tab("/review")
    expect tab.is_visible("2 nights waiting, for £150.00") and tab.texts(css("nav .count")) == ["2"]
    expect table_rows(tab)
      == ["ann | Sat 27 Feb 2027 | 1 | 2 h | £60.00", "ann | Sun 28 Feb 2027 | 1 | 3 h | £90.00"]
    expect tab.texts(css(".tile small")) == ["3 nights"]
    tab.click("ann's nights")
    expect tab.texts(css(".figure")) == ["£60.00", "£150.00", "£0.00"]

    expect it.ann.open_tab("/").count(css("nav .count")) == 0
    it.step(:send_back)
    expect it.ann.open_tab("/").texts(css("nav .count")) == ["1"]
    expect becomes_true(15s, () => tab.texts(css("nav .count")) == ["1"])
  })
}

test "a returned night stops asking for attention once its callouts are removed" with scenarios {
  with_team(it => {
    it.call_out("02:00", "02:10")
    it.step(:send)
    it.sue.send(it.step_call(:send_back, note: "That's the wrong night."))
    it.ann.send(Server.callouts.remove(last_night, 1, calls.Seen.of(entry("02:00", "02:10"))))
    expect it.ann.send(Server.review.counts()).returned == 0
  })
}

test "a new supervisor takes over a person's nights, and the old one can open none"
    with scenarios, test_tabs {
  with_team_at_noon(it => {
    it.call_out("02:00", "02:10")
    it.step(:send)
    (tab, (sam, sam_id)) = (it.sue.open_tab(it.address()), invited("sam", :supervisor))
    assign(it.admin, it.ann_id, sam_id)

    refusal = "A claim is seen only by the person who made it and their supervisor."
    expect becomes_true(15s, () => tab.is_visible(refusal))
    expect it.sue.send(Server.nights.of_person(it.ann_id)) fails e and e.message == refusal
    expect it.step(:accept) fails e and e.message == refusal
    sam.send(it.step_call(:accept))
  })
}

test "a supervisor who is demoted sees no more claims" with scenarios {
  with_team(it => {
    it.call_out("02:00", "02:10")
    it.admin.send(Server.people.set_role(it.sue_id, :member))
    expect it.sue.send(Server.sheet.of_night(it.ann_id, last_night)) fails e
      and e.kind is :not_found
  })
}
