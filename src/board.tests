import test_tabs { css }
import server/scenarios { anonymous, becomes_true, wait }
import ../share/terms { Terms }
import ./agreement { Period }
import ./callouts
import ./clocks { at, day, entry }
import ./people { invited }
import ./team { last_night, saturday, times_shown, with_team }

test "colleagues see who is resting, soonest first, until each is due back"
    with scenarios, test_tabs {
  with_team(it => {
    (tab, cards) = (invited("bo").0.open_tab("/due-back"), css(".rest-card p"))
    expect tab.is_visible("Nobody is resting late.")
    it.call_out("22:30", "23:00")
    it.sue.send(Server.callouts.add(last_night, entry("22:00", "22:20")))
    it.admin.send(Server.callouts.add(saturday, entry("04:00", "04:20")))
    expected: List<Text> = [
      "sue",
      "09:20",
      "Mon 1 Mar, in 20 min",
      "ann",
      "10:00",
      "Mon 1 Mar, in 1 h",
    ]
    expect becomes_true(15s, () => tab.texts(cards) == expected)
    expect tab.texts(css(".tile strong")) == ["Admin", "bo"]
    expect it.ann.open_tab("/").texts(css(".rest-card .time")) == ["10:00"]

    wait(20m + 15s)
    expect tab.texts(cards) == ["ann", "10:00", "Mon 1 Mar, in 40 min"]
    expect tab.texts(css(".tile strong")) == ["Admin", "bo", "sue"]
  })
}

test "a call during the rest puts the time back, though it's on the next sheet" with scenarios {
  with_team(it => {
    it.call_out("03:00", "03:10")
    expect times_shown(it.admin) == ["ann Mon 14:10"]
    wait(5h)
    it.call_out("13:00", "13:30", day("2027-03-01"))
    expect times_shown(it.admin) == ["ann Tue 08:00"]
  })
}

test "a callout that doesn't delay anyone isn't shown" with scenarios {
  with_team(it => {
    wait(13h)
    it.call_out("20:00", "21:00", day("2027-03-01"))
    expect times_shown(it.admin).is_empty()
    it.call_out("21:00", "21:01", day("2027-03-01"))
    expect times_shown(it.admin) == ["ann Tue 08:01"]
  })
}

test "a call just after noon delays a team that starts in the afternoon" with scenarios {
  with_team(it => {
    (monday, terms) = (day("2027-03-01"), Terms { hourly_rate: 30, usual_start: at("14:00") })
    it.admin.send(Server.agreement.add_period(Period { first_night: saturday, terms }))
    wait(4h)
    it.call_out("12:10", "12:30", monday)
    expect times_shown(it.admin) == ["ann Mon 23:30"]
    wait(2h)
    it.call_out("14:30", "14:40", monday)
    expect times_shown(it.admin) == ["ann Tue 14:00"]
  })
}

test "the longest callout and the longest rest stay on the board to their end" with scenarios {
  with_team(it => {
    terms = Terms { hourly_rate: 30, rest_hours: 24 }
    it.admin.send(Server.agreement.add_period(Period { first_night: saturday, terms }))
    it.call_out("11:59", "03:59", saturday)
    wait(18h + 55m)
    expect times_shown(it.admin) == ["ann Tue 03:59"]
    wait(5m)
    expect times_shown(it.admin).is_empty()
  })
}

test "the board leaves out those who have left, and isn't for visitors" with scenarios {
  with_team(it => {
    it.call_out("03:00", "03:10")
    it.admin.send(Server.people.set_disabled(it.ann_id, true))
    expect times_shown(it.sue).is_empty()
    expect times_shown(each(anonymous(), it.ann)) fails e and e.kind is :signed_out
  })
}
