// When someone is due back, if weekends and holidays are days off.
import calls { Edit, Seen }
import test_tabs { BrowserTab, css }
import time
import server/scenarios { becomes_true, consistently, move_clock, wait }
import ../share/entries { Entry }
import ../share/holidays { Holiday }
import ../share/spans { Minute, Span }
import ../share/terms { RestHours, Terms }
import ./account { signed_in }
import ./agreement { Period, correct_terms, higher_rates, london, usual_period }
import ./calendar { shown }
import ./callouts
import ./clocks { at, day, zone_named }
import ./dated_night { DatedNight, night_of }
import ./main { play }
import ./night { Callout }
import ./nights
import ./old_stores { before_days_off, with_old_store }
import ./payroll
import ./people { invited }
import ./recoveries { recovery_of, shown_at }
import ./team { Team, expect_would_now_be, times_shown, with_team, with_terms }

const days_off = Terms { hourly_rate: 30, has_days_off: true }

fn night_on(date: Str, calls: [Text], agreed: Terms = days_off) -> DatedNight {
  DatedNight { ..night_of(date, calls), terms: agreed }
}

// Describes the first night's due-back time, with "late" if the board shows it during the rest.
fn due_after(nights: [DatedNight], listed: [Text] = []) -> Text {
  found = recovery_of(nights, listed.map(date => day(date))) else return "none"
  due = shown(zone_named("Europe/London"), found.due_back)
  "{due}{if found.is_put_off { ", put off" } else { "" }}{if found.is_late { ", late" } else { "" }}"
}

test "a usual start or a due-back time on a day off moves to the next working day's start" {
  (date, call, expected): (Str, Text, Str) = each(
    ("2026-11-13", "03:00-03:05", "Mon 2026-11-16 08:00, put off"),
    ("2026-11-13", "19:00-19:20", "Mon 2026-11-16 08:00, put off"),
    ("2026-11-21", "11:00-13:30", "Mon 2026-11-23 08:00, put off"),
    ("2026-11-09", "03:00-03:05", "Tue 2026-11-10 14:05, late"),
    ("2026-11-12", "10:00-12:59", "Fri 2026-11-13 23:59, late"),
    ("2026-11-12", "10:00-13:00", "Mon 2026-11-16 08:00, put off, late"),
    ("2026-11-15", "19:00-19:20", "Mon 2026-11-16 08:00"),
  )
  expect due_after([night_on(date, [call])]) == expected
}

test "days off don't cut short a rest that runs past the next working day's start" {
  expect due_after([night_on("2026-11-14", ["11:00-21:00"])]) == "Mon 2026-11-16 08:00"
  expect due_after([night_on("2026-11-14", ["11:00-21:01"])]) == "Mon 2026-11-16 08:01, late"
  expect due_after([night_on("2026-11-15", ["23:00-23:30"])]) == "Mon 2026-11-16 10:30, late"
}

test "a team that starts in the afternoon misses that day's start only on a working day" {
  (date, calls, expected): (Str, List<Text>, Str) = each(
    ("2026-11-15", ["12:30-13:00"], "Mon 2026-11-16 14:00, put off"),
    ("2026-11-15", ["12:30-13:00", "15:00-15:10"], "Mon 2026-11-16 14:00"),
    ("2026-11-13", ["12:30-13:00", "15:00-15:10"], "Mon 2026-11-16 14:00, put off, late"),
  )
  expect due_after([night_on(date, calls, Terms { ..days_off, usual_start: at("14:00") })])
    == expected
}

// In these two, the usual start and the end of the rest are both on working days.
test "a callout that runs into a day off counts, from its first minute on that day" {
  (agreed, listed): (Terms, List<Text>) = (Terms { ..days_off, rest_hours: 24 }, ["2026-11-11"])
  expect due_after([night_on("2026-11-09", ["11:00-00:00"], agreed)], listed)
    == "Thu 2026-11-12 00:00, late"
  expect due_after([night_on("2026-11-09", ["11:00-00:01"], agreed)], listed)
    == "Thu 2026-11-12 08:00, put off, late"
}

test "so does another night's callout on a day off, but only if it broke this rest" {
  listed: List<Text> = ["2026-11-11"]
  (monday, wednesday) =
    (night_on("2026-11-09", ["10:00-10:10"]), night_on("2026-11-11", ["13:30-14:00"]))
  tuesday = night_on("2026-11-10", ["20:00-20:10", "06:00-06:10"])
  expect due_after([copy monday, copy wednesday], listed) == "Tue 2026-11-10 21:10, late"
  expect due_after([monday, tuesday, wednesday], listed) == "Thu 2026-11-12 08:00, put off, late"
}

// ## The sheet

const why = "The next working day, as weekends and holidays are days off"

// Returns when the rest is complete, and when Ann is due back.
fn times_on(tab: BrowserTab) -> List<Text> { tab.texts(css(".figure"))[2..].list() }

fn add_holidays(it: Team, dates: [Str]) {
  for date in dates {
    it.admin.send(Server.agreement.add_holiday(Holiday { date: day(date), name: "Feast" }))
  }
}

test "the sheet gives a moved time in full and says why, and the drawing stops short of it"
    with scenarios, test_tabs {
  with_terms(days_off, it => {
    it.call_out("03:00", "03:05", day("2026-11-13"))
    tab = it.ann.open_tab(it.address(day("2026-11-13")))
    expect tab.texts(css(".figure")) == ["£60.00", "2 h", "Sat 14:05", "08:00 on Mon 16 Nov"]
    expect tab.is_visible(why) and tab.is_visible("Due back 08:00 on Mon 16 Nov →")
    expect tab.texts(css(".hour"))
      == ["02:00", "04:00", "06:00", "08:00", "10:00", "12:00", "14:00"]
    expect tab.count(css(".usual, .due")) == 0
  })
}

test "it says why when the day ended late and there's no callout" with scenarios, test_tabs {
  with_terms(days_off, it => {
    night = day("2026-11-13")
    _ = it.ann.send(Server.callouts.set_day_end(night, Edit.of(none, at("23:00"))))
    tab = it.ann.open_tab(it.address(night))
    expect tab.is_visible(why) and tab.texts(css(".figure")) == ["Sat 10:00", "08:00 on Mon 16 Nov"]

    add_holidays(it, ["2026-11-16"])
    tab.reload()
    expect tab.is_visible(why) and tab.texts(css(".figure")) == ["Sat 10:00", "08:00 on Tue 17 Nov"]
  })
}

// Enters a callout, and returns its sheet's times, their explanation and the drawing's marks.
fn sheet_after(it: Team, date: Str, start: Str, end: Str) -> List<Text> {
  it.call_out(start, end, day(date))
  tab = it.ann.open_tab(it.address(day(date)))
  times_on(tab) + tab.texts(css(".detail"))[3..] + tab.texts(css(".usual, .due, .due-later"))
}

test "the sheet's times, and the marks in its drawing, around a weekend" with scenarios, test_tabs {
  with_terms(days_off, it => {
    expect sheet_after(it, "2026-11-09", "03:00", "03:05")
      == ["Tue 14:05", "Tue 14:05", "6 h 5 min later than usual", "Usual start", "Due back 14:05"]
    expect sheet_after(it, "2026-11-13", "19:00", "19:20")
      == ["Sat 06:20", "08:00 on Mon 16 Nov", why, "Due back 08:00 on Mon 16 Nov →"]
    expect sheet_after(it, "2026-11-21", "11:00", "13:30")
      == ["Mon 00:30", "08:00 on Mon 23 Nov", why, "Due back 08:00 on Mon 23 Nov →"]
    expect sheet_after(it, "2026-11-26", "10:00", "13:30")
      == ["Sat 00:30", "08:00 on Mon 30 Nov", why, "Usual start", "Due back 08:00 on Mon 30 Nov →"]
    expect sheet_after(it, "2026-11-28", "11:00", "20:50")
      == ["Mon 07:50", "08:00 on Mon 30 Nov", why, "Due back 08:00 on Mon 30 Nov"]
    expect sheet_after(it, "2026-12-05", "11:00", "23:00")
      == ["Mon 10:00", "Mon 10:00", "2 h later than usual", "Usual start", "Due back 10:00"]
  })
}

test "any sheet that draws a due-back time explains it, and names days off just if they moved it" (
  evening: Weekday,
  has_days_off: Bool,
  day_ended: HalfHour?,
  called: HalfHour?,
  is_supervisor: Bool,
) with scenarios, test_tabs {
  set_time_limit(5m)
  with_terms(Terms { ..days_off, has_days_off }, it => {
    date = first_day.plus_days(evening) else first_day
    if day_ended.map(half_hours => at("00:00").plus(30m * half_hours)) is some(end) {
      _ = it.ann.send(Server.callouts.set_day_end(date, Edit.of(none, end)))
    }

    if called.map(half_hours => at("00:00").plus(30m * half_hours)) is some(start) {
      it.ann.send(Server.callouts.add(date, Entry { start, end: start.plus(10m) }))
    }

    reader = if is_supervisor { it.sue } else { it.ann }
    tab = reader.open_tab(it.address(date))
    reasons = tab.texts(css(".detail")).filter(text => text == why or text.contains("usual"))
    expect reasons.size == tab.count(css(".due, .due-later"))
    expect reasons.has(why) == (it.sheet(date).recovery?.is_put_off == true)
  })
}

test "a team that starts in the afternoon is due on Monday afternoon" with scenarios, test_tabs {
  with_terms(Terms { ..days_off, usual_start: at("14:00") }, it => {
    it.call_out("12:30", "13:00", day("2026-11-15"))
    expect times_on(it.ann.open_tab(it.address(day("2026-11-15"))))
      == ["Mon 00:00", "14:00 on Mon 16 Nov"]
  })
}

test "an accepted night goes by the holidays as they're listed now, and pays the same"
    with scenarios, test_tabs {
  with_terms(days_off, it => {
    night = day("2026-12-24")
    add_holidays(it, ["2026-12-25", "2026-12-28"])
    it.call_out("23:00", "23:30", night)
    tab = it.ann.open_tab(it.address(night))
    expect times_on(tab) == ["Fri 10:30", "08:00 on Tue 29 Dec"]
    it.send_and_accept(night)
    expect_would_now_be(it, night, none)

    add_holidays(it, ["2026-12-29", "2026-12-30", "2026-12-31", "2027-01-01"])
    expect becomes_true(15s, () => times_on(tab)[1] == "08:00 on Mon 4 Jan 2027")
    expect_would_now_be(it, night, none)

    feast = Holiday { date: day("2026-12-25"), name: "Feast" }
    it.admin.send(Server.agreement.remove_holiday(Seen.of(feast)))
    tab.reload()
    expect tab.texts(css(".figure")) == ["£60.00", "2 h", "Fri 10:30", "Fri 10:30"]
    expect_would_now_be(it, night, none)
  })
}

test "the usual start is on the team's clocks after they change" with scenarios {
  with_terms(days_off, it => {
    it.call_out("03:00", "03:05", day("2026-10-23"))
    night = it.sheet(day("2026-10-23"))
    expect night.put_off_to == "08:00 on Mon 26 Oct"
    expect night.recovery?.due_back == spans.minute_of(day("2026-10-26").start_of_day() + 8h)
  })
}

// ## The board

// Sets the clock, enters a callout, and returns what Bo's board then shows.
fn board_after(team: Team, date: Str, start: Str, end: Str, now: Str) -> List<Text> {
  team.at(now).call_out(start, end, day(date))
  times_shown(invited("bo").0)
}

test "the board doesn't show someone as resting for a start on a day off" with scenarios {
  has_days_off = each(true, false)
  with_terms(Terms { ..days_off, has_days_off }, it => {
    expect board_after(it, "2026-11-13", "03:00", "03:05", "2026-11-14T09:00:00Z")
      == if has_days_off { [] } else { ["ann Sat 14:05"] }
  })
}

test "it does for a start on a working day" with scenarios {
  (date, start, end, now, expected) = each(
    ("2026-11-09", "03:00", "03:05", "2026-11-10T09:00:00Z", "ann Tue 14:05"),
    ("2026-11-12", "10:00", "13:30", "2026-11-13T14:00:00Z", "ann Mon 08:00"),
    ("2026-11-14", "11:00", "21:30", "2026-11-15T22:00:00Z", "ann Mon 08:30"),
  )
  with_terms(days_off, it => {
    expect board_after(it, date, start, end, now) == [Text(expected)]
  })
}

test "an open board gives a time beyond two clock changes, until the rest is complete"
    with scenarios, test_tabs {
  with_terms(days_off, it => {
    for date in day("2027-03-02").through(day("2027-11-01")) {
      it.admin.send(Server.agreement.add_holiday(Holiday { date, name: "Shutdown" }))
    }

    wait(5h)
    it.call_out("10:00", "13:30")
    (tab, cards) = (invited("bo").0.open_tab("/due-back"), css(".rest-card p"))
    expect tab.texts(cards)[..2] == ["ann", "08:00"]
    expect tab.texts(cards)[2].starts_with("Tue 2 Nov, in ")
    expect it.sheet().put_off_to == "08:00 on Tue 2 Nov"

    move_clock(10h + 25m)
    expect consistently(2m, () => tab.count(cards) == 3)
    expect becomes_true(5m, () => tab.is_visible("Nobody is resting late."))
  })
}

test "each night goes by its own terms, and the board by the latest time" with scenarios {
  with_team(team => {
    (friday, saturday) = (day("2026-11-13"), day("2026-11-14"))
    it = team.at("2026-11-14T13:30:00Z")
    it.admin.send(Server.agreement.add_period(Period { first_night: saturday, terms: days_off }))
    it.call_out("03:00", "03:05", friday)
    expect times_shown(it.sue) == ["ann Sat 14:05"]
    it.call_out("13:00", "13:10", saturday)
    expect it.sheet(friday).put_off_to is none
    expect it.sheet(saturday).put_off_to == "08:00 on Mon 16 Nov"
    expect times_shown(it.sue) == ["ann Mon 08:00"]
  })
}

// ## The choice

const choice = "Weekends and holidays are days off"

test "saved terms have no days off until an admin says so, and an accepted night keeps its own"
    with scenarios, test_tabs {
  with_old_store(before_days_off, it => {
    (first, second, bo) = (day("2026-11-13"), day("2026-11-20"), signed_in("bo"))
    november = Server.payroll.of_month(first.year_month())
    (paid, reader) = (it.sue.send(november), bo.open_tab("/agreement"))
    expect paid?.entries.size == 1
    expect reader.has_text(css(".days-off"), "Weekends and holidays aren't days off")

    turn_on = Edit.of(usual_period.terms, days_off)
    for other in [bo, copy it.sue] {
      expect not other.open_tab("/agreement").is_visible("Edit the terms from Thu 1 Jan 2026")
      expect other.send(Server.agreement.change_terms(usual_period.first_night, turn_on)) fails e
        and e.kind is :forbidden
    }

    office = it.admin.open_tab("/agreement")
    office.click("Edit the terms from Thu 1 Jan 2026")
    office.click(choice)
    office.click("Save")
    expect becomes_true(15s, () => reader.has_text(css(".days-off"), choice))

    expect times_on(it.ann.open_tab(it.address(first))) == ["Sat 14:05", "Sat 14:05"]
    expect_would_now_be(it, first, none)
    expect times_on(it.ann.open_tab(it.address(second))) == ["Sat 14:05", "08:00 on Mon 23 Nov"]
    expect it.sue.send(november) == paid
  })
}

test "the first terms start without days off, and later ones start from the latest"
    with scenarios, test_tabs {
  play(() => {
    admin = signed_in("admin")
    admin.send(Server.agreement.set_workplace(Seen.of(none), london))
    office = admin.open_tab("/agreement")
    office.click("Add terms")
    expect not office.is_checked(choice)
    office.type("Hourly rate", "30")
    office.click(choice)
    office.click("Save")
    office.click("Add terms")
    office.type("First night", "2027-04-01")
    office.click("Save")
    expect admin.send(Server.agreement.current()).periods.map(it => it.terms)
      == [days_off, days_off]
  })
}

test "the choice changes no block, pay or payroll line, and neither marks nor stops a night"
    with scenarios {
  was_on = each(true, false)
  with_terms(Terms { ..higher_rates, has_days_off: was_on }, it => {
    (accepted, waiting) = (day("2026-12-18"), day("2026-12-24"))
    add_holidays(it, ["2026-12-25"])
    for date in [accepted, waiting] {
      it.call_out("23:00", "23:30", date)
      it.step(:send, date)
    }

    it.step(:accept, accepted)
    (mine, payroll_call) = (Server.nights.mine(), Server.payroll.of_month(none))
    (rows, paid, kept) = (it.ann.send(mine).rows, it.sue.send(payroll_call), it.sheet(accepted))
    accepting = it.step_call(:accept, waiting)
    correct_terms(it.admin, Terms { ..higher_rates, has_days_off: not was_on })

    expect it.ann.send(mine).rows == rows and it.sue.send(payroll_call) == paid
    expect it.sheet(accepted) == kept and (kept.put_off_to is not none) == was_on
    expect (it.sheet(waiting).put_off_to is none) == was_on
    expect it.sue.send(accepting) succeeds
  })
}

// ## A plain model
// It's written from the ticket, and counts in half hours from Monday 2 November 2026, when London
// keeps to UTC.

const first_day = day("2026-11-02")

type Weekday = Int where 0 <= it < 7
type HalfHour = Int where 0 <= it < 48
type Length = Int where 1 <= it <= 32
type Rest = Int where 2 <= it <= 48

// A call begins so long after its night's noon.
data Call { start: HalfHour, length: Length }

data Week { usual: HalfHour, rest: Rest, has_days_off: Bool, is_holiday: [Bool; 12] }

fn Week.is_off(self, half_hour: Int) -> Bool {
  days = half_hour / 48
  @has_days_off and (days % 7 >= 5 or @is_holiday.get(days) == true)
}

// Walks on to the first usual start from here that isn't on a day off.
fn Week.working_start(self, from: Int) -> Int {
  var start = from
  while start % 48 != @usual or @is_off(start) { start += 1 }
  start
}

fn minute_of(half_hour: Int) -> Minute {
  spans.minute_of(first_day.start_of_day()) + 30 * half_hour
}

fn Week.night(self, evening: Int, jobs: [Span]) -> DatedNight {
  var dated = night_on("{first_day.plus_days(evening) else first_day}", [], Terms {
    hourly_rate: 30,
    rest_hours: RestHours.units(50 * @rest),
    usual_start: at("00:00").plus(30m * @usual),
    has_days_off: @has_days_off,
  })

  for job in jobs {
    work = Span { from: minute_of(job.from), to: minute_of(job.to) }
    dated.saved.callouts.push(Callout { id: 0, work })
  }

  dated
}

fn Call.on(self, evening: Int) -> Span {
  from = 48 * evening + 24 + @start
  Span { from, to: from + @length }
}

test "a night's due-back time, and whether the board shows it, match the model" (
  week: Week,
  evening: Weekday,
  calls: [Call; 2],
  next_nights: [Call?; 2],
) {
  own = calls.map(call => call.on(evening))
  var nights: List<DatedNight> = [week.night(evening, own)], jobs = copy own
  for i, call in next_nights {
    job = call?.on(evening + i + 1) else continue
    nights.push(week.night(evening + i + 1, [job]))
    jobs.push(job)
  }

  var rest_from = own.map(job => job.to).max() else 0
  while jobs.any(job => job.from < rest_from + week.rest and rest_from < job.to) { rest_from += 1 }
  (rested, same_day) = (rest_from + week.rest, 48 * evening + week.usual)
  usual = if own.all(job => job.from <= same_day) { same_day } else { same_day + 48 }

  var due = max(rested, usual)
  for half_hour in 0..rest_from {
    if week.is_off(half_hour) and jobs.any(job => job.has(half_hour)) {
      due = max(due, week.working_start(half_hour))
    }
  }

  due = max(due, week.working_start(usual))
  if week.is_off(due) { due = week.working_start(due) }
  misses_a_start = week.working_start(usual) < rested
    or (not week.is_off(same_day) and own.any(job => job.from <= same_day < job.to + week.rest))

  var listed = List<time.Date>()
  for days, is_listed in week.is_holiday {
    if is_listed { listed.push(first_day.plus_days(days) else first_day) }
  }

  found = recovery_of(nights, listed) else panic("there's work")
  expect found.due_back == minute_of(due) and found.is_late == misses_a_start
  expect found.is_put_off == (due != max(rested, usual))
  if misses_a_start {
    expect (shown_at(nights, minute_of(rested) - 1, listed) else 0) >= found.due_back
  }
}
