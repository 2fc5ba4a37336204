import tzdata
import ./clocks { at, day, zone_named }

pub fn listing(dates: [time.Date]) -> store.Table<time.Date, HolidayName> {
  var listed = store.Table<time.Date, HolidayName>()
  for date in dates { listed.put(date, "Feast") }
  listed
}

fn minute_at(when: Str) -> Minute {
  spans.minute_of(time.parse(when) else panic("that isn't a time"))
}

// Asks the time zone itself what the clocks show.
pub fn shown(team_zone: Zone, minute: Minute) -> Text {
  team_zone.format("%a %Y-%m-%d %H:%M", Moment.from_seconds(minute * 60))
}

fn put_off_in(zone_name: Str, when: Str, dates: [time.Date] = [], usual: Str = "08:00") -> Text {
  listed = listing(dates)
  days = Calendar { team_zone: zone_named(zone_name), holidays: listed }
  shown(days.team_zone, days.put_off(minute_at(when), at(usual)))
}

test "a weekend runs from midnight to midnight on the team's clocks" {
  expect put_off_in("Asia/Tokyo", "2026-11-13T23:59:00+09:00") == "Fri 2026-11-13 23:59"
  expect put_off_in("Asia/Tokyo", "2026-11-14T00:00:00+09:00") == "Mon 2026-11-16 08:00"
  expect put_off_in("Asia/Tokyo", "2026-11-15T23:59:00+09:00") == "Mon 2026-11-16 08:00"
  expect put_off_in("Asia/Tokyo", "2026-11-16T00:00:00+09:00") == "Mon 2026-11-16 00:00"
}

test "holidays join on to each other, and to weekends" {
  dates = ["2026-12-23", "2026-12-25", "2026-12-26", "2026-12-28"].map(day)
  expect put_off_in("Europe/London", "2026-12-23T03:00:00Z", dates) == "Thu 2026-12-24 08:00"
  expect put_off_in("Europe/London", "2026-12-25T03:00:00Z", dates) == "Tue 2026-12-29 08:00"
}

test "the next working day is found beyond any number of clock changes" {
  (last, expected) = each(
    ("2026-10-26", "Tue 2026-10-27 08:00"),
    ("2027-04-01", "Fri 2027-04-02 08:00"),
    ("2035-01-05", "Mon 2035-01-08 08:00"),
  )
  dates = day("2026-10-19").through(day(last))
  expect put_off_in("Europe/London", "2026-10-19T12:00:00Z", dates) == expected
}

// Samoa had no Friday 30 December 2011, and Dhaka's Friday 19 June 2009 ended at 23:00.
test "a start that the clocks skip doesn't land on a day off" {
  expect put_off_in("Pacific/Apia", "2011-12-29T12:00:00-10:00", [day("2011-12-29")])
    == "Mon 2012-01-02 08:00"
  expect put_off_in("Asia/Dhaka", "2009-06-18T12:00:00+06:00", [day("2009-06-18")], "23:30")
    == "Mon 2009-06-22 23:30"
}

test "in every zone, a weekend's first and last minutes lead to Monday's start as the clocks change" {
  set_time_limit(2m)
  no_holidays = listing([])
  for name in tzdata.names() {
    days = Calendar { team_zone: zone_named(name), holidays: no_holidays }
    var since = day("2026-01-01").start_of_day()
    for _ in 0..4 {
      monday = time.date(since + 72h).monday()
      (saturday, new_week) = (monday.plus_days(-2) else monday, days.team_zone.start_of_day(monday))
      first = spans.minute_of(days.team_zone.start_of_day(saturday))
      last = spans.minute_of(new_week) - 1
      for minute in [first, last] {
        expect shown(days.team_zone, days.put_off(minute, at("08:00"))) == "Mon {monday} 08:00"
      }

      for minute in [first - 1, last + 1] { expect days.put_off(minute, at("08:00")) == minute }
      since = days.team_zone.next_change(since) else break
    }
  }
}
