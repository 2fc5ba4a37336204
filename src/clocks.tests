import tzdata
import ../share/entries { Entry, Note }

pub fn day(text: Str) -> time.Date { time.Date.parse(text) else panic("that isn't a date") }

pub fn at(text: Str) -> time.TimeOfDay {
  time.TimeOfDay.parse(text) else panic("that isn't a time")
}

pub fn entry(start: Str, end: Str, note: Note = "") -> Entry {
  Entry { start: at(start), end: at(end), note }
}

pub fn zone_named(name: Str) -> Zone { tzdata.load(name) else panic("that isn't a zone") }

fn london(date: Str) -> NightClock { for_night(zone_named("Europe/London"), day(date)) }

fn described(start: Str, end: Str) -> Text {
  clock = london("2027-02-28")
  work = entry(start, end).work(clock)
  "{clock.label_with_day(work.from)} to {clock.label_with_day(work.to)}"
}

test "a night runs from noon to noon, and a callout may cross midnight or its end" {
  expect described("12:00", "12:01") == "Sun 12:00 to Sun 12:01"
  expect described("23:40", "00:20") == "Sun 23:40 to Mon 00:20"
  expect described("02:00", "02:30") == "Mon 02:00 to Mon 02:30"
  expect described("11:59", "13:00") == "Mon 11:59 to Mon 13:00"
}

test "times that are equal or swapped are refused" {
  expect described("02:10", "02:10") fails e and e.message.contains("at least a minute")
  expect described("02:30", "02:10") fails e and e.message.contains("over 16 hours")
  expect described("18:00", "10:00") == "Sun 18:00 to Mon 10:00"
  expect described("18:00", "10:01") fails _
}

test "the hour that the clocks skip isn't worked" {
  spring = london("2027-03-27")
  expect entry("00:30", "02:30").work(spring).minutes() == 60
  expect each(entry("01:30", "02:30"), entry("00:30", "01:30")).work(spring) fails e
    and e.message.contains("skipped that time")
}

test "the hour that the clocks repeat can be worked twice" {
  autumn = london("2026-10-24")
  expect entry("00:30", "02:30").work(autumn).minutes() == 180
  expect entry("01:50", "01:10").work(autumn).minutes() == 20
  expect entry("01:10", "01:20").work(autumn).minutes() == 10
  expect Entry { ..entry("01:10", "01:20"), ends_second_time: true }.work(autumn).minutes() == 70
  expect Entry { ..entry("01:10", "01:20"), starts_second_time: true }.work(autumn).minutes() == 10
  expect Entry { ..entry("01:10", "02:00"), starts_second_time: true }.work(autumn).minutes() == 50
}

test "a callout that's opened in the form and saved again is unchanged" {
  clock = london(each("2027-02-28", "2027-03-27", "2026-10-23", "2026-10-24"))
  opens = entry("12:00", "12:01").work(clock).from
  for from in opens..clock.closes() by 20 {
    for minutes in 20..=960 by 20 {
      work = spans.Span { from, to: from + minutes }
      expect Entry.of(work, "", clock).work(clock) == work
    }
  }
}

test "the night that's under way changes at noon where the team is" {
  noon_in_auckland = day("2027-02-28").start_of_day() + 23h
  expect current(zone_named("Pacific/Auckland"), noon_in_auckland - 1s).date == day("2027-02-28")
  expect current(zone_named("Pacific/Auckland"), noon_in_auckland).date == day("2027-03-01")
}

// `State.invariants` would refuse a callout that began before one of an earlier night.
test "in every zone, a night ends as the next begins, even when the clocks change" {
  set_time_limit(2m)
  for name in tzdata.names() {
    team_zone = zone_named(name)
    var since = day("2026-01-01").start_of_day()
    for _ in 0..6 {
      since = team_zone.next_change(since) else break
      for days_before in 0..=3 {
        evening = since - 24h * days_before
        (clock, next) =
          (for_night(team_zone, time.date(evening)), for_night(team_zone, time.date(evening + 24h)))
        expect entry("11:59", "12:00").work(clock).to == entry("12:00", "12:01").work(next).from
      }
    }
  }
}

// The rule against accepting early trusts `is_over`, so this asks the time zone itself.
test "in every zone, a night is over just when the clocks have reached the next day's noon" {
  set_time_limit(2m)
  for name in tzdata.names() {
    team_zone = zone_named(name)
    var since = day("2026-01-01").start_of_day()
    for _ in 0..4 {
      for days_before in 0..=3 {
        date = time.date(since - 24h * days_before)
        noon = Moment.from_seconds(for_night(team_zone, date).closes() * 60)
        expect team_zone.format("%Y-%m-%d %H:%M", noon) == "{date.plus_days(1) else date} 12:00"
        expect is_over(team_zone, date, noon) and not is_over(team_zone, date, noon - 1ms)
      }

      since = team_zone.next_change(since) else break
    }
  }
}

// The buttons of My nights go by these two dates, so this asks the time zone itself.
test "in every zone, last night ended at the latest noon, and tonight began then" {
  set_time_limit(2m)
  for name in tzdata.names() {
    team_zone = zone_named(name)
    var since = day("2026-01-01").start_of_day()
    for _ in 0..4 {
      for half_hours in -48..=96 {
        now = since + 30m * half_hours
        (clock, minute, local) =
          (current(team_zone, now), spans.minute_of(now), team_zone.to_local(now))
        latest_noon = local.date.plus_days(if local.time.hour < 12 { -1 } else { 0 })
        expect clock.night_at(minute) == latest_noon
        expect clock.night_before(minute).plus_days(1) == latest_noon
      }

      since = team_zone.next_change(since) else break
    }
  }
}
