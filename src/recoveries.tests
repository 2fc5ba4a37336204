import time
import ../share/terms { RestHours }
import ./calendar { listing }
import ./clocks { at, zone_named }
import ./dated_night { night_of }
import ./night { Callout }

pub fn recovery_of(nights: [DatedNight], listed: [time.Date] = []) -> Recovery? {
  dates = listing(listed)
  after_night(nights[0], nights, Calendar {
    team_zone: zone_named("Europe/London"),
    holidays: dates,
  })
}

pub fn shown_at(nights: [DatedNight], now: Minute, listed: [time.Date] = []) -> Minute? {
  dates = listing(listed)
  late_start(nights, Calendar { team_zone: zone_named("Europe/London"), holidays: dates }, now)
}

// Describes the first night's rest.
fn rest_of(nights: [DatedNight]) -> Text {
  (clock, found) = (nights[0].clock, recovery_of(nights) else return "none")
  "rested {clock.label_with_day(found.rest.to)}, due {clock.label_with_day(found.due_back)}"
}

test "rest runs from the end of the work, however long its paid block is" {
  var sunday = night_of("2027-02-28", ["02:00-02:10"])
  sunday.terms.minimum_minutes = each(1, 120, 720)
  expect rest_of([sunday]) == "rested Mon 13:10, due Mon 13:10"
}

test "someone who is rested early is due at the usual time" {
  expect rest_of([night_of("2027-02-28", ["19:00-19:30"])]) == "rested Mon 06:30, due Mon 08:00"
  expect rest_of([night_of("2027-02-28", [])]) == "none"
}

test "a rest before a callout counts only if that's agreed, and the day's end is known" {
  var sunday = night_of("2027-02-28", ["05:00-05:30"])
  sunday.terms.earlier_rest_counts = true
  expect rest_of([copy sunday]) == "rested Mon 16:30, due Mon 16:30"
  sunday.saved.day_ended = sunday.clock.reading_of(at("17:00"))
  expect rest_of([copy sunday]) == "rested Mon 04:00, due Mon 08:00"
  sunday.terms.earlier_rest_counts = false
  expect rest_of([sunday]) == "rested Mon 16:30, due Mon 16:30"
}

test "a callout after noon breaks the rest from the night before" {
  nights = [night_of("2027-02-27", ["03:00-03:30"]), night_of("2027-02-28", ["13:00-13:10"])]
  expect rest_of(nights) == "rested Mon 00:10, due Mon 00:10"
}

test "so does the end of the next day's work, even in the rest's last minute" {
  (ended, expected) = each(("14:30", "rested Mon 01:30"), ("14:31", "rested Sun 14:30"))
  var sunday = night_of("2027-02-28", [])
  sunday.saved.day_ended = sunday.clock.reading_of(at(ended))
  expect rest_of([night_of("2027-02-27", ["03:00-03:30"]), sunday]).starts_with(expected)
}

test "colleagues are given a time until the very minute that the rest is over" {
  sunday = night_of("2027-02-28", ["02:00-02:10"])
  rested = sunday.clock.next_day_at(at("13:10"))
  expect shown_at([copy sunday], rested - 1) == rested
  expect shown_at([sunday], rested) is none
  expect shown_at([], rested) is none
}

test "a rest has its full length when the clocks change" {
  expect rest_of([night_of("2027-03-27", ["23:00-23:30"])]) == "rested Sun 11:30, due Sun 11:30"
  expect rest_of([night_of("2026-10-24", ["23:00-23:30"])]) == "rested Sun 09:30, due Sun 09:30"
}

type HalfHour = Int where 0 <= it < 48
type Hours = Int where 1 <= it <= 24

// London keeps to UTC on these days, so this can find each day's start without the night's clock.
test "nobody is expected at a usual start that comes too soon after a call" (
  usual: HalfHour,
  calls: [HalfHour; 2],
  rest_hours: Hours,
) {
  var sunday = night_of("2027-02-28", [])
  sunday.terms.usual_start = at("00:00").plus(30m * usual)
  sunday.terms.rest_hours = RestHours.units(100 * rest_hours)
  midnight = spans.minute_of(sunday.clock.date.start_of_day())
  usual_starts = List.filled_by(3, days => midnight + 24 * 60 * days + 30 * usual)
  for call in calls.sorted() {
    from = midnight + 12 * 60 + 30 * call
    (to, rested) = (from + 10, from + 10 + 60 * rest_hours)
    sunday.saved.callouts.push(Callout { id: 0, work: Span { from, to } })

    next_start = usual_starts.first_where(start => start >= from) else panic("it's within a day")
    expected_by_colleagues = shown_at([copy sunday], now: to) else next_start
    for due in [expected_by_colleagues, recovery_of([copy sunday])?.due_back else 0] {
      expect rested <= due <= max(rested, next_start)
    }
  }
}
