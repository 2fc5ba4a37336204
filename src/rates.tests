import tzdata
import zone { Zone }
import ../share/terms { Late }
import ./agreement { christmas, higher_rates }
import ./clocks { at, day, entry, zone_named }

pub fn london_tariff(date: Str, agreed: Terms = higher_rates) -> Tariff {
  clock = clocks.for_night(zone_named("Europe/London"), day(date))
  Tariff { terms: agreed, clock, holidays: [christmas] }
}

// Takes blocks such as "23:40-01:40".
pub fn blocks_at(clock: NightClock, times: [Text]) -> List<Span> {
  times.map(it => entry(it[..5], it[6..]).work(clock))
}

fn cut(date: Str, times: [Text], agreed: Terms = higher_rates) -> List<Text> {
  tariff = london_tariff(date, agreed)
  tariff.stretches(blocks_at(tariff.clock, times)).map(it => "{it.kind.name} {it.span.minutes()}")
}

test "late hours include their start and not their end, and may span midnight" {
  expect cut("2026-11-09", []).is_empty()
  expect cut("2026-11-09", ["21:59-06:01"]) == ["ordinary 1", "late 480", "ordinary 1"]
  evenings = Terms { ..higher_rates, late: Late { rate: 40, start: at("18:00"), end: at("00:00") } }
  expect cut("2026-11-09", ["17:59-00:01"], evenings) == ["ordinary 1", "late 360", "ordinary 1"]
}

test "Saturdays, Sundays and holidays run from midnight to midnight" {
  expect cut("2026-11-13", ["23:59-00:01"]) == ["late 1", "saturday 1"]
  expect cut("2026-11-14", ["23:59-00:01"]) == ["saturday 1", "sunday 1"]
  expect cut("2026-11-15", ["23:59-00:01"]) == ["sunday 1", "late 1"]
  expect cut("2026-12-24", ["23:59-00:01"]) == ["late 1", "holiday 1"]
  expect cut("2026-12-25", ["23:59-00:01"]) == ["holiday 1", "saturday 1"]
}

test "the highest rate wins, and between equal rates the later kind" {
  friday: List<Text> = ["05:00-07:00"]
  expect cut("2026-11-13", friday, Terms { ..higher_rates, saturday_rate: 40 }) == ["saturday 120"]
  expect cut("2026-11-13", friday, Terms { ..higher_rates, saturday_rate: each(30, 39.99) })
    == ["late 60", "saturday 60"]
  expect cut("2026-11-13", friday, Terms { hourly_rate: 30 }) == ["ordinary 120"]
}

test "blocks that touch keep their own stretches" {
  expect cut("2026-11-09", ["23:00-01:00", "01:00-03:00"]) == ["late 120", "late 120"]
}

// ## A plain model
// It's written from the ticket, and asks the time zone itself what the clocks showed each minute.

pub fn modeled_kind(
  minute: Minute,
  agreed: Terms,
  listed: [Holiday],
  team_zone: Zone,
) -> (RateKind, HourlyRate) {
  moment = Moment.from_seconds(minute * 60)
  (date, shown) = (team_zone.to_local(moment).date, at(team_zone.format("%H:%M", moment)))
  var applying: List<(RateKind, HourlyRate)> = [(:ordinary, agreed.hourly_rate)]
  if agreed.late is some(late) {
    (has_begun, has_ended) = (shown >= late.start, shown >= late.end)
    is_late = if late.start < late.end {
      has_begun and not has_ended
    } else {
      has_begun or not has_ended
    }

    if is_late { applying.push((:late, late.rate)) }
  }

  if date.weekday() == 6 and agreed.saturday_rate is some(rate) { applying.push((:saturday, rate)) }
  if date.weekday() == 7 and agreed.sunday_rate is some(rate) { applying.push((:sunday, rate)) }
  if listed.any(it => it.date == date) and agreed.holiday_rate is some(rate) {
    applying.push((:holiday, rate))
  }

  applying.sorted_by(((_, rate)) => rate)[applying.size - 1]
}

fn expect_as_modeled(tariff: Tariff, block: Span, team_zone: Zone) {
  var minute = block.from
  for stretch in tariff.stretches([block]) {
    expect stretch.span.from == minute
    while minute < stretch.span.to {
      expect (stretch.kind, stretch.rate)
        == modeled_kind(minute, tariff.terms, tariff.holidays, team_zone)
      minute += 1
    }
  }

  expect minute == block.to
}

// From noon until a 16-hour callout that began at the night's very end is over.
fn longest_block(clock: NightClock) -> Span {
  Span { from: clock.same_day_at(at("12:00")), to: clock.closes() + 16 * 60 }
}

type Extra = Int where 0 <= it < 3
type MinuteOfDay = Int where 0 <= it < 1440
type DayOfWeek = Int where 0 <= it < 7

// There are few extras, so that rates are often equal.
test "each minute is of the kind that the model gives it, in the weeks that the clocks change" (
  extras: [Extra?; 4],
  start: MinuteOfDay,
  length: MinuteOfDay,
  night: DayOfWeek,
  holiday: DayOfWeek,
) {
  set_time_limit(2m)
  team_zone = zone_named("Europe/London")
  week = day(each("2026-03-25", "2026-10-21")).start_of_day()
  chosen = extras.map(extra => extra.map(it => HourlyRate.units(3000 + it)))
  begins = at("00:00").plus(1m * start)
  late = chosen[0].map(rate => Late { rate, start: begins, end: begins.plus(1m * max(length, 1)) })
  tariff = Tariff {
    terms: Terms {
      hourly_rate: 30,
      late,
      saturday_rate: chosen[1],
      sunday_rate: chosen[2],
      holiday_rate: chosen[3],
    },
    clock: clocks.for_night(team_zone, time.date(week + 24h * night)),
    holidays: [Holiday { date: time.date(week + 24h * holiday), name: "Feast" }],
  }

  expect_as_modeled(tariff, longest_block(tariff.clock), team_zone)
}

// The proofs trust the night's clock. Some zones change theirs at midnight, or by half an hour.
test "in every zone, a minute is priced by what the clocks showed, even as they change" {
  set_time_limit(5m)
  agreed = Terms { ..higher_rates, late: Late { rate: 70, start: at("23:30"), end: at("01:45") } }
  for name in tzdata.names() {
    team_zone = zone_named(name)
    var since = day("2026-01-01").start_of_day()
    for _ in 0..2 {
      since = team_zone.next_change(since) else break
      change = spans.minute_of(since)
      for days_before in 0..=2 {
        clock = clocks.for_night(team_zone, time.date(since - 24h * days_before))
        reach = longest_block(clock)
        (from, to) = (max(reach.from, change - 150), min(reach.to, change + 150))
        if from < to {
          expect_as_modeled(Tariff { terms: agreed, clock }, Span { from, to }, team_zone)
        }
      }
    }
  }
}
