// Finds the rate that each paid minute earns.
import time
import ../share/holidays { Holiday }
import ../share/night_clock { NightClock, Reading, minutes_a_day }
import ../share/spans { Minute, Span }
import ../share/terms { HourlyRate, RateKind, Terms }

// All that one night's rates depend on.
pub data Tariff { terms: Terms, clock: NightClock, holidays: List<Holiday> = [] }

// Paid time that's all of one kind.
pub data Stretch { span: Span, kind: RateKind, rate: HourlyRate }

// Cuts the blocks wherever the kind of rate changes.
pub fn Tariff.stretches(self, blocks: [Span]) -> List<Stretch> {
  claim @prices_each_minute(blocks, result)
  claim result.sum(it => it.span.to - it.span.from) == blocks.sum(block => block.to - block.from)

  // Nobody earns less for a minute than they would with no higher rates.
  claim every stretch in result { stretch.rate >= @terms.hourly_rate }

  var found = List<Stretch>()
  for at, block in blocks {
    invariant @prices_each_minute(blocks[..at], found)
    invariant found.sum(it => it.span.to - it.span.from) == blocks[..at].sum(it => it.to - it.from)

    found.append(@stretches_of(block))
  }

  found
}

fn Tariff.stretches_of(self, block: Span) -> List<Stretch> {
  claim cover_once(result, block.from, block.to) and every it in result { @is_right(it) }

  var found = List<Stretch>(), from = block.from
  while from < block.to {
    invariant from <= block.to and (found.last()?.span.to else block.from) == from
    invariant cover_once(found, block.from, from) and every it in found { @is_right(it) }

    (kind, rate) = @highest_rate(from)
    to = min(@next_boundary(from), block.to)
    var stretch = Stretch { span: Span { from, to }, kind, rate }
    if found.last()?.kind == kind { stretch.span.from = found.remove(found.size - 1).span.from }
    found.push(stretch)
    from = to
  }

  found
}

fn Tariff.highest_rate(self, minute: Minute) -> (RateKind, HourlyRate) {
  claim @earns(minute, result.0, result.1)

  reading = @clock.reading_at(minute)
  var highest = (RateKind.ordinary, @terms.hourly_rate)
  for kind in RateKind.all {
    if @terms.rate_of(kind) is some(rate) and rate >= highest.1 and @is_in(kind, reading) {
      highest = (kind, rate)
    }
  }

  highest
}

fn Tariff.is_in(self, kind: RateKind, reading: Reading) -> Bool {
  day_number = reading.floor_div(minutes_a_day)
  match kind {
    :ordinary => true
    :late =>
      @terms.late is some(late) and wait_for(late.end, reading) < wait_for(late.start, reading)
    :saturday => day_number.floor_mod(7) == 2  // Day 0 was a Thursday.
    :sunday => day_number.floor_mod(7) == 3
    :holiday => @holidays.any(holiday => holiday.date.day_number() == day_number)
  }
}

// Returns the next minute at which a day or the late hours begin or end, or the clocks change.
fn Tariff.next_boundary(self, minute: Minute) -> Minute {
  claim result > minute and every later in minute..result {
    every kind: RateKind { @rate_applying(kind, later) == @rate_applying(kind, minute) }
  }

  reading = @clock.reading_at(minute)
  var wait = minutes_a_day - reading.floor_mod(minutes_a_day)
  if @terms.late is some(late) {
    wait = min(wait, min(wait_for(late.start, reading), wait_for(late.end, reading)))
  }

  if @clock.change is some(change) and change.at > minute { wait = min(wait, change.at - minute) }
  minute + wait
}

// Returns the minutes until the clocks next show this time, which is a whole day if they do now.
fn wait_for(of_day: time.TimeOfDay, reading: Reading) -> Int {
  minutes_a_day - (reading - of_day.hour * 60 - of_day.minute).floor_mod(minutes_a_day)
}

// Whether any of these stretches earns the holiday rate on that holiday's date.
pub fn Tariff.pays_for(self, holiday: Holiday, priced: [Stretch]) -> Bool {
  for stretch in priced {
    if stretch.kind is not :holiday { continue }
    var minute = stretch.span.from
    while minute < stretch.span.to {
      if @clock.date_at(minute) == holiday.date { return true }
      minute = @next_boundary(minute)
    }
  }

  false
}

// ## What the agreement says
// These are for claims, so the code above mustn't share their sums.

// Each paid minute is priced once and no other is, at the highest rate that applies to it.
pub spec fn Tariff.prices_each_minute(self, blocks: [Span], priced: [Stretch]) -> Bool {
  is_once = every minute: Minute {
    priced.count(it => it.span.has(minute)) == blocks.count(block => block.has(minute))
  }

  is_once and every stretch in priced { @is_right(stretch) }
}

// The choice of days off makes no difference to what any minute earns.
pub proof fn days_off_change_no_rate(tariff: Tariff, blocks: [Span], priced: [Stretch]) {
  spec chosen = Terms { ..tariff.terms, has_days_off: not tariff.terms.has_days_off }
  claim tariff.prices_each_minute(blocks, priced)
    == Tariff { ..tariff, terms: chosen }.prices_each_minute(blocks, priced)
}

spec fn cover_once(priced: [Stretch], from: Minute, to: Minute) -> Bool {
  priced.sum(it => it.span.to - it.span.from) == to - from and every minute: Minute {
    priced.count(it => it.span.has(minute)) == if from <= minute < to { 1 } else { 0 }
  }
}

spec fn Tariff.is_right(self, stretch: Stretch) -> Bool {
  every minute in stretch.span.from..stretch.span.to { @earns(minute, stretch.kind, stretch.rate) }
}

// Between equal rates, a minute counts as the later kind.
spec fn Tariff.earns(self, minute: Minute, kind: RateKind, rate: HourlyRate) -> Bool {
  @rate_applying(kind, minute) == rate and every other: RateKind {
    if @rate_applying(other, minute) is some(its_rate) {
      its_rate < rate or (its_rate == rate and Int(other) <= Int(kind))
    }
  }
}

spec fn Tariff.rate_applying(self, kind: RateKind, minute: Minute) -> HourlyRate? {
  shown = minute
    + if @clock.change is some(change) and minute >= change.at {
      change.offset
    } else {
      @clock.offset
    }

  (day_number, of_day) = (shown.floor_div(1440), shown.floor_mod(1440))
  weekday = (day_number + 3).floor_mod(7) + 1  // from 1 for Monday
  match kind {
    :ordinary => @terms.hourly_rate
    :late if @terms.late is some(late) and is_between(of_day, late.start, late.end) => late.rate
    :saturday if weekday == 6 => @terms.saturday_rate
    :sunday if weekday == 7 => @terms.sunday_rate
    :holiday if (any it in @holidays { it.date.day_number() == day_number }) => @terms.holiday_rate
    else => none
  }
}

spec fn is_between(of_day: Int, start: time.TimeOfDay, end: time.TimeOfDay) -> Bool {
  (from, to) = (start.hour * 60 + start.minute, end.hour * 60 + end.minute)
  if from < to { from <= of_day < to } else { from <= of_day or of_day < to }
}
