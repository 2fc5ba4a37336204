// What the team's clocks show around one night. The server makes this from the time zone and sends
// it to the page, so that they agree wherever the reader is.
import time
import ./spans { Minute, Span }
import ./words

pub const minutes_a_day = 24 * 60
const noon = 12 * 60

// A date and a time as the clocks show them, counted in minutes since 1970.
pub type Reading = Int

// An offset is how many minutes the clocks are ahead of UTC.
pub data ClockChange { at: Minute, offset: Int }
pub data NightClock { date: time.Date, offset: Int, change: ClockChange? = none }

pub fn NightClock.reading_at(self, minute: Minute) -> Reading {
  if @change is some(change) and minute >= change.at { return minute + change.offset }
  minute + @offset
}

// A night runs from noon to noon, so a time in the morning is on the day after its date.
pub fn NightClock.reading_of(self, of_day: time.TimeOfDay) -> Reading {
  since_noon = (of_day.hour * 60 + of_day.minute - noon).floor_mod(minutes_a_day)
  @date.day_number() * minutes_a_day + noon + since_noon
}

// There are none if the clocks skipped this reading, and two, in order, if they repeated it.
pub fn NightClock.minutes_showing(self, reading: Reading) -> List<Minute> {
  var candidates: List<Minute> = [reading - @offset]
  if @change is some(change) and change.offset != @offset {
    candidates.push(reading - change.offset)
  }

  candidates.filter(minute => @reading_at(minute) == reading)
}

pub fn NightClock.same_day_at(self, of_day: time.TimeOfDay) -> Minute {
  @first_showing(@date.day_number(), of_day)
}

pub fn NightClock.next_day_at(self, of_day: time.TimeOfDay) -> Minute {
  @first_showing(@date.day_number() + 1, of_day)
}

// If the clocks skip this time, that's when it would have come.
fn NightClock.first_showing(self, day_number: Int, of_day: time.TimeOfDay) -> Minute {
  reading = day_number * minutes_a_day + of_day.hour * 60 + of_day.minute
  @minutes_showing(reading).first() else (reading - @offset)
}

pub fn NightClock.closes(self) -> Minute {
  @next_day_at(time.TimeOfDay { hour: 12, minute: 0, second: 0, ms: 0 })
}

pub fn NightClock.repeats(self, reading: Reading) -> Bool { @minutes_showing(reading).size > 1 }

pub fn NightClock.is_second_showing(self, minute: Minute) -> Bool {
  @minutes_showing(@reading_at(minute)).first() != minute
}

pub fn NightClock.time_at(self, minute: Minute) -> time.TimeOfDay {
  time.time_of_day(Moment.from_seconds(@reading_at(minute) * 60))
}

pub fn NightClock.date_at(self, minute: Minute) -> time.Date { date_of(@reading_at(minute)) }

// Returns the date of the night that this minute is in.
pub fn NightClock.night_at(self, minute: Minute) -> time.Date {
  date_of(@reading_at(minute) - noon)
}

// Returns the date of the latest night that's over by this minute. It goes back a day on the
// clocks, since a night may not last 24 hours.
pub fn NightClock.night_before(self, minute: Minute) -> time.Date {
  date_of(@reading_at(minute) - noon - minutes_a_day)
}

fn date_of(reading: Reading) -> time.Date { time.date(Moment.from_seconds(reading * 60)) }

pub fn NightClock.label(self, minute: Minute) -> Text { words.clock_time(@time_at(minute)) }

pub fn NightClock.label_with_day(self, minute: Minute) -> Text {
  "{words.weekday(@date_at(minute))} {@label(minute)}"
}

pub fn NightClock.closing_label(self) -> Text {
  "{@label(@closes())} on {words.day(@date_at(@closes()))}"
}

pub fn NightClock.span_label(self, span: Span) -> Text { "{@label(span.from)}–{@label(span.to)}" }
