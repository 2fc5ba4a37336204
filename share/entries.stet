// A callout as it's typed, and the real time that that stands for.
import calls
import time
import ./night_clock { NightClock, Reading, minutes_a_day }
import ./spans { Minute, Span }

// A longer callout is far more likely to be one whose times were swapped.
const max_hours = 16

pub type Note = Text where it.char_count() <= 500, "Keep it to 500 characters."

pub data Entry {
  start: time.TimeOfDay,
  end: time.TimeOfDay,
  note: Note = "",
  // When the clocks go back, an hour comes twice. These say that its second coming is meant.
  starts_second_time: Bool = false,
  ends_second_time: Bool = false,
}

pub fn Entry.of(work: Span, note: Note, clock: NightClock) -> Entry {
  Entry {
    start: clock.time_at(work.from),
    end: clock.time_at(work.to),
    note,
    starts_second_time: clock.is_second_showing(work.from),
    ends_second_time: clock.is_second_showing(work.to),
  }
}

pub fn Entry.work(self, clock: NightClock) -> Span {
  from = minute_showing(clock, clock.reading_of(@start), @starts_second_time)
  end = @end_reading(clock)

  // A call from 01:50 to 01:10 lasts 20 minutes if the clocks go back during it.
  to = clock.minutes_showing(end - minutes_a_day).first_where(minute => minute > from)
    else minute_showing(clock, end, @ends_second_time or clock.is_second_showing(from))

  if to <= from {
    fail calls.invalid("A callout has to last for at least a minute.")
  }

  if to - from > max_hours * 60 {
    fail calls.invalid("That would be over {max_hours} hours. Check that it starts before it ends.")
  }

  Span { from, to }
}

// The end is the first such time from the start on, which may be in the next night.
fn Entry.end_reading(self, clock: NightClock) -> Reading {
  start = clock.reading_of(@start)
  start + (clock.reading_of(@end) - start).floor_mod(minutes_a_day)
}

pub fn Entry.end_repeats(self, clock: NightClock) -> Bool { clock.repeats(@end_reading(clock)) }

pub fn minute_showing(clock: NightClock, reading: Reading, is_second_time: Bool) -> Minute {
  minutes = clock.minutes_showing(reading)
  chosen = if is_second_time { minutes.last() } else { minutes.first() }
  chosen else fail calls.invalid("The clocks went forward that night, and skipped that time.")
}
