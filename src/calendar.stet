// The team's days off, for terms that have them: Saturdays, Sundays and the listed holidays.
import time
import zone { Zone }
import server/store
import ../share/holidays { HolidayName }
import ../share/spans { Minute, Span }
import ./clocks

// A run of days off can be of any length, so this has all the holidays, and the zone itself.
pub data Calendar { team_zone: Zone, holidays: read store.Table<time.Date, HolidayName> }

pub fn Calendar.is_day_off(self, date: time.Date) -> Bool {
  // The sums and their claims both call this, so only its own claim would notice a mistake in it.
  // Day 2 was a Saturday.
  claim result == (date.day_number().floor_mod(7) is 2 | 3 or @holidays.row(date) is not none)

  date.weekday() >= 6 or @holidays.has(date)
}

pub fn Calendar.date_at(self, minute: Minute) -> time.Date {
  clocks.around(@team_zone, minute).date_at(minute)
}

pub fn Calendar.is_off_at(self, minute: Minute) -> Bool { @is_day_off(@date_at(minute)) }

// A callout is shorter than a day, so its first and last minutes are on all the dates that it
// touches.
pub fn Calendar.last_minute_off(self, calls: [Span]) -> Minute? {
  claim if result is some(last) {
    @is_off_at(last) and any call in calls { last == call.from or last == call.to - 1 }
  }

  claim every call in calls {
    (if @is_off_at(call.from) { result is some(last) and call.from <= last })
      and if @is_off_at(call.to - 1) { result is some(last) and call.to - 1 <= last }
  }

  ends = calls.map(call => call.from) + calls.map(call => call.to - 1)
  ends.filter(minute => @is_off_at(minute)).max()
}

// Returns the usual start on the next working day if this minute is on a day off, and otherwise
// the minute itself.
pub fn Calendar.put_off(self, minute: Minute, usual_start: time.TimeOfDay) -> Minute {
  claim result >= minute and not @is_off_at(result)
  claim if @is_off_at(minute) {
    start = @start_on(@next_working_day(@date_at(minute)), usual_start)
    result >= start and if start > minute and not @is_off_at(start) { result == start }
  } else {
    result == minute
  }

  var due = minute, date = @date_at(minute)

  // This only goes round again if the clocks skip that start, and land on another day off.
  spec start = @start_on(@next_working_day(date), usual_start)
  while @is_off_at(due) {
    invariant due >= minute
    invariant (due == minute and date == @date_at(minute))
      or (@is_off_at(minute)
        and due >= start
        and if start > minute and not @is_off_at(start) { due == start })

    date = @next_working_day(date)
    due = max(due, @start_on(date, usual_start))
  }

  due
}

fn Calendar.next_working_day(self, after: time.Date) -> time.Date {
  claim result.day_number() > after.day_number() and not @is_day_off(result)
  claim every between: time.Date {
    if after.day_number() < between.day_number() < result.day_number() { @is_day_off(between) }
  }

  var date = after
  loop {
    invariant date.day_number() >= after.day_number() and every between: time.Date {
      if after.day_number() < between.day_number() <= date.day_number() { @is_day_off(between) }
    }

    date = date.plus_days(1) else panic("there's a working day before the year 10000")
    if not @is_day_off(date) { return date }
  }
}

fn Calendar.start_on(self, date: time.Date, usual_start: time.TimeOfDay) -> Minute {
  clocks.for_night(@team_zone, date).same_day_at(usual_start)
}
