// The team's days off, for terms that have them: Saturdays, Sundays and the listed holidays.
import time
import zone { Zone }
import server/store
import ../share/holidays { HolidayName }
import ../share/spans { Minute }
import ./clocks

// A run of days off can be of any length, so this has all the holidays, and the zone itself.
pub data Calendar { team_zone: Zone, holidays: read store.Table<time.Date, HolidayName> }

pub fn Calendar.is_day_off(self, date: time.Date) -> Bool {
  date.weekday() >= 6 or @holidays.has(date)
}

pub fn Calendar.date_at(self, minute: Minute) -> time.Date {
  clocks.around(@team_zone, minute).date_at(minute)
}

pub fn Calendar.is_off_at(self, minute: Minute) -> Bool { @is_day_off(@date_at(minute)) }

// Returns the usual start on the next working day if this minute is on a day off, and otherwise
// the minute itself.
pub fn Calendar.put_off(self, minute: Minute, usual_start: time.TimeOfDay) -> Minute {
  var due = minute, date = @date_at(minute)

  // This only goes round again if the clocks skip that start, and land on another day off.
  while @is_off_at(due) {
    date = @next_working_day(date)
    due = max(due, @start_on(date, usual_start))
  }

  due
}

fn Calendar.next_working_day(self, after: time.Date) -> time.Date {
  var date = after
  loop {
    date = date.plus_days(1) else panic("there's a working day before the year 10000")
    if not @is_day_off(date) { return date }
  }
}

fn Calendar.start_on(self, date: time.Date, usual_start: time.TimeOfDay) -> Minute {
  clocks.for_night(@team_zone, date).same_day_at(usual_start)
}
