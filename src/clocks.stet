// The team's clocks, from the time zone database.
import time
import zone { Zone }
import ../share/night_clock { ClockChange, NightClock }
import ../share/spans { Minute }

// The clock is right from the day before this night until the second change after that.
pub fn for_night(team_zone: Zone, date: time.Date) -> NightClock {
  day_before = date.start_of_day() - 24h
  change = team_zone.next_change(day_before).map(moment => ClockChange {
    at: spans.minute_of(moment),
    offset: offset_at(team_zone, moment),
  })

  NightClock { date, offset: offset_at(team_zone, day_before), change }
}

// Returns a clock that's right at this minute, however far that is from any night.
pub fn around(team_zone: Zone, minute: Minute) -> NightClock {
  for_night(team_zone, time.date(Moment.from_seconds(minute * 60)))
}

// Returns the clock of the night that's under way.
pub fn current(team_zone: Zone, now: Moment) -> NightClock {
  for_night(team_zone, for_night(team_zone, time.date(now)).night_at(spans.minute_of(now)))
}

// A night is over from noon on the day after its date.
pub fn is_over(team_zone: Zone, date: time.Date, now: Moment) -> Bool {
  for_night(team_zone, date).closes() <= spans.minute_of(now)
}

fn offset_at(team_zone: Zone, moment: Moment) -> Int { team_zone.offset_at(moment).seconds / 60 }
