// A person's nights, opened at one of them.
import calls
import time
import server/backend { User }
import ../share/spans { Span }
import ./access
import ./agreement
import ./clocks
import ./night { Night }
import ./reckoning { DatedNight }
import ./state { State }

pub data Diary { nights: List<DatedNight>, position: Size } where position < nights.size

// If nothing is saved for that date, the diary gets a blank night there.
pub fn open(db: State, user: User, person_id: Str, date: time.Date, now: Moment) -> Diary {
  claim if succeeds {
    access.are_nights_of(db, person_id, result.nights) and result.night().clock.date == date
  }

  var nights = access.nights_of(db, user, person_id)
  position = nights.partition_point(dated => dated.clock.date < date)
  prove every i, dated in nights { (dated.clock.date < date) == (i < position) }
  if nights.get(position)?.clock.date != date {
    blank = blank_night(db, date, now)
    prove db.nights.row((person_id, date)) is none
    nights.insert(position, blank)
  }

  Diary { nights, position }
}

fn blank_night(db: State, date: time.Date, now: Moment) -> DatedNight {
  team_zone =
    agreement.team_zone(db) else fail calls.not_found("An admin hasn't set up the agreement yet.")
  if date > clocks.current(team_zone, now).date {
    fail calls.not_found("That night hasn't begun yet. A night runs from noon to noon.")
  }

  agreement.apply_to(db, team_zone, date, Night())
    else fail calls.not_found("The agreement has no terms for that night.")
}

pub fn Diary.night(self) -> read DatedNight { @nights[@position] }

pub fn Diary.blocks(self) -> List<Span> { reckoning.blocks_by_night(@nights)[@position] }
