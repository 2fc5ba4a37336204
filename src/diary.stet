// A person's nights, opened at one of them.
part diary_lemmas

import calls
import time
import server/backend { User }
import ../share/spans { Minute, Span }
import ./access
import ./agreement
import ./clocks
import ./dated_night { DatedNight }
import ./earnings
import ./fit
import ./night { Callout, Night }
import ./pay
import ./state { State }

pub data Diary { nights: List<DatedNight>, position: Size } where position < nights.size

// If nothing is saved for that date, the diary gets a blank night there.
pub fn open(db: State, user: User, person_id: Str, date: time.Date, now: Moment) -> Diary {
  claim if succeeds {
    access.are_nights_of(db, person_id, result.nights) and result.night().clock.date == date
  }

  var nights = access.nights_of(db, user, person_id)
  position = nights.partition_point(dated => dated.clock.date < date)
  prove every i, dated in nights { (dated.clock.date < date) == (i < position) }
  if nights.get(position)?.clock.date != date {
    blank = blank_night(db, date, now)
    prove db.nights.row((person_id, date)) is none
    nights.insert(position, blank)
  }

  Diary { nights, position }
}

fn blank_night(db: State, date: time.Date, now: Moment) -> DatedNight {
  team_zone =
    agreement.team_zone(db) else fail calls.not_found("An admin hasn't set up the agreement yet.")
  if date > clocks.current(team_zone, now).date {
    fail calls.not_found("That night hasn't begun yet. A night runs from noon to noon.")
  }

  agreement.apply_to(db, team_zone, date, Night())
    else fail calls.not_found("The agreement has no terms for that night.")
}

pub fn Diary.night(self) -> read DatedNight { @nights[@position] }

pub fn Diary.blocks(self) -> List<Span> {
  claim result == earnings.blocks_by_night(@nights)[@position]
  claim if earnings.fit_together(@nights) { earnings.has_fair_blocks(result, @nights, @position) }

  // They come after all the work of earlier nights, so accepting them cuts none of that off.
  claim if earnings.fit_together(@nights) and @night().saved.award is none {
    every i in 0..@position {
      every callout in @nights[i].saved.callouts {
        every block in result { callout.work.to <= block.from }
      }
    }
  }

  paid = earnings.blocks_by_night(@nights)
  prove every i in 0..@position {
    every callout in @nights[i].saved.callouts { @nights[i].saved.works_in(callout.work.to - 1) }
  }

  paid[@position]
}

// Whether the person's pay would stay fair with `changed` in place of the night that's open.
pub spec fn Diary.stays_fair(self, changed: Night) -> Bool {
  opaque
  if earnings.fit_together(@nights) { fit.pay_is_fair<Int>(i => @night_after(changed, i)) }
}

pub spec fn Diary.night_after(self, changed: Night, position: Int) -> Night {
  if position == @position { changed } else { earnings.saved_at(@nights, position) }
}

// Saves `changed` in place of the night that's open.
pub fn Diary.save(self, edit db: State, person_id: Str, changed: Night) {
  proved require access.are_nights_of(db, person_id, @nights), @stays_fair(changed)
  spec key = (person_id, @night().clock.date)
  claim db.nights.differs_only_at((old db).nights, key)
  claim identical(db.night_on(person_id, key.1), changed)
  claim if db.nights.row(key) is some(row) { row.owner == person_id }
  claim if (old db).is_valid() { db.all_pay_is_fair() }

  spec before = db
  db.save_night(person_id, @night().clock.date, changed)
  proof @fair_save(changed, person_id, before, db)
}
