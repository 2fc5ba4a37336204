// Entering one's own callouts.
import calls { Edit, Seen }
import time
import server/backend { Now, User }
import ../share/entries { Entry }
import ../share/spans { Minute }
import ./access
import ./claims
import ./diary { Diary }
import ./night { Callout, Night }
import ./reckoning
import ./state { State }

const max_callouts = 50

export mutation add(user: User, edit db: State, now: Now, date: time.Date, entry: Entry) {
  opened = diary.open(db, user, user.id, date, now)
  var saved = night_to_edit(db, user, date)
  if saved.callouts.size >= max_callouts {
    fail calls.invalid("A night can have at most {max_callouts} callouts.")
  }

  id = (saved.callouts.map(callout => callout.id).max() else 0) + 1
  saved.callouts.push(checked_callout(opened, id, entry, now))
  db.save_night(user.id, date, saved)
}

export mutation change(
  user: User,
  edit db: State,
  now: Now,
  date: time.Date,
  id: Int,
  entry: Edit<Entry>,
) -> Entry {
  opened = diary.open(db, user, user.id, date, now)
  var saved = night_to_edit(db, user, date)
  position = position_of(saved, id)
  typed = entry.over(saved.callouts[position].entry(opened.night().clock))
  changed = checked_callout(opened, id, typed, now)
  saved.callouts[position] = changed
  db.save_night(user.id, date, saved)
  changed.entry(opened.night().clock)
}

export mutation remove(
  user: User,
  edit db: State,
  now: Now,
  date: time.Date,
  id: Int,
  seen: Seen<Entry>,
) {
  opened = diary.open(db, user, user.id, date, now)
  var saved = night_to_edit(db, user, date)
  removed = saved.callouts.remove(position_of(saved, id))
  seen.check_unchanged(removed.entry(opened.night().clock))
  db.save_night(user.id, date, saved)
}

export mutation set_day_end(
  user: User,
  edit db: State,
  now: Now,
  date: time.Date,
  end: Edit<time.TimeOfDay?>,
) -> time.TimeOfDay? {
  opened = diary.open(db, user, user.id, date, now)
  var saved = night_to_edit(db, user, date)
  clock = opened.night().clock
  typed = end.over(saved.day_ended.map(minute => clock.time_at(minute)))

  // If the clocks showed that time twice, the later one is safer for rest.
  saved.day_ended =
    typed.map(it => entries.minute_showing(clock, clock.reading_of(it), is_second_time: true))
  if saved.day_ended is some(ended) { check_has_passed(opened, ended, now) }
  db.save_night(user.id, date, saved)
  saved.day_ended.map(minute => clock.time_at(minute))
}

fn night_to_edit(db: State, user: User, date: time.Date) -> Night {
  saved = access.saved_night(db, user, user.id, date)
  if not saved.status.is_open() { fail calls.invalid(claims.too_late(saved.status)) }
  saved
}

fn position_of(saved: Night, id: Int) -> Size {
  saved.callouts.find_where(callout => callout.id == id)
    else fail calls.not_found("That callout has been removed.")
}

fn checked_callout(opened: Diary, id: Int, entry: Entry, now: Moment) -> Callout {
  clock = opened.night().clock
  work = entry.work(clock)
  check_has_passed(opened, work.to, now)
  if opened.night().saved.callouts.any(other => other.id != id and other.work == work) {
    fail calls.invalid("You've already entered a callout with those times.")
  }

  paid_from = reckoning.next_awarded_minute(opened.nights, opened.position)
  if work.to > paid_from {
    fail calls.invalid(
      "The next night has been accepted, and already pays you from {clock.label(paid_from)}."
    )
  }

  Callout { id, work, note: entry.note }
}

fn check_has_passed(opened: Diary, minute: Minute, now: Moment) {
  if minute > spans.minute_of(now) {
    fail calls.invalid(
      "It isn't {opened.night().clock.label_with_day(minute)} yet. Check the time and the night."
    )
  }
}
