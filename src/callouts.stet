// Entering one's own callouts.
import calls { Edit, Seen }
import time
import server/backend { Now, User }
import server/private_rows
import ../share/entries { Entry }
import ../share/spans { Minute }
import ./access
import ./diary { Diary }
import ./earnings
import ./night { Callout, inside }
import ./night_rules
import ./state { State }

const max_callouts = 50

export mutation add(user: User, edit db: State, now: Now, date: time.Date, entry: Entry) {
  opened = diary.open(db, user, user.id, date, now)
  var callouts = opened.night().saved.callouts
  if callouts.size >= max_callouts {
    fail calls.invalid("A night can have at most {max_callouts} callouts.")
  }

  id = (callouts.map(callout => callout.id).max() else 0) + 1
  callouts.push(checked_callout(opened, id, entry, now))
  save(edit db, user, opened, callouts, opened.night().saved.day_ended)
}

export mutation change(
  user: User,
  edit db: State,
  now: Now,
  date: time.Date,
  id: Int,
  entry: Edit<Entry>,
) -> Entry {
  opened = diary.open(db, user, user.id, date, now)
  var callouts = opened.night().saved.callouts
  position = position_of(callouts, id)
  typed = entry.over(callouts[position].entry(opened.night().clock))
  changed = checked_callout(opened, id, typed, now)
  callouts[position] = changed
  save(edit db, user, opened, callouts, opened.night().saved.day_ended)
  changed.entry(opened.night().clock)
}

export mutation remove(
  user: User,
  edit db: State,
  now: Now,
  date: time.Date,
  id: Int,
  seen: Seen<Entry>,
) {
  opened = diary.open(db, user, user.id, date, now)
  var callouts = opened.night().saved.callouts
  removed = callouts.remove(position_of(callouts, id))
  seen.check_unchanged(removed.entry(opened.night().clock))
  save(edit db, user, opened, callouts, opened.night().saved.day_ended)
}

export mutation set_day_end(
  user: User,
  edit db: State,
  now: Now,
  date: time.Date,
  end: Edit<time.TimeOfDay?>,
) -> time.TimeOfDay? {
  opened = diary.open(db, user, user.id, date, now)
  (clock, saved) = (opened.night().clock, opened.night().saved)
  typed = end.over(saved.day_ended.map(minute => clock.time_at(minute)))

  // If the clocks showed that time twice, the later one is safer for rest.
  ended = typed.map(it => entries.minute_showing(clock, clock.reading_of(it), is_second_time: true))
  if ended is some(minute) { check_has_passed(opened, minute, now) }
  save(edit db, user, opened, saved.callouts, ended)
  ended.map(minute => clock.time_at(minute))
}

fn save(
  edit db: State,
  user: User,
  opened: Diary,
  take callouts: List<Callout>,
  day_ended: Minute?,
) {
  proved require access.are_nights_of(db, user.id, opened.nights)
  proved require every callout in callouts { opened.has_room_for(callout) }
  spec key = (user.id, opened.night().clock.date)
  spec reader = private_rows.read_as(user.id)
  claim if succeeds {
    night_rules.allows(
      :claimant,
      inside((old db).nights.row(key), reader),
      inside(db.nights.row(key), reader),
    )
  }

  claim if succeeds { db.night_on(user.id, key.1).award is none }
  claim if succeeds {
    (before, after) = ((old db).night_on(user.id, key.1), db.night_on(user.id, key.1))
    after.status == before.status and after.history.size == before.history.size
  }

  claim if succeeds and (old db).is_valid() { db.all_pay_is_fair() }

  saved = access.saved_night(db, user, user.id, opened.night().clock.date)
  changed = saved.with_work(callouts, day_ended)
  proof opened.fair_edit(changed)
  opened.save(edit db, user.id, changed)
}

fn position_of(callouts: [Callout], id: Int) -> Size {
  callouts.find_where(callout => callout.id == id)
    else fail calls.not_found("That callout has been removed.")
}

fn checked_callout(opened: Diary, id: Int, entry: Entry, now: Moment) -> Callout {
  claim if succeeds { opened.has_room_for(result) }

  clock = opened.night().clock
  work = entry.work(clock)
  check_has_passed(opened, work.to, now)
  if opened.night().saved.callouts.any(other => other.id != id and other.work == work) {
    fail calls.invalid("You've already entered a callout with those times.")
  }

  paid_from = earnings.next_awarded_minute(opened.nights, opened.position)
  if work.to > paid_from {
    fail calls.invalid(
      "The next night already pays you from {clock.label(paid_from)}. Ask your supervisor to reopen it, and then enter this callout in full."
    )
  }

  Callout { id, work, note: entry.note }
}

fn check_has_passed(opened: Diary, minute: Minute, now: Moment) {
  if minute > spans.minute_of(now) {
    fail calls.invalid(
      "It isn't {opened.night().clock.label_with_day(minute)} yet. Check the time and the night."
    )
  }
}
