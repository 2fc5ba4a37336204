// Works out the rest after each of a person's nights, and when they're due back. Another night's
// work can break a rest, so these functions take the nights around it too.
import ../share/spans { Minute, Span }
import ./calendar { Calendar }
import ./dated_night { DatedNight }
import ./night { Night }
import ./rest

pub data Recovery {
  rest: Span,
  usual_start: Minute,  // on a working day
  due_back: Minute,
  is_late: Bool,     // The night keeps them from a usual start.
  is_put_off: Bool,  // Days off have moved the due-back time.
}

// Returns the rest that follows this night, or none if it had no work.
fn rest_after(dated: DatedNight, nights: [DatedNight]) -> Span? {
  proved require any it in nights { identical(it, dated) }
  claim (result is none) == (dated.saved.callouts.is_empty() and dated.saved.day_ended is none)
  claim if result is some(found) {
    found.to - found.from == dated.terms.rest_minutes() and can_rest_from(dated, found.from, nights)
  }

  // It's the first such rest.
  claim if result is some(found) {
    every start: Minute {
      if start < found.from { not can_rest_from(dated, start, nights) }
    }
  }

  // It begins in the minute that some actual work ends.
  claim if result is some(found) {
    work_ends_at(dated.saved, found.from) or any it in nights { work_ends_at(it.saved, found.from) }
  }

  work = nights.flat_map(it => it.saved.all_work())
  rest.first_unbroken(work, try earliest_rest(dated), dated.terms.rest_minutes())
}

// If they haven't said when their day ended, the time before a callout isn't known to be rest.
fn earliest_rest(dated: DatedNight) -> Minute? {
  if dated.terms.earlier_rest_counts and dated.saved.day_ended is some(end) { return end }
  dated.saved.all_work().map(job => job.to).max()
}

// Returns that rest, and when they're due back after it.
pub fn after_night(dated: DatedNight, nights: [DatedNight], days: Calendar) -> Recovery? {
  proved require any it in nights { identical(it, dated) }
  claim (result is none) == (dated.saved.callouts.is_empty() and dated.saved.day_ended is none)

  // Nobody is due back until they've had the agreed rest, unbroken by the work of any night.
  claim if result is some(found) {
    rest_after(dated, nights) == found.rest
      and found.rest.to - found.rest.from == dated.terms.rest_minutes()
      and can_rest_from(dated, found.rest.from, nights)
      and found.due_back >= max(found.rest.to, found.usual_start)
  }

  // Nobody is due back on a day off, or has a usual start to miss on one.
  claim if result is some(found) and dated.terms.has_days_off {
    not days.is_off_at(found.due_back) and not days.is_off_at(found.usual_start)
  }

  // Only days off keep them away any longer.
  claim if result is some(found) {
    ready = max(found.rest.to, found.usual_start)
    if dated.terms.has_days_off {
      called = days.last_minute_off(calls_to_recover_from(dated, nights, found.rest)) else ready
      found.due_back == put_off(dated, days, max(ready, put_off(dated, days, called)))
    } else {
      found.due_back == ready and not found.is_put_off
    }
  }

  // The usual start is the next day's, unless all the work began by that time on the night's date.
  claim if result is some(found) {
    same_day = dated.clock.same_day_at(dated.terms.usual_start)
    works_later = any job in dated.saved.all_work() { job.from > same_day }
    start = if works_later { dated.clock.next_day_at(dated.terms.usual_start) } else { same_day }
    found.usual_start
        == (if dated.terms.has_days_off { put_off(dated, days, start) } else { start })
      and found.is_put_off == (found.due_back != max(found.rest.to, start))
  }

  claim if result is some(found) {
    same_day = dated.clock.same_day_at(dated.terms.usual_start)
    misses_same_day = not (dated.terms.has_days_off and days.is_off_at(same_day))
      and any job in dated.saved.all_work() {
        job.from <= same_day < job.to + dated.terms.rest_minutes()
      }

    found.is_late == (found.rest.to > found.usual_start or misses_same_day)
  }

  unbroken = try rest_after(dated, nights)
  next_start = next_usual_start(dated)
  usual_start = put_off(dated, days, next_start)
  due_back = past_days_off(dated, nights, days, unbroken, max(unbroken.to, usual_start))
  Recovery {
    rest: unbroken,
    usual_start,
    due_back,
    is_late: unbroken.to > usual_start or misses_same_day_start(dated, days),
    is_put_off: due_back != max(unbroken.to, next_start),
  }
}

// A night begins at noon, so for a team that starts after that, a call can come before work.
fn next_usual_start(dated: DatedNight) -> Minute {
  same_day = dated.clock.same_day_at(dated.terms.usual_start)
  if dated.saved.all_work().all(job => job.from <= same_day) { return same_day }
  dated.clock.next_day_at(dated.terms.usual_start)
}

// Whether a job, or the rest that it earns, covers the usual start on the night's own date.
fn misses_same_day_start(dated: DatedNight, days: Calendar) -> Bool {
  start = dated.clock.same_day_at(dated.terms.usual_start)
  dated.saved.all_work().any(job => job.from <= start < job.to + dated.terms.rest_minutes())
    and not (dated.terms.has_days_off and days.is_off_at(start))
}

// Someone who was called out on a day off, or is ready on one, waits for the next working day.
fn past_days_off(
  dated: DatedNight,
  nights: [DatedNight],
  days: Calendar,
  unbroken: Span,
  ready: Minute,
) -> Minute {
  if not dated.terms.has_days_off { return ready }
  called = days.last_minute_off(calls_to_recover_from(dated, nights, unbroken)) else ready
  put_off(dated, days, max(ready, put_off(dated, days, called)))
}

fn put_off(dated: DatedNight, days: Calendar, minute: Minute) -> Minute {
  if dated.terms.has_days_off { days.put_off(minute, dated.terms.usual_start) } else { minute }
}

// Returns this night's callouts, and any other night's that broke its rest.
fn calls_to_recover_from(dated: DatedNight, nights: [DatedNight], unbroken: Span) -> List<Span> {
  claim every callout in dated.saved.callouts { result.has(callout.work) }

  earliest = earliest_rest(dated) else return []
  all_calls = nights.flat_map(it => it.saved.callout_work())
  dated.saved.callout_work() + all_calls.filter(job => earliest < job.to <= unbroken.from)
}

// Returns when the person is due back, if a rest that isn't over yet is making them start late.
pub fn late_start(nights: [DatedNight], days: Calendar, now: Minute) -> Minute? {
  // Colleagues get a time only while a rest is keeping the person away past their usual start.
  claim (result is not none) == any dated in nights {
    after_night(dated, nights, days) is some(found) and found.is_late and found.rest.to > now
  }

  // It's still to come, and is the latest that any of their sheets gives.
  claim if result is some(shown) {
    shown > now
      and (any dated in nights { after_night(dated, nights, days)?.due_back == shown })
      and every dated in nights {
        if after_night(dated, nights, days) is some(found) { found.due_back <= shown }
      }
  }

  // Nobody is expected before they've rested from each night's work, even if no time is shown.
  claim every dated in nights {
    if not dated.saved.callouts.is_empty() or dated.saved.day_ended is not none {
      expected = result else max(now, after_night(dated, nights, days)?.usual_start else now)
      any start: Minute {
        can_rest_from(dated, start, nights) and start + dated.terms.rest_minutes() <= expected
      }
    }
  }

  by_night = nights.map(dated => after_night(dated, nights, days))
  prove every i, dated in nights { by_night[i] == after_night(dated, nights, days) }
  if not by_night.any(it => it is some(found) and found.is_late and found.rest.to > now) {
    return none
  }

  by_night.filter_map(it => it?.due_back).max()
}

// ## What the agreement says

// A night's rest comes after all of its work. It may only come before a callout if the terms say
// so, and the end of the day's work is known.
spec fn can_rest_from(dated: DatedNight, start: Int, nights: [DatedNight]) -> Bool {
  may_precede_callouts = dated.terms.earlier_rest_counts and dated.saved.day_ended is not none
  (if dated.saved.day_ended is some(end) { end <= start })
    and (may_precede_callouts or every callout in dated.saved.callouts { callout.work.to <= start })
    and every it in nights {
      has_no_work(it.saved, start, start + dated.terms.rest_minutes())
    }
}

spec fn has_no_work(saved: Night, from: Int, to: Int) -> Bool {
  (if saved.day_ended is some(end) { end <= from or to < end })
    and every callout in saved.callouts { callout.work.to <= from or to <= callout.work.from }
}

spec fn work_ends_at(saved: Night, minute: Minute) -> Bool {
  saved.day_ended == minute or any callout in saved.callouts { callout.work.to == minute }
}
