// Works out pay and rest across one person's nights, since a block or a rest can run on into the
// next one. These functions take the nights in order of date.
part reckoning_lemmas

import ../share/holidays { Holiday }
import ../share/night_clock { NightClock }
import ../share/spans { Minute, Span }
import ../share/terms { RateKind, Terms }
import ./breakdown { Breakdown }
import ./calendar { Calendar }
import ./fit
import ./night { Night }
import ./pay { Unpaid }
import ./rates { Tariff }
import ./rest

// `terms` are the award's if it has one, and otherwise the agreement's for its date.
pub data DatedNight { clock: NightClock, terms: Terms, saved: Night }
  where saved.award is none or saved.award?.terms == terms

// Returns each night's paid blocks.
pub fn blocks_by_night(nights: [DatedNight]) -> List<List<Span>> {
  claim result.size == nights.size

  // An accepted night keeps its blocks, and any other shares no minute with any of the rest.
  claim every i in 0..nights.size {
    if nights[i].saved.award is some(award) { result[i] == award.blocks }
  }

  claim are_in_order(result, nights)

  // A night that isn't accepted gets all that its callouts earn, and no more.
  claim every i in 0..nights.size {
    if nights[i].saved.award is none {
      has_fair_blocks(result[i], nights, i) and misses_no_work(result, nights, i)
    }
  }

  // Those blocks depend on the other nights only by where their pay ends and begins.
  claim every i in 0..nights.size {
    if nights[i].saved.award is none { fills_the_gap(result, nights, i) }
  }

  // So every minute that the person worked is paid, and every block has the length that it's owed,
  // whichever of their nights are accepted.
  claim if fit_together(nights) {
    every i in 0..nights.size {
      is_all_paid(result, nights, i) and has_fair_blocks(result[i], nights, i)
    }
  }

  var paid = List<List<Span>>(), paid_until = Int.min_value()
  for at, dated in nights {
    invariant paid.size == at and are_in_order(paid, nights)
    invariant every i in 0..at {
      every block in paid[i] { block.to <= paid_until }
    }

    invariant every i in 0..at {
      if nights[i].saved.award is some(award) {
        paid[i] == award.blocks
      } else {
        every later in i + 1..nights.size {
          come_before(paid[i], nights[later].saved.awarded_blocks())
        }
      }
    }

    invariant paid_until == Int.min_value() or any i in 0..at {
      any block in paid[i] { block.to == paid_until }
    }

    invariant every i in 0..at {
      if nights[i].saved.award is none { has_fair_blocks(paid[i], nights, i) }
    }

    invariant every i in 0..at {
      if nights[i].saved.award is none { misses_no_work(paid, nights, i) }
    }

    invariant every i in 0..at {
      if nights[i].saved.award is none { fills_the_gap(paid, nights, i) }
    }

    blocks = dated.saved.award?.blocks else {
      unpaid = Unpaid { from: paid_until, to: next_awarded_minute(nights, at) }
      pay.blocks(dated.saved.callout_work(), dated.terms.minimum_minutes, unpaid)
    }

    paid_until = max(paid_until, blocks.map(block => block.to).max() else paid_until)
    paid.push(blocks)
  }

  proof fitting_nights_are_paid(nights, paid)
  paid
}

// If a person's nights are accepted in order, the next has the blocks that it had while none was
// accepted. So those are the blocks to price, for what an accepted night would now be.
pub proof fn accepting_in_order_changes_no_block(
  afresh: [DatedNight],
  nights: [DatedNight],
  next: Size,
) {
  require next < nights.size, nights.size == afresh.size
  require every dated in afresh { dated.saved.award is none }
  require every i in 0..next { nights[i].saved.award?.blocks == blocks_by_night(afresh)[i] }
  require every i in next..nights.size { nights[i].saved.award is none }
  require identical(nights[next].saved.callouts, afresh[next].saved.callouts)
  require nights[next].terms == afresh[next].terms
  claim blocks_by_night(nights)[next] == blocks_by_night(afresh)[next]
}

spec fn fills_the_gap(paid: [List<Span>], nights: [DatedNight], position: Size) -> Bool {
  dated = nights.get(position) else return false
  (work, to) = (dated.saved.callout_work(), next_awarded_minute(nights, position))
  position < paid.size and any from: Minute {
    is_last_end(from, paid, position)
      and paid[position] == pay.blocks(work, dated.terms.minimum_minutes, Unpaid { from, to })
  }
}

// Whether the pay of the first `count` nights ends at this minute.
spec fn is_last_end(end: Minute, paid: [List<Span>], count: Size) -> Bool {
  if count > paid.size { return false }
  is_after_all = every i in 0..count {
    every block in paid[i] { block.to <= end }
  }

  is_reached = any i in 0..count {
    any block in paid[i] { block.to == end }
  }

  is_after_all and (is_reached or end == Int.min_value())
}

// Each minute of the night's work is in one of its own blocks, or in an earlier night's.
pub spec fn is_all_paid(paid: [List<Span>], nights: [DatedNight], position: Int) -> Bool {
  0 <= position < min(paid.size, nights.size) and every minute: Minute {
    if nights[position].saved.works_in(minute) {
      any i in 0..=position {
        any block in paid[i] { block.has(minute) }
      }
    }
  }
}

pub spec fn fit_together(nights: [DatedNight]) -> Bool {
  fit.fit_together<Int>(i => saved_at(nights, i))
}

pub spec fn saved_at(nights: [DatedNight], position: Int) -> Night {
  nights.get(position)?.saved else Night()
}

spec fn come_before(blocks: [Span], others: [Span]) -> Bool {
  every block in blocks {
    every other in others { block.to <= other.from }
  }
}

// `State.invariants` covers two nights that are both accepted.
spec fn are_in_order(paid: [List<Span>], nights: [DatedNight]) -> Bool {
  every later in 0..min(paid.size, nights.size) {
    every i in 0..later {
      if nights[i].saved.award is none or nights[later].saved.award is none {
        come_before(paid[i], paid[later])
      }
    }
  }
}

// A block only falls short of its minimum if a later night's accepted pay begins there.
pub spec fn has_fair_blocks(blocks: [Span], nights: [DatedNight], position: Int) -> Bool {
  dated = nights.get(position) else return false
  (work, minimum) = (dated.saved.callout_work(), dated.terms.minimum_minutes)
  pay.are_earned(blocks, work, minimum) and every block in blocks {
    if pay.is_cut_short(block, work, minimum) {
      any later in position + 1..nights.size { nights[later].saved.pays_from(block.to) }
    }
  }
}

// The night pays each minute of its work, between the pay of the nights before it and the accepted
// pay of those after it.
spec fn misses_no_work(paid: [List<Span>], nights: [DatedNight], position: Int) -> Bool {
  0 <= position < min(paid.size, nights.size) and every minute: Minute {
    if nights[position].saved.works_in(minute) {
      (any block in paid[position] { block.has(minute) })
        or (any i in 0..position {
          any block in paid[i] { minute < block.to }
        })
        or any later in position + 1..nights.size {
          any block in nights[later].saved.awarded_blocks() { block.from <= minute }
        }
    }
  }
}

// Returns the first minute that's paid by an accepted night after the one at `position`.
pub fn next_awarded_minute(nights: [DatedNight], position: Size) -> Minute {
  claim every later in position + 1..nights.size {
    every block in nights[later].saved.awarded_blocks() { result <= block.from }
  }

  claim result == Int.max_value()
    or any later in position + 1..nights.size { nights[later].saved.pays_from(result) }

  var first = Int.max_value()
  for later in position + 1..nights.size {
    first =
      min(first, nights[later].saved.awarded_blocks().map(block => block.from).min() else first)
  }

  first
}

pub fn DatedNight.tariff(self, take listed: List<Holiday>) -> Tariff {
  Tariff { terms: @terms, clock: @clock, holidays: listed }
}

pub fn DatedNight.pay_for(self, blocks: [Span], listed: List<Holiday>) -> Breakdown {
  // What's shown for an accepted night is what payroll was told, whatever the holidays are now.
  claim if @saved.award is some(award) {
    result.parts.amount() == award.amount and every kind in RateKind.all {
      result.parts.get(kind).minutes == night.accepted_minutes(award, kind)
        and result.parts.get(kind).amount.units == night.accepted_hundredths(award, kind)
    }
  } else {
    @tariff(listed).prices_each_minute(blocks, result.stretches) and result.adds_up(blocks)
  }

  @saved.award?.breakdown() else breakdown.price(@tariff(listed), blocks)
}

pub data Recovery {
  rest: Span,
  usual_start: Minute,  // on a working day
  due_back: Minute,
  is_late: Bool,     // The night keeps them from a usual start.
  is_put_off: Bool,  // Days off have moved the due-back time.
}

// Returns the rest that follows this night, or none if it had no work.
fn DatedNight.rest_after(self, nights: [DatedNight]) -> Span? {
  proved require any dated in nights { identical(dated, self) }
  claim (result is none) == (@saved.callouts.is_empty() and @saved.day_ended is none)
  claim if result is some(found) {
    found.to - found.from == @terms.rest_minutes() and @can_rest_from(found.from, nights)
  }

  // It's the first such rest.
  claim if result is some(found) {
    every start: Minute {
      if start < found.from { not @can_rest_from(start, nights) }
    }
  }

  // It begins in the minute that some actual work ends.
  claim if result is some(found) {
    work_ends_at(@saved, found.from)
      or any dated in nights { work_ends_at(dated.saved, found.from) }
  }

  work = nights.flat_map(dated => dated.saved.all_work())
  rest.first_unbroken(work, try @earliest_rest(), @terms.rest_minutes())
}

// Returns that rest, and when they're due back after it.
pub fn DatedNight.recovery(self, nights: [DatedNight], days: Calendar) -> Recovery? {
  proved require any dated in nights { identical(dated, self) }
  claim (result is none) == (@saved.callouts.is_empty() and @saved.day_ended is none)

  // Nobody is due back until they've had the agreed rest, unbroken by the work of any night.
  claim if result is some(found) {
    @rest_after(nights) == found.rest
      and found.rest.to - found.rest.from == @terms.rest_minutes()
      and @can_rest_from(found.rest.from, nights)
      and found.due_back >= max(found.rest.to, found.usual_start)
  }

  // Nobody is due back on a day off, or has a usual start to miss on one.
  claim if result is some(found) and @terms.has_days_off {
    not days.is_off_at(found.due_back) and not days.is_off_at(found.usual_start)
  }

  // Only days off keep them away any longer.
  claim if result is some(found) {
    ready = max(found.rest.to, found.usual_start)
    if @terms.has_days_off {
      called = days.last_minute_off(@calls_to_recover_from(nights, found.rest)) else ready
      found.due_back == @put_off(days, max(ready, @put_off(days, called)))
    } else {
      found.due_back == ready and not found.is_put_off
    }
  }

  // The usual start is the next day's, unless all the work began by that time on the night's date.
  claim if result is some(found) {
    same_day = @clock.same_day_at(@terms.usual_start)
    works_later = any job in @saved.all_work() { job.from > same_day }
    start = if works_later { @clock.next_day_at(@terms.usual_start) } else { same_day }
    found.usual_start == (if @terms.has_days_off { @put_off(days, start) } else { start })
      and found.is_put_off == (found.due_back != max(found.rest.to, start))
  }

  claim if result is some(found) {
    same_day = @clock.same_day_at(@terms.usual_start)
    misses_same_day = not (@terms.has_days_off and days.is_off_at(same_day))
      and any job in @saved.all_work() { job.from <= same_day < job.to + @terms.rest_minutes() }
    found.is_late == (found.rest.to > found.usual_start or misses_same_day)
  }

  unbroken = try @rest_after(nights)

  // A night begins at noon, so for a team that starts after that, a call can come before work.
  (own, same_day) = (@saved.all_work(), @clock.same_day_at(@terms.usual_start))
  is_before_work = own.all(job => job.from <= same_day)
  next_start = if is_before_work { same_day } else { @clock.next_day_at(@terms.usual_start) }
  usual_start = @put_off(days, next_start)
  misses_same_day = own.any(job => job.from <= same_day < job.to + @terms.rest_minutes())
    and not (@terms.has_days_off and days.is_off_at(same_day))
  is_late = unbroken.to > usual_start or misses_same_day

  var due_back = max(unbroken.to, usual_start)
  if @terms.has_days_off {
    called = days.last_minute_off(@calls_to_recover_from(nights, unbroken)) else due_back
    due_back = @put_off(days, max(due_back, @put_off(days, called)))
  }

  is_put_off = due_back != max(unbroken.to, next_start)
  Recovery { rest: unbroken, usual_start, due_back, is_late, is_put_off }
}

fn DatedNight.put_off(self, days: Calendar, minute: Minute) -> Minute {
  if @terms.has_days_off { days.put_off(minute, @terms.usual_start) } else { minute }
}

// Returns this night's callouts, and any other night's that broke its rest.
fn DatedNight.calls_to_recover_from(self, nights: [DatedNight], unbroken: Span) -> List<Span> {
  claim every callout in @saved.callouts { result.has(callout.work) }

  earliest = @earliest_rest() else return []
  all_calls = nights.flat_map(dated => dated.saved.callout_work())
  @saved.callout_work() + all_calls.filter(job => earliest < job.to <= unbroken.from)
}

// A night's rest comes after all of its work. It may only come before a callout if the terms say
// so, and the end of the day's work is known.
spec fn DatedNight.can_rest_from(self, start: Int, nights: [DatedNight]) -> Bool {
  may_precede_callouts = @terms.earlier_rest_counts and @saved.day_ended is not none
  (if @saved.day_ended is some(end) { end <= start })
    and (may_precede_callouts or every callout in @saved.callouts { callout.work.to <= start })
    and every dated in nights {
      has_no_work(dated.saved, start, start + @terms.rest_minutes())
    }
}

spec fn has_no_work(saved: Night, from: Int, to: Int) -> Bool {
  (if saved.day_ended is some(end) { end <= from or to < end })
    and every callout in saved.callouts { callout.work.to <= from or to <= callout.work.from }
}

spec fn work_ends_at(saved: Night, minute: Minute) -> Bool {
  saved.day_ended == minute or any callout in saved.callouts { callout.work.to == minute }
}

// Returns when the person is due back, if a rest that isn't over yet is making them start late.
pub fn late_start(nights: [DatedNight], days: Calendar, now: Minute) -> Minute? {
  // Colleagues get a time only while a rest is keeping the person away past their usual start.
  claim (result is not none) == any dated in nights {
    dated.recovery(nights, days) is some(found) and found.is_late and found.rest.to > now
  }

  // It's still to come, and is the latest that any of their sheets gives.
  claim if result is some(shown) {
    shown > now
      and (any dated in nights { dated.recovery(nights, days)?.due_back == shown })
      and every dated in nights {
        if dated.recovery(nights, days) is some(found) { found.due_back <= shown }
      }
  }

  // Nobody is expected before they've rested from each night's work, even if no time is shown.
  claim every dated in nights {
    if not dated.saved.callouts.is_empty() or dated.saved.day_ended is not none {
      expected = result else max(now, dated.recovery(nights, days)?.usual_start else now)
      any start: Minute {
        dated.can_rest_from(start, nights) and start + dated.terms.rest_minutes() <= expected
      }
    }
  }

  by_night = nights.map(dated => dated.recovery(nights, days))
  prove every i, dated in nights { by_night[i] == dated.recovery(nights, days) }
  if not by_night.any(it => it is some(found) and found.is_late and found.rest.to > now) {
    return none
  }

  by_night.filter_map(it => it?.due_back).max()
}

// If they haven't said when their day ended, the time before a callout isn't known to be rest.
fn DatedNight.earliest_rest(self) -> Minute? {
  if @terms.earlier_rest_counts and @saved.day_ended is some(end) { return end }
  @saved.all_work().map(job => job.to).max()
}
