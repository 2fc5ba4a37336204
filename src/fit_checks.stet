// Tests a person's nights, in order of date, for what fit.stet asks. `State.invariants` runs these
// on every change, so they don't compare every pair of nights.
import ../share/spans { Span }
import ./fit
import ./night { Night }
import ./pay

pub spec fn night_at(nights: [Night], position: Int) -> Night { nights.get(position) else Night() }

pub fn calls_are_in_order(nights: [Night]) -> Bool {
  claim result == every later in 0..nights.size {
    every i in 0..later { fit.calls_begin_first(nights[i], nights[later]) }
  }

  claim result == fit.calls_are_in_order<Int>(i => night_at(nights, i))

  prove every i in 0..nights.size { identical(night_at(nights, i), nights[i]) }
  var last_start = Int.min_value()
  for at, saved in nights {
    invariant every i in 0..at {
      every callout in nights[i].callouts { callout.work.from <= last_start }
    }

    invariant last_start == Int.min_value() or any i in 0..at {
      any callout in nights[i].callouts { callout.work.from == last_start }
    }

    if saved.callouts.any(callout => callout.work.from < last_start) { return false }
    last_start = saved.callouts.map(callout => callout.work.from).max() else last_start
  }

  true
}

pub fn pay_is_fair(nights: [Night]) -> Bool {
  claim result == fit.pay_is_fair<Int>(i => night_at(nights, i))

  prove every i in 0..nights.size { identical(night_at(nights, i), nights[i]) }
  work_ends_before_pay(nights) and every at in 0..nights.size { has_fair_award(nights, at) }
}

fn work_ends_before_pay(nights: [Night]) -> Bool {
  claim result == every later in 0..nights.size {
    every i in 0..later { fit.work_ends_first(nights[i], nights[later]) }
  }

  var last_end = Int.min_value()
  for at, saved in nights {
    invariant every i in 0..at {
      every callout in nights[i].callouts { callout.work.to <= last_end }
    }

    invariant last_end == Int.min_value() or any i in 0..at {
      any callout in nights[i].callouts { callout.work.to == last_end }
    }

    if saved.awarded_blocks().any(block => block.from < last_end) { return false }
    last_end = max(last_end, saved.callouts.map(callout => callout.work.to).max() else last_end)
  }

  true
}

fn has_fair_award(nights: [Night], at: Size) -> Bool {
  require at < nights.size
  claim result == fit.has_fair_award<Int>(i => night_at(nights, i), at)

  prove every i in 0..nights.size { identical(night_at(nights, i), nights[i]) }
  award = nights[at].award else return true
  (work, minimum) = (nights[at].callout_work(), award.terms.minimum_minutes)
  is_all_paid = work.all(job => is_paid(job, nights, at))
  prove is_all_paid == fit.work_is_awarded<Int>(i => night_at(nights, i), at)
  has_minimums = award.blocks.all(
    block => not pay.is_cut_short(block, work, minimum) or is_followed(block, nights, at)
  )
  prove has_minimums == fit.minimums_are_awarded<Int>(i => night_at(nights, i), at)
  pay.are_earned(award.blocks, work, minimum) and is_all_paid and has_minimums
}

fn is_paid(job: Span, nights: [Night], at: Size) -> Bool {
  require at < nights.size
  claim result == every minute in job.from..job.to {
    any i in 0..=at { nights[i].pays_for(minute) }
  }

  every minute in job.from..job.to {
    nights[at].pays_for(minute)
      or nights[..at].find_last_where(it => it.pays_for(minute)) is not none
  }
}

fn is_followed(block: Span, nights: [Night], at: Size) -> Bool {
  claim result == any later: Int { at < later and night_at(nights, later).pays_from(block.to) }

  prove every i in 0..nights.size { identical(night_at(nights, i), nights[i]) }
  any later in at + 1..nights.size { nights[later].pays_from(block.to) }
}
