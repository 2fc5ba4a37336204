// How one person's nights have to fit together, for all of their work to be paid.
//
// The spec functions find a night by `night_at`, so that they suit both a list, where K is a
// position, and the store, where it's a date. Where there's no night, it gives a blank one.
import ../share/spans { Minute }
import ./night { Night }
import ./pay

pub spec fn fit_together<K: Ordered>(night_at: fn(K) -> Night) -> Bool {
  calls_are_in_order(night_at) and pay_is_fair(night_at)
}

pub spec fn calls_are_in_order<K: Ordered>(night_at: fn(K) -> Night) -> Bool {
  every earlier: K {
    every later: K {
      if earlier < later { calls_begin_first(night_at(earlier), night_at(later)) }
    }
  }
}

pub spec fn calls_begin_first(earlier: Night, later: Night) -> Bool {
  every one in earlier.callouts {
    every other in later.callouts { one.work.from <= other.work.from }
  }
}

pub spec fn pay_is_fair<K: Ordered>(night_at: fn(K) -> Night) -> Bool {
  every at: K {
    has_fair_award(night_at, at) and every later: K {
      if at < later { work_ends_first(night_at(at), night_at(later)) }
    }
  }
}

// No callout runs on into a later night's accepted pay.
pub spec fn work_ends_first(earlier: Night, later: Night) -> Bool {
  every callout in earlier.callouts {
    every block in later.awarded_blocks() { callout.work.to <= block.from }
  }
}

// An accepted night has the blocks that its callouts earn. Whatever it leaves to another night is
// in that night's accepted pay, and so can't be edited away.
pub spec fn has_fair_award<K: Ordered>(night_at: fn(K) -> Night, at: K) -> Bool {
  award = night_at(at).award else return true
  (work, minimum) = (night_at(at).callout_work(), award.terms.minimum_minutes)
  is_all_paid = every minute: Minute {
    if night_at(at).works_in(minute) {
      any other: K { other <= at and night_at(other).pays_for(minute) }
    }
  }

  has_minimums = every block in award.blocks {
    if pay.is_cut_short(block, work, minimum) {
      any later: K { at < later and night_at(later).pays_from(block.to) }
    }
  }

  pay.are_earned(award.blocks, work, minimum) and is_all_paid and has_minimums
}
