// How one person's nights have to fit together, for all of their work to be paid.
//
// The spec functions find a night by `night_at`, so that they suit both a list, where K is a
// position, and the store, where it's a date. Where there's no night, it gives a blank one.
import time
import ../share/spans { Minute }
import ./night { Night }
import ./pay

pub spec fn fit_together<K: Ordered>(night_at: fn(K) -> Night) -> Bool {
  calls_are_in_order(night_at) and pay_is_fair(night_at)
}

pub spec fn calls_are_in_order<K: Ordered>(night_at: fn(K) -> Night) -> Bool {
  every earlier: K {
    every later: K {
      if earlier < later { calls_begin_first(night_at(earlier), night_at(later)) }
    }
  }
}

pub spec fn calls_begin_first(earlier: Night, later: Night) -> Bool {
  every one in earlier.callouts {
    every other in later.callouts { one.work.from <= other.work.from }
  }
}

pub spec fn pay_is_fair<K: Ordered>(night_at: fn(K) -> Night) -> Bool {
  every at: K {
    has_fair_award(night_at, at) and every later: K {
      if at < later { work_ends_first(night_at(at), night_at(later)) }
    }
  }
}

// No callout runs on into a later night's accepted pay.
pub spec fn work_ends_first(earlier: Night, later: Night) -> Bool {
  every callout in earlier.callouts {
    every block in later.awarded_blocks() { callout.work.to <= block.from }
  }
}

// An accepted night has the blocks that its callouts earn. Whatever it leaves to another night is
// in that night's accepted pay, and so can't be edited away.
pub spec fn has_fair_award<K: Ordered>(night_at: fn(K) -> Night, at: K) -> Bool {
  award = night_at(at).award else return true
  pay.are_earned(award.blocks, night_at(at).callout_work(), award.terms.minimum_minutes)
    and work_is_awarded(night_at, at)
    and minimums_are_awarded(night_at, at)
}

pub spec fn work_is_awarded<K: Ordered>(night_at: fn(K) -> Night, at: K) -> Bool {
  every minute: Minute {
    if night_at(at).works_in(minute) {
      any other: K { other <= at and night_at(other).pays_for(minute) }
    }
  }
}

pub spec fn minimums_are_awarded<K: Ordered>(night_at: fn(K) -> Night, at: K) -> Bool {
  award = night_at(at).award else return true
  every block in award.blocks {
    if pay.is_cut_short(block, night_at(at).callout_work(), award.terms.minimum_minutes) {
      any later: K { at < later and night_at(later).pays_from(block.to) }
    }
  }
}

// A list of nights fits together just when the same nights do by date.
pub proof fn same_by_date(
  dates: [time.Date],
  listed: fn(Int) -> Night,
  dated: fn(time.Date) -> Night,
) {
  require every later in 0..dates.size {
    every i in 0..later { dates[i] < dates[later] }
  }

  require every i: Int {
    identical(listed(i), if dates.get(i) is some(date) { dated(date) } else { Night() })
  }

  require every date: time.Date { dates.has(date) or identical(dated(date), Night()) }
  claim calls_are_in_order(listed) == calls_are_in_order(dated)
  claim pay_is_fair(listed) == pay_is_fair(dated)

  prove every i in 0..dates.size { identical(listed(i), dated(dates[i])) }
  prove every i in 0..dates.size {
    every j in 0..dates.size {
      (i < j) == (dates[i] < dates[j]) and (i <= j) == (dates[i] <= dates[j])
    }
  }

  prove every i in 0..dates.size {
    work_is_awarded(listed, i) == work_is_awarded(dated, dates[i])
  }

  prove every i in 0..dates.size {
    minimums_are_awarded(listed, i) == minimums_are_awarded(dated, dates[i])
  }

  prove every i in 0..dates.size { has_fair_award(listed, i) == has_fair_award(dated, dates[i]) }
}
