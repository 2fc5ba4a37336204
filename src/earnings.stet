// Works out pay across one person's nights, since a block can run on into the next one. These
// functions take the nights in order of date.
part earnings_lemmas

import ../share/holidays { Holiday }
import ../share/spans { Minute, Span }
import ../share/terms { RateKind }
import ./breakdown { Breakdown }
import ./dated_night { DatedNight }
import ./fit
import ./night { Night }
import ./pay { Unpaid }

// Returns each night's paid blocks.
pub fn blocks_by_night(nights: [DatedNight]) -> List<List<Span>> {
  claim result.size == nights.size

  // An accepted night keeps its blocks, and any other shares no minute with any of the rest.
  claim every i in 0..nights.size {
    if nights[i].saved.award is some(award) { result[i] == award.blocks }
  }

  claim are_in_order(result, nights)

  // A night that isn't accepted gets all that its callouts earn, and no more.
  claim every i in 0..nights.size {
    if nights[i].saved.award is none {
      has_fair_blocks(result[i], nights, i) and misses_no_work(result, nights, i)
    }
  }

  // Those blocks depend on the other nights only by where their pay ends and begins.
  claim every i in 0..nights.size {
    if nights[i].saved.award is none { fills_the_gap(result, nights, i) }
  }

  // So every minute that the person worked is paid, and every block has the length that it's owed,
  // whichever of their nights are accepted.
  claim if fit_together(nights) {
    every i in 0..nights.size {
      is_all_paid(result, nights, i) and has_fair_blocks(result[i], nights, i)
    }
  }

  var paid = List<List<Span>>(), paid_until = Int.min_value()
  for at, dated in nights {
    invariant paid.size == at and are_in_order(paid, nights)
    invariant every i in 0..at {
      every block in paid[i] { block.to <= paid_until }
    }

    invariant every i in 0..at {
      if nights[i].saved.award is some(award) {
        paid[i] == award.blocks
      } else {
        every later in i + 1..nights.size {
          come_before(paid[i], nights[later].saved.awarded_blocks())
        }
      }
    }

    invariant paid_until == Int.min_value() or any i in 0..at {
      any block in paid[i] { block.to == paid_until }
    }

    invariant every i in 0..at {
      if nights[i].saved.award is none { has_fair_blocks(paid[i], nights, i) }
    }

    invariant every i in 0..at {
      if nights[i].saved.award is none { misses_no_work(paid, nights, i) }
    }

    invariant every i in 0..at {
      if nights[i].saved.award is none { fills_the_gap(paid, nights, i) }
    }

    blocks = dated.saved.award?.blocks else {
      unpaid = Unpaid { from: paid_until, to: next_awarded_minute(nights, at) }
      pay.blocks(dated.saved.callout_work(), dated.terms.minimum_minutes, unpaid)
    }

    paid_until = max(paid_until, blocks.map(block => block.to).max() else paid_until)
    paid.push(blocks)
  }

  proof fitting_nights_are_paid(nights, paid)
  paid
}

spec fn fills_the_gap(paid: [List<Span>], nights: [DatedNight], position: Size) -> Bool {
  dated = nights.get(position) else return false
  (work, to) = (dated.saved.callout_work(), next_awarded_minute(nights, position))
  position < paid.size and any from: Minute {
    is_last_end(from, paid, position)
      and paid[position] == pay.blocks(work, dated.terms.minimum_minutes, Unpaid { from, to })
  }
}

// Whether the pay of the first `count` nights ends at this minute.
spec fn is_last_end(end: Minute, paid: [List<Span>], count: Size) -> Bool {
  if count > paid.size { return false }
  is_after_all = every i in 0..count {
    every block in paid[i] { block.to <= end }
  }

  is_reached = any i in 0..count {
    any block in paid[i] { block.to == end }
  }

  is_after_all and (is_reached or end == Int.min_value())
}

// Each minute of the night's work is in one of its own blocks, or in an earlier night's.
pub spec fn is_all_paid(paid: [List<Span>], nights: [DatedNight], position: Int) -> Bool {
  0 <= position < min(paid.size, nights.size) and every minute: Minute {
    if nights[position].saved.works_in(minute) {
      any i in 0..=position {
        any block in paid[i] { block.has(minute) }
      }
    }
  }
}

pub spec fn fit_together(nights: [DatedNight]) -> Bool {
  fit.fit_together<Int>(i => saved_at(nights, i))
}

pub spec fn saved_at(nights: [DatedNight], position: Int) -> Night {
  nights.get(position)?.saved else Night()
}

spec fn come_before(blocks: [Span], others: [Span]) -> Bool {
  every block in blocks {
    every other in others { block.to <= other.from }
  }
}

// `State.invariants` covers two nights that are both accepted.
spec fn are_in_order(paid: [List<Span>], nights: [DatedNight]) -> Bool {
  every later in 0..min(paid.size, nights.size) {
    every i in 0..later {
      if nights[i].saved.award is none or nights[later].saved.award is none {
        come_before(paid[i], paid[later])
      }
    }
  }
}

// A block only falls short of its minimum if a later night's accepted pay begins there.
pub spec fn has_fair_blocks(blocks: [Span], nights: [DatedNight], position: Int) -> Bool {
  dated = nights.get(position) else return false
  (work, minimum) = (dated.saved.callout_work(), dated.terms.minimum_minutes)
  pay.are_earned(blocks, work, minimum) and every block in blocks {
    if pay.is_cut_short(block, work, minimum) {
      any later in position + 1..nights.size { nights[later].saved.pays_from(block.to) }
    }
  }
}

// The night pays each minute of its work, between the pay of the nights before it and the accepted
// pay of those after it.
spec fn misses_no_work(paid: [List<Span>], nights: [DatedNight], position: Int) -> Bool {
  0 <= position < min(paid.size, nights.size) and every minute: Minute {
    if nights[position].saved.works_in(minute) {
      (any block in paid[position] { block.has(minute) })
        or (any i in 0..position {
          any block in paid[i] { minute < block.to }
        })
        or any later in position + 1..nights.size {
          any block in nights[later].saved.awarded_blocks() { block.from <= minute }
        }
    }
  }
}

// Returns the first minute that's paid by an accepted night after the one at `position`.
pub fn next_awarded_minute(nights: [DatedNight], position: Size) -> Minute {
  claim every later in position + 1..nights.size {
    every block in nights[later].saved.awarded_blocks() { result <= block.from }
  }

  claim result == Int.max_value()
    or any later in position + 1..nights.size { nights[later].saved.pays_from(result) }

  var first = Int.max_value()
  for later in position + 1..nights.size {
    first =
      min(first, nights[later].saved.awarded_blocks().map(block => block.from).min() else first)
  }

  first
}

pub fn pay_for(dated: DatedNight, blocks: [Span], listed: List<Holiday>) -> Breakdown {
  // What's shown for an accepted night is what payroll was told, whatever the holidays are now.
  claim if dated.saved.award is some(award) {
    result.parts.amount() == award.amount and every kind in RateKind.all {
      result.parts.get(kind).minutes == night.accepted_minutes(award, kind)
        and result.parts.get(kind).amount.units == night.accepted_hundredths(award, kind)
    }
  } else {
    dated.tariff(listed).prices_each_minute(blocks, result.stretches) and result.adds_up(blocks)
  }

  dated.saved.award?.breakdown() else breakdown.price(dated.tariff(listed), blocks)
}
