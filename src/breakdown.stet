// A night's pay, broken down by kind of rate.
import ../share/holidays { Holiday }
import ../share/parts { Part, Parts }
import ../share/spans { Span }
import ../share/terms { Money, RateKind }
import ./rates { Stretch, Tariff }

// `holidays` are those on which some of its minutes earn the holiday rate.
pub data Breakdown {
  stretches: List<Stretch> = [],
  parts: Parts = Parts {},
  holidays: List<Holiday> = [],
}

pub fn price(tariff: Tariff, blocks: [Span]) -> Breakdown {
  claim tariff.prices_each_minute(blocks, result.stretches) and result.adds_up(blocks)
  claim shares_spares_fairly(result.parts, result.stretches)

  stretches = tariff.stretches(blocks)
  paid_for = tariff.holidays.filter(holiday => tariff.pays_for(holiday, stretches))
  Breakdown { parts: parts_of(stretches), stretches, holidays: paid_for }
}

fn parts_of(stretches: [Stretch]) -> Parts {
  claim are_parts_of(result, stretches)
  claim minutes_in(result) == stretches.sum(it => it.span.to - it.span.from)
  claim shares_spares_fairly(result, stretches)

  // A cost is in sixtieths of a hundredth, since a rate is for an hour.
  var minutes = [0; 5], costs = [0; 5]
  for at, stretch in stretches {
    invariant every kind in RateKind.all {
      minutes[Int(kind)] == minutes_of(stretches[..at], kind)
        and costs[Int(kind)] == cost_of(stretches[..at], kind)
    }

    invariant total(minutes) == stretches[..at].sum(it => it.span.to - it.span.from)
    invariant total(costs) == stretches[..at].sum(it => (it.span.to - it.span.from) * it.rate.units)

    minutes[Int(stretch.kind)] += stretch.span.minutes()
    costs[Int(stretch.kind)] += stretch.span.minutes() * stretch.rate.units
  }

  rounded = share_out(costs)
  Parts.filled_by(kind => Part {
    minutes: minutes[Int(kind)],
    amount: Money.units(rounded[Int(kind)]),
  })
}

// Turns costs into hundredths, which add up to their total as it's rounded.
fn share_out(costs: [Int; 5]) -> [Int; 5] {
  claim -30 < total(result) * 60 - total(costs) <= 30
  claim every i in 0..5 { -60 < result[i] * 60 - costs[i] < 60 }
  claim every i in 0..5 {
    every other in 0..5 {
      if result[i] * 60 > costs[i] and result[other] * 60 <= costs[other] {
        (costs[i].floor_mod(60), i) > (costs[other].floor_mod(60), other)
      }
    }
  }

  lost = by_kind(i => costs[i].floor_mod(60))
  spare = (lost.sum() + 30) / 60
  places = by_kind(i => by_kind(other => Int((lost[other], other) > (lost[i], i))).sum())
  by_kind(i => costs[i].floor_div(60) + Int(places[i] < spare))
}

fn by_kind(number_at: fn(Int) -> Int) -> [Int; 5] {
  [number_at(0), number_at(1), number_at(2), number_at(3), number_at(4)]
}

spec fn total(each_kind: [Int; 5]) -> Int {
  each_kind[0] + each_kind[1] + each_kind[2] + each_kind[3] + each_kind[4]
}

// ## What the agreement says

// The parts add up to the blocks' minutes, and to the price of their stretches.
pub spec fn Breakdown.adds_up(self, blocks: [Span]) -> Bool {
  are_parts_of(@parts, @stretches)
    and minutes_in(@parts) == blocks.sum(block => block.to - block.from)
}

// The whole is rounded once, to the nearest hundredth, with a half going up. No part is out by as
// much as a hundredth, so none is paid for a kind that the night doesn't have.
spec fn are_parts_of(parts: Parts, stretches: [Stretch]) -> Bool {
  exact = stretches.sum(it => (it.span.to - it.span.from) * it.rate.units)
  -30 < hundredths_in(parts) * 60 - exact <= 30 and every kind in RateKind.all {
    parts.get(kind).minutes == minutes_of(stretches, kind)
      and -60 < parts.get(kind).amount.units * 60 - cost_of(stretches, kind) < 60
  }
}

// The spare hundredths go to the parts that lost most, and in a tie to the later kind.
spec fn shares_spares_fairly(parts: Parts, stretches: [Stretch]) -> Bool {
  every raised: RateKind {
    every other: RateKind {
      (its_cost, other_cost) = (cost_of(stretches, raised), cost_of(stretches, other))
      if parts.get(raised).amount.units * 60 > its_cost
          and parts.get(other).amount.units * 60 <= other_cost {
        (its_cost.floor_mod(60), Int(raised)) > (other_cost.floor_mod(60), Int(other))
      }
    }
  }
}

spec fn minutes_of(stretches: [Stretch], kind: RateKind) -> Int {
  stretches.sum(it => if it.kind == kind { it.span.to - it.span.from } else { 0 })
}

spec fn cost_of(stretches: [Stretch], kind: RateKind) -> Int {
  stretches.sum(it => if it.kind == kind { (it.span.to - it.span.from) * it.rate.units } else { 0 })
}

pub spec fn minutes_in(parts: Parts) -> Int {
  parts.ordinary.minutes
    + parts.late.minutes
    + parts.saturday.minutes
    + parts.sunday.minutes
    + parts.holiday.minutes
}

pub spec fn hundredths_in(parts: Parts) -> Int {
  parts.ordinary.amount.units
    + parts.late.amount.units
    + parts.saturday.amount.units
    + parts.sunday.amount.units
    + parts.holiday.amount.units
}
