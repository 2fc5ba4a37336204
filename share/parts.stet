// Paid time and its pay, by kind of rate.
import ./terms { Money, RateKind }

pub data Part { minutes: Int = 0, amount: Money = 0 }

pub data Parts {
  ordinary: Part = Part {},
  late: Part = Part {},
  saturday: Part = Part {},
  sunday: Part = Part {},
  holiday: Part = Part {},
}

pub fn Parts.filled_by(part_for: fn(RateKind) -> Part) -> Parts {
  Parts {
    ordinary: part_for(:ordinary),
    late: part_for(:late),
    saturday: part_for(:saturday),
    sunday: part_for(:sunday),
    holiday: part_for(:holiday),
  }
}

pub fn Parts.get(self, kind: RateKind) -> Part {
  match kind {
    :ordinary => @ordinary
    :late => @late
    :saturday => @saturday
    :sunday => @sunday
    :holiday => @holiday
  }
}

pub fn Parts.minutes(self) -> Int { RateKind.all.sum(kind => @get(kind).minutes) }
pub fn Parts.amount(self) -> Money { RateKind.all.sum(kind => @get(kind).amount) }

pub fn Parts.plus(self, other: Parts) -> Parts {
  Parts.filled_by(kind => Part {
    minutes: @get(kind).minutes + other.get(kind).minutes,
    amount: @get(kind).amount + other.get(kind).amount,
  })
}

pub fn Parts.minus(self, other: Parts) -> Parts {
  Parts.filled_by(kind => Part {
    minutes: @get(kind).minutes - other.get(kind).minutes,
    amount: @get(kind).amount - other.get(kind).amount,
  })
}
