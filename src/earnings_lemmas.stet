// The steps from each night's blocks to all of a person's work being paid.
part of earnings

proof fn fitting_nights_are_paid(nights: [DatedNight], paid: [List<Span>]) {
  require paid.size == nights.size
  require every i in 0..nights.size {
    if nights[i].saved.award is some(award) {
      paid[i] == award.blocks
    } else {
      has_fair_blocks(paid[i], nights, i) and misses_no_work(paid, nights, i)
    }
  }

  claim if fit_together(nights) {
    every i in 0..nights.size {
      is_all_paid(paid, nights, i) and has_fair_blocks(paid[i], nights, i)
    }
  }

  if not fit_together(nights) { return }
  prove every i in 0..nights.size {
    has_fair_blocks(paid[i], nights, i) and misses_no_work(paid, nights, i)
  } by {
    if nights[i].saved.award is not none { award_is_fair(nights, paid, i) }
  }

  prove every i in 0..nights.size { is_all_paid(paid, nights, i) } by {
    all_work_is_paid(nights, paid, i)
  }
}

proof fn award_is_fair(nights: [DatedNight], paid: [List<Span>], at: Size) {
  require fit_together(nights), at < nights.size, paid.size == nights.size
  require nights[at].saved.award is not none
  require every i in 0..nights.size {
    if nights[i].saved.award is some(award) { paid[i] == award.blocks }
  }

  claim has_fair_blocks(paid[at], nights, at) and misses_no_work(paid, nights, at)

  prove every i in 0..nights.size { identical(saved_at(nights, i), nights[i].saved) }
  prove fit.has_fair_award<Int>(i => saved_at(nights, i), at)
}

// A night leaves a minute to the nights before it only if one of their blocks ends later. If that
// block begins later too, then their own work was under way in that minute, and is paid.
proof fn all_work_is_paid(nights: [DatedNight], paid: [List<Span>], at: Size) {
  require fit_together(nights), at < nights.size, paid.size == nights.size
  require every i in 0..nights.size { has_fair_blocks(paid[i], nights, i) }
  require every i in 0..nights.size { misses_no_work(paid, nights, i) }
  claim is_all_paid(paid, nights, at)
  decreases at

  prove every i in 0..at { is_all_paid(paid, nights, i) } by { all_work_is_paid(nights, paid, i) }
  prove every i in 0..at { fit.calls_begin_first(nights[i].saved, nights[at].saved) } by {
    pair_fits(nights, i, at)
  }

  prove every i in at + 1..nights.size {
    fit.work_ends_first(nights[at].saved, nights[i].saved)
  } by {
    pair_fits(nights, at, i)
  }

  prove every i in 0..at {
    every block in paid[i] { nights[i].saved.works_in(block.from) }
  } by {
    prove has_fair_blocks(paid[i], nights, i)
  }
}

pub proof fn pair_fits(nights: [DatedNight], earlier: Size, later: Size) {
  require fit_together(nights), earlier < later < nights.size
  claim fit.calls_begin_first(nights[earlier].saved, nights[later].saved)
  claim fit.work_ends_first(nights[earlier].saved, nights[later].saved)

  prove identical(saved_at(nights, earlier), nights[earlier].saved)
  prove identical(saved_at(nights, later), nights[later].saved)
}
