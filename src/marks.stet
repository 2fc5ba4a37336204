// An accepted night keeps its price. It's marked if it would come to another total, were all of
// that person's nights reopened and then accepted in order.
import time
import ../share/terms { Money }
import ./agreement
import ./dated_night { DatedNight }
import ./earnings { blocks_by_night }
import ./night { Night }
import ./state { State }

// Takes all of a person's nights, in order. Returns the other total of each that's both wanted and
// marked, by its date. Only those that are wanted are priced, since a person can have thousands.
pub fn would_now_be(
  db: State,
  nights: [DatedNight],
  is_wanted: fn(DatedNight) -> Bool,
) -> Map<time.Date, Money> {
  var totals = Map<time.Date, Money>()
  if not nights.any(dated => dated.saved.award is not none and is_wanted(dated)) { return totals }

  afresh = nights.map(dated => unaccepted(db, dated))
  for i, blocks in blocks_by_night(afresh) {
    if nights[i].saved.award is some(award) and is_wanted(nights[i]) {
      date = nights[i].clock.date
      total = earnings.pay_for(afresh[i], blocks, agreement.holidays_from(db, date)).parts.amount()
      if total != award.amount { totals[date] = total }
    }
  }

  totals
}

// Returns a night with the same callouts and no award, at the terms that its date now has.
fn unaccepted(db: State, dated: DatedNight) -> DatedNight {
  agreed = agreement.terms_on(db, dated.clock.date) else panic("a saved night has terms")
  DatedNight { clock: dated.clock, terms: agreed, saved: Night(dated.saved.callouts) }
}

// If a person's nights are accepted in order, the next has the blocks that it had while none was
// accepted. So those are the blocks to price, for what an accepted night would now be.
pub proof fn accepting_in_order_changes_no_block(
  afresh: [DatedNight],
  nights: [DatedNight],
  next: Size,
) {
  require next < nights.size, nights.size == afresh.size
  require every dated in afresh { dated.saved.award is none }
  require every i in 0..next { nights[i].saved.award?.blocks == blocks_by_night(afresh)[i] }
  require every i in next..nights.size { nights[i].saved.award is none }
  require identical(nights[next].saved.callouts, afresh[next].saved.callouts)
  require nights[next].terms == afresh[next].terms
  claim blocks_by_night(nights)[next] == blocks_by_night(afresh)[next]
}
