// What it takes for a change to one night to leave a person's pay fair.
part of diary

// A change is fair to the other nights if it keeps clear of them, and none loses what it relied on.
pub proof fn Diary.fair_change(self, changed: Night) {
  require earnings.fit_together(@nights)
  require fit.has_fair_award<Int>(i => @night_after(changed, i), @position)
  require every i in 0..@position {
    fit.work_ends_first(@nights[i].saved, changed)
      and keeps_minimums(@nights[i].saved, @nights[@position].saved, changed)
  }

  require every i in @position + 1..@nights.size {
    fit.work_ends_first(changed, @nights[i].saved)
      and keeps_work_paid(@nights[i].saved, @nights[@position].saved, changed)
  }

  claim @stays_fair(changed)

  prove every i in 0..@nights.size { identical(earnings.saved_at(@nights, i), @nights[i].saved) }
  prove every i: Int {
    i == @position or identical(@night_after(changed, i), earnings.saved_at(@nights, i))
  }

  prove identical(@night_after(changed, @position), changed)
  prove every at in 0..@nights.size {
    if at != @position and @nights[at].saved.award is not none {
      fit.has_fair_award<Int>(i => @night_after(changed, i), at)
    }
  } by {
    prove fit.has_fair_award<Int>(i => earnings.saved_at(@nights, i), at)
    prove fit.work_is_awarded<Int>(i => @night_after(changed, i), at)
    prove fit.minimums_are_awarded<Int>(i => @night_after(changed, i), at)
  }
}

pub spec fn keeps_work_paid(later: Night, was: Night, changed: Night) -> Bool {
  later.award is none or every minute: Minute {
    if later.works_in(minute) and was.pays_for(minute) { changed.pays_for(minute) }
  }
}

pub spec fn keeps_minimums(earlier: Night, was: Night, changed: Night) -> Bool {
  award = earlier.award else return true
  every block in award.blocks {
    if pay.is_cut_short(block, earlier.callout_work(), award.terms.minimum_minutes)
        and was.pays_from(block.to) {
      changed.pays_from(block.to)
    }
  }
}

pub proof fn Diary.fair_edit(self, changed: Night) {
  require @nights[@position].saved.award is none and changed.award is none
  require every callout in changed.callouts { @has_room_for(callout) }
  claim @stays_fair(changed)

  if earnings.fit_together(@nights) {
    prove every i in @position + 1..@nights.size {
      fit.work_ends_first(changed, @nights[i].saved)
    } by {
      earnings.pair_fits(@nights, @position, i)
    }

    @fair_change(changed)
  }
}

// Either it's there already, or it ends before any later night's accepted pay.
pub spec fn Diary.has_room_for(self, callout: Callout) -> Bool {
  @nights[@position].saved.callouts.has(callout) or every later in @position + 1..@nights.size {
    every block in @nights[later].saved.awarded_blocks() { callout.work.to <= block.from }
  }
}

// What's fair in the diary is fair in the store, and nobody else's nights are touched.
proof fn Diary.fair_save(self, changed: Night, person_id: Text, before: State, after: State) {
  require access.are_nights_of(before, person_id, @nights), @stays_fair(changed)
  require every date: time.Date {
    is_open = date == @nights[@position].clock.date
    identical(
      after.night_on(person_id, date),
      if is_open { changed } else { before.night_on(person_id, date) },
    )
  }

  require every id: Text { id == person_id or state.is_unchanged(before, after, id) }
  claim if before.is_valid() { after.all_pay_is_fair() }

  if not before.is_valid() { return }
  access.valid_nights_fit(before, person_id, @nights)
  fit.same_by_date(
    @nights.map(dated => dated.clock.date),
    i => @night_after(changed, i),
    date => after.night_on(person_id, date),
  )
  prove after.pay_is_fair(person_id)
  prove every id: Text {
    if id != person_id { after.pay_is_fair(id) }
  } by {
    state.unchanged_nights_fit(before, after, id)
  }
}
