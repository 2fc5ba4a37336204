// Takes three nights through any mix of callouts, steps, rates and holidays. The callouts cluster
// around noon, where one night's pay can run into the next. A plain model says what's paid and
// what's refused.
import calls { Edit, Seen }
import time
import server/scenarios
import ../share/entries { Entry }
import ../share/holidays { Holiday }
import ../share/parts { Part }
import ../share/steps { Status, Step }
import ../share/terms { HourlyRate, Late, Money, RateKind, Terms }
import ./agreement { correct_terms, usual_period }
import ./callouts
import ./clocks { at, day }
import ./nights
import ./payroll
import ./review
import ./sheet { Sheet }
import ./team { Team, with_team }

const dates = [day("2027-02-20"), day("2027-02-21"), day("2027-02-22")]

type WhichNight = Int where 0 <= it < 3
type Quarters = Int where 1 <= it <= 12

// The late, Saturday, Sunday and holiday rates, each as so many £10 above the ordinary £30.
type Extra = Int where 0 <= it < 3
type Extras = [Extra?; 4]

type Deed =
  | call_out(start: Quarters, length: Quarters)
  | remove
  | settle
  | step(Step)
  | accept_while_disabled  // She's enabled again afterward.
  | set_minimum(Quarters)
  | set_rates(Extras)
  | toggle_holiday  // on the morning that ends the night

type Move { night: WhichNight, deed: Deed }

fn make(it: Team, move: Move) {
  date = dates[move.night]
  match move.deed {
    :call_out(start, length) => {
      begins = at("10:15").plus(15m * start)
      it.ann.send(Server.callouts.add(date, Entry {
        start: begins,
        end: begins.plus(15m * length),
      }))
    }
    :remove => {
      line = it.sheet(date).lines.first() else return
      it.ann.send(Server.callouts.remove(date, line.id, Seen.of(line.entry)))
    }
    :settle => it.send_and_accept(date)
    :step(step) => it.step(step, date)
    :accept_while_disabled => it.with_ann_disabled().step(:accept, date)
    :set_minimum(quarters) => {
      agreed = it.admin.send(Server.agreement.current()).periods[0].terms
      change = Edit.of(agreed, Terms { ..agreed, minimum_minutes: 15 * quarters })
      _ = it.admin.send(Server.agreement.change_terms(usual_period.first_night, change))
    }
    :set_rates(extras) => {
      chosen = extras.map(extra => extra.map(tens => HourlyRate.units(3000 + 1000 * tens)))
      correct_terms(it.admin, Terms {
        ..it.admin.send(Server.agreement.current()).periods[0].terms,
        late: chosen[0].map(rate => Late { rate, start: at("12:30"), end: at("11:00") }),
        saturday_rate: chosen[1],
        sunday_rate: chosen[2],
        holiday_rate: chosen[3],
      })
    }
    :toggle_holiday => {
      holiday = Holiday { date: time.date(date.start_of_day() + 24h), name: "Feast" }
      is_listed = it.admin.send(Server.agreement.current()).holidays.has(holiday)
      it.admin.send(
        if is_listed {
          Server.agreement.remove_holiday(Seen.of(holiday))
        } else {
          Server.agreement.add_holiday(holiday)
        }
      )
    }
  }
}

// ## The model
// It's written from NOTES.md, and counts in quarters of an hour from the first night's noon.

const quarters_a_day = 96

data Pay { quarters: List<Int> = [], is_cut_short: Bool = false }

data ModelNight {
  calls: List<(Int, Int)> = [],
  status: Status = :draft,
  awarded: Pay = Pay {},
  awarded_parts: List<Part> = [],
}

// `is_holiday` is by day, from the first night's, which is a Saturday.
data Model {
  nights: List<ModelNight> = List.filled(3, ModelNight {}),
  minimum: Int = 8,
  extras: Extras = [none; 4],
  is_holiday: [Bool; 4] = [false; 4],
}

// Returns a part for each kind, at today's rates. A quarter is a whole number of pence at each.
fn Model.price(self, quarters: [Int]) -> List<Part> {
  var priced = List.filled(5, Part {})
  for quarter in quarters {
    (days, of_day) = ((quarter + 48) / quarters_a_day, (quarter + 48) % quarters_a_day)
    applies = [of_day >= 50 or of_day < 44, days == 0, days == 1, @is_holiday[days]]
    var kind = 0, highest = 0
    for i, extra in @extras {
      if applies[i] and extra is some(tens) and tens >= highest { (kind, highest) = (i + 1, tens) }
    }

    priced[kind].minutes += 15
    priced[kind].amount += Money.units(750 + 250 * highest)
  }

  priced
}

fn Model.awarded_after(self, which: Int) -> Int {
  @nights[which + 1..].flat_map(it => it.awarded.quarters).min() else (4 * quarters_a_day)
}

fn Model.pay(self, which: Int) -> Pay {
  if @nights[which].status is :accepted { return @nights[which].awarded }
  paid_before = if which > 0 { @pay(which - 1) } else { Pay {} }
  first_unpaid = (paid_before.quarters.max() else -1) + 1
  var quarters = List<Int>(), block_end = first_unpaid
  for quarter in 0..@awarded_after(which) {
    for (from, to) in @nights[which].calls {
      if from != quarter { continue }
      block_end = max(to, if from < block_end { block_end } else { from + @minimum })
    }

    if first_unpaid <= quarter < block_end { quarters.push(quarter) }
  }

  Pay { quarters, is_cut_short: block_end > @awarded_after(which) }
}

fn Model.leans_on_night_before(self, which: Int) -> Bool {
  which > 0 and @nights[which].calls.any(((from, _)) => @pay(which - 1).quarters.has(from))
}

fn Model.status_after(self, which: Int, step: Step) -> Status? {
  (before, after) = (@nights.get(which - 1), @nights.get(which + 1))
  is_relied_on = after?.status == :accepted and @leans_on_night_before(which + 1)
  match (@nights[which].status, step) {
    (:draft | :returned, :send) if not @nights[which].calls.is_empty() => :waiting
    (:waiting, :take_back) => :draft
    (:waiting, :send_back) => :returned
    (:waiting, :accept) if @pay(which).is_cut_short => none
    (:waiting, :accept) if before?.status == :accepted or not @leans_on_night_before(which) =>
      :accepted
    (:accepted, :reopen) if not is_relied_on => :returned
    else => none
  }
}

// Returns false if the server should refuse.
fn Model.make(edit self, which: Int, deed: Deed) -> Bool {
  is_open = @nights[which].status is :draft | :returned
  match deed {
    :call_out(start, length) => {
      from = which * quarters_a_day + (start - 7).floor_mod(quarters_a_day)
      call = (from, from + length)
      if not is_open or @nights[which].calls.has(call) or call.1 > @awarded_after(which) {
        return false
      }

      @nights[which].calls.push(call)
      @nights[which].calls.sort()
    }
    :remove if @nights[which].calls.is_empty() => {}
    :remove => if is_open { _ = @nights[which].calls.remove(0) } else { return false }
    :settle => return @make(which, :step(:send)) and @make(which, :step(:accept))
    :step(step) => {
      status = @status_after(which, step) else return false
      @nights[which].awarded = if status is :accepted { @pay(which) } else { Pay {} }
      @nights[which].awarded_parts = @price(@nights[which].awarded.quarters)
      @nights[which].status = status
    }
    :accept_while_disabled => {
      // It's accepted just if it could have been, had she sent it.
      var sent = copy self
      _ = sent.make(which, :step(:send))
      if not sent.make(which, :step(:accept)) { return false }
      self = sent
    }
    :set_minimum(quarters) => @minimum = quarters
    :set_rates(extras) => @extras = extras
    :toggle_holiday => @is_holiday[which + 1] = not @is_holiday[which + 1]
  }

  true
}

// ## The server against the model

fn total(priced: [Part]) -> Money { priced.sum(part => part.amount) }

fn expect_as_modeled(sheets: [Sheet], model: Model) {
  first_noon = spans.minute_of(dates[0].start_of_day() + 12h)
  unaccepted = Model { ..model, nights: model.nights.map(it => ModelNight { calls: it.calls }) }
  for which, one in sheets {
    quarters = model.pay(which).quarters
    expect one.standing.status == model.nights[which].status
    expect spans.total_minutes(one.standing.blocks) == 15 * quarters.size
    is_accepted = one.standing.status is :accepted
    owed = if is_accepted { model.nights[which].awarded_parts } else { model.price(quarters) }
    expect RateKind.all.map(kind => one.standing.breakdown.parts.get(kind)) == owed
    expect one.standing.amount == total(owed)
    afresh = total(model.price(unaccepted.pay(which).quarters))
    expect one.would_now_be
      == if is_accepted and afresh != total(owed) { some(afresh) } else { none }
    for quarter in quarters {
      expect one.standing.blocks.any(block => block.has(first_noon + 15 * quarter))
    }
  }
}

fn expect_fair_pay(sheets: [Sheet]) {
  blocks = sheets.flat_map(it => it.standing.blocks)
  for i in 1..blocks.size { expect blocks[i - 1].to <= blocks[i].from }
  for one in sheets {
    expect one.lines.sum(line => line.paid_minutes) == spans.total_minutes(one.standing.blocks)
    for line in one.lines {
      for minute in line.work.from..line.work.to { expect blocks.any(block => block.has(minute)) }
    }
  }
}

// This is written from SPEC.md, which knows nothing of noons or of the order of decisions. So it
// takes all the accepted callouts as one run.
fn expect_accepted_as_earned(sheets: [Sheet]) {
  var earned = List<Int>(), paid = List<Int>(), block_end = 0
  for one in sheets.filter(it => it.standing.status is :accepted) {
    for block in one.standing.blocks { paid.append(minutes_between(block.from, block.to)) }
    for line in one.lines {
      (from, to) = (line.work.from, line.work.to)
      new_end = max(to, if from < block_end { block_end } else { from + one.terms.minimum_minutes })
      earned.append(minutes_between(max(from, block_end), new_end))
      block_end = new_end
    }
  }

  expect paid.size == earned.size and paid == earned
}

fn minutes_between(from: Int, to: Int) -> List<Int> { List.filled_by(to - from, i => from + i) }

// A tab counts just the nights on which its reader has a step to take.
fn expect_counted(it: Team, sheets: [Sheet]) {
  expect it.ann.send(Server.review.counts()).returned
    == sheets.count(one => one.standing.status is :returned and one.next_steps.has(:send))
  expect it.sue.send(Server.review.counts()).waiting
    == sheets.count(one => one.standing.status is :waiting)
}

// The list marks just the nights whose sheets give another total.
fn expect_marked(it: Team, sheets: [Sheet]) {
  expect it.ann.send(Server.nights.mine()).rows.filter(row => row.is_outdated).map(row => row.date)
    == sheets.filter(one => one.would_now_be is not none).map(one => one.clock.date)
}

// However Ann's nights stand when she leaves, Sue can put all of them right without her. Each that
// was accepted then pays what its mark said, or the same as before if it had none.
fn expect_put_right(team: Team) {
  it = team.with_ann_disabled()
  were_accepted = dates.map(date => it.sheet(date)).filter(one => one.standing.status is :accepted)
  for one in reverse were_accepted { it.step(:reopen, one.clock.date) }

  worked = dates.filter(date => not it.sheet(date).lines.is_empty())
  for date in worked { expect it.step(:accept, date) succeeds }

  sheets = worked.map(date => it.sheet(date))
  expect sheets.all(one => one.standing.status is :accepted and one.would_now_be is none)
  expect_fair_pay(sheets)
  expect_accepted_as_earned(sheets)
  for one in were_accepted {
    expect it.sheet(one.clock.date).standing.amount == (one.would_now_be else one.standing.amount)
  }
}

fn play_out(moves: [Move]) {
  with_team(team => {
    var it = copy team, model = Model {}
    for move in moves {
      if model.make(move.night, move.deed) {
        expect make(it, move) succeeds
      } else {
        expect make(it, move) fails refusal and refusal.kind is :invalid
      }

      if move.deed is :accept_while_disabled { it = it.with_ann_disabled(false) }
      sheets = dates.map(date => it.sheet(date))
      expect_fair_pay(sheets)
      expect_accepted_as_earned(sheets)
      expect_as_modeled(sheets, model)
      expect_counted(it, sheets)
      expect_marked(it, sheets)
    }

    accepted = dates.map(date => it.sheet(date).standing).filter(one => one.status is :accepted)
    to_pay = it.sue.send(Server.payroll.of_month(none))?.entries else []
    expect to_pay.sum(entry => entry.amount) == accepted.sum(one => one.amount)
    for kind in RateKind.all {
      (told, owed) = (
        to_pay.map(entry => entry.parts.get(kind)),
        accepted.map(one => one.breakdown.parts.get(kind)),
      )
      expect total(told) == total(owed)
        and told.sum(part => part.minutes) == owed.sum(part => part.minutes)
    }

    expect_put_right(it)
  })
}

test "every minute of work is paid just once, whatever is done in whatever order" (
  moves: [Move; 35],
) with scenarios {
  set_time_limit(10m)
  play_out(moves)
}

// Random moves seldom return a night, so this begins with one.
test "anything may follow a night's return" (deeds: [Deed; 4]) with scenarios {
  set_time_limit(10m)
  returning: List<Deed> = [:call_out(1, 1), :step(:send), :step(:send_back)]
  play_out((returning + deeds).map(deed => Move { night: 0, deed }))
}

// Random moves seldom change the price of an accepted night either.
test "any rates and holidays may follow a night's acceptance" (
  first: Extras,
  second: Extras,
  deeds: [Deed; 3],
) with scenarios {
  set_time_limit(10m)
  repricing: List<Deed> = [
    :set_rates(first),
    :call_out(1, 12),
    :settle,
    :toggle_holiday,
    :set_rates(second),
    :step(:reopen),
    :settle,
  ]
  play_out((repricing + deeds).map(deed => Move { night: 0, deed }))
}

// Nor do they often change how an accepted night meets the one before.
test "any minimum may follow the acceptance of a night, with or without the one before" (
  starts: [Quarters; 2],
  minimum: Quarters,
  is_first_accepted: Bool,
) with scenarios {
  set_time_limit(10m)
  first: List<Move> = [
    Move { night: 0, deed: :call_out(starts[0], 1) },
    Move { night: 0, deed: if is_first_accepted { :settle } else { :step(:send) } },
  ]
  second: List<Move> = [
    Move { night: 1, deed: :call_out(starts[1], 1) },
    Move { night: 1, deed: :settle },
    Move { night: 1, deed: :set_minimum(minimum) },
  ]
  play_out(first + second)
}

// Random moves seldom accept two nights whose pay meets, so this tries each way that it can.
test "two nights that meet are accepted and reopened in each order" with scenarios {
  set_time_limit(10m)
  (first_accepted, first_reopened) = (each(0, 1), each(0, 1))
  callouts: List<Move> = [
    Move { night: 0, deed: :call_out(1, 1) },  // at 10:30, which is paid until 12:30
    Move { night: 1, deed: :call_out(each(7, 8, 9, 10), 2) },  // at 12:00, 12:15, 12:30 or 12:45
  ]
  settle = [
    Move { night: first_accepted, deed: :settle },
    Move { night: 1 - first_accepted, deed: :settle },
  ]
  reopen = [
    Move { night: first_reopened, deed: :step(:reopen) },
    Move { night: 1 - first_reopened, deed: :step(:reopen) },
  ]
  if each(true, false) {
    play_out(callouts + settle + reopen + reopen)
  } else {
    play_out(
      [callouts[first_accepted], settle[0], callouts[1 - first_accepted], settle[1]]
        + reopen
        + reopen
    )
  }
}
