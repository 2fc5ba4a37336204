// One person's night, as it's saved.
import calls
import server/private_rows { Private, Reader }
import server/store
import ../share/entries { Entry, Note }
import ../share/night_clock { NightClock }
import ../share/parts { Part, Parts }
import ../share/spans { Minute, Span }
import ../share/steps { Status, Step }
import ../share/terms { Money, RateKind, Terms }
import ./breakdown { Breakdown, hundredths_in, minutes_in }
import ./night_rules
import ./rates { Stretch, Tariff }

// An id is unique within its night.
pub data Callout { id: Int, work: Span, note: Note = "" }

pub fn Callout.entry(self, clock: NightClock) -> Entry { Entry.of(@work, @note, clock) }

// What a supervisor accepted. It's saved, so that later terms, holidays or callouts can't change
// it.
pub type Award {
  pub readonly terms: Terms,
  pub readonly blocks: List<Span>,
  pub readonly amount: Money,
  by_kind: Breakdown? = none,  // none if it's from a release that had only the ordinary rate
}
  // Its amount is the price of its own blocks at its own terms, to the nearest hundredth.
  claim if @by_kind is some(priced) {
    priced.adds_up(@blocks)
      and hundredths_in(priced.parts) == @amount.units
      and every stretch in priced.stretches { @terms.rate_of(stretch.kind) == stretch.rate }
  } else {
    -30 < @amount.units * 60 - length_of(@blocks) * @terms.hourly_rate.units <= 30
  }

pub Award is store.Row

pub fn Award.new(tariff: Tariff, take blocks: List<Span>) -> Award {
  claim result.is_priced_by(tariff)

  priced = breakdown.price(tariff, blocks)
  Award { terms: tariff.terms, blocks, amount: priced.parts.amount(), by_kind: priced }
}

pub spec fn Award.is_priced_by(self, tariff: Tariff) -> Bool {
  @by_kind is some(priced) and tariff.prices_each_minute(@blocks, priced.stretches)
}

pub fn Award.breakdown(self) -> Breakdown {
  @by_kind else Breakdown {
    stretches: @blocks.map(span => Stretch { span, kind: :ordinary, rate: @terms.hourly_rate }),
    parts: Parts { ordinary: Part { minutes: spans.total_minutes(@blocks), amount: @amount } },
  }
}

spec fn length_of(blocks: [Span]) -> Int { blocks.sum(block => block.to - block.from) }

pub spec fn accepted_minutes(accepted: Award?, kind: RateKind) -> Int {
  award = accepted else return 0
  award.by_kind?.parts.get(kind).minutes
    else if kind is :ordinary { length_of(award.blocks) } else { 0 }
}

pub spec fn accepted_hundredths(accepted: Award?, kind: RateKind) -> Int {
  award = accepted else return 0
  award.by_kind?.parts.get(kind).amount.units
    else if kind is :ordinary { award.amount.units } else { 0 }
}

// `minutes` and `amount` are what this step adds to the person's pay, or takes back.
pub data Event {
  step: Step,
  at: Moment,
  by_id: Text,
  note: Note = "",
  minutes: Int = 0,
  amount: Money = 0,
  by_kind: Parts? = none,  // none if it's from a release that had only the ordinary rate
}

pub fn Event.parts(self) -> Parts {
  @by_kind else Parts { ordinary: Part { minutes: @minutes, amount: @amount } }
}

pub type Night {
  pub callouts: List<Callout> = [],
  pub day_ended: Minute? = none,  // when their ordinary work ended, if they've said
  pub readonly status: Status = :draft,
  pub readonly award: Award? = none,
  pub readonly history: List<Event> = [],
}
  claim (@status is :accepted) == (@award is not none)
  // However often it's reopened and accepted again, a night is paid once.
  claim @history.sum(event => event.amount.units) == (@award?.amount.units else 0)
  claim @history.sum(event => event.minutes) == length_of(@award?.blocks else [])
  // That goes for each kind of rate too, and each line's parts add up to that line.
  claim every kind in RateKind.all {
    @history.sum(event => event.parts().get(kind).minutes) == accepted_minutes(@award, kind)
      and @history.sum(event => event.parts().get(kind).amount.units)
        == accepted_hundredths(@award, kind)
  }
  claim every event in @history {
    minutes_in(event.parts()) == event.minutes
      and hundredths_in(event.parts()) == event.amount.units
  }

pub Night is store.Row

pub fn Night.new(take callouts: List<Callout> = []) -> Night { Night { callouts } }

pub fn Night.is_blank(self) -> Bool {
  @callouts.is_empty() and @day_ended is none and @status is :draft and @history.is_empty()
}

// A night that isn't saved counts as a blank one.
pub fn inside(row: Private<Night>?, reader: Reader) -> Night {
  stored = row else return Night()
  stored.read(reader) else panic("a night is saved under its owner")
}

pub table too_late(status: Status) -> Str {
  :draft    => "This night hasn't been sent, or has been taken back."
  :waiting  => "This night has been sent, and is waiting for a decision."
  :returned => "This night has already been returned."
  :accepted => "This night has already been accepted."
}

pub fn Night.with_work(self, take callouts: List<Callout>, day_ended: Minute?) -> Night {
  claim succeeds == (@status is :draft | :returned)
  claim if succeeds { night_rules.allows(:claimant, self, result) }

  if not @status.is_open() { fail calls.invalid(too_late(@status)) }
  Night { ..self, callouts, day_ended }
}

// `offer` is what the night comes to now. It's only kept if the step accepts it.
pub fn Night.take_step(
  edit self,
  take event: Event,
  offer: Award,
  is_claimant_disabled: Bool = false,
) {
  proved require event.step is not :accept or not @callouts.is_empty()
  claim steps.status_after(old @status, (old event).step, is_claimant_disabled) == @status
  claim if @status is :accepted { identical(@award, some(offer)) }
  claim not @history.is_empty()
    and night_rules.allows((old event).step.party(), old self, self, is_claimant_disabled)
  claim night_rules.records_step((old event).by_id, (old event).at, old self, self)

  status = steps.status_after(@status, event.step, is_claimant_disabled)
    else panic("the step has been checked")
  award: Award? = if status is :accepted { offer } else { none }
  event.minutes =
    spans.total_minutes(award?.blocks else []) - spans.total_minutes(@awarded_blocks())
  event.amount = (award?.amount else 0) - (@award?.amount else 0)
  (gained, lost) = (award?.breakdown().parts else Parts {}, @award?.breakdown().parts else Parts {})
  event.by_kind = gained.minus(lost)
  @status = status
  @award = award
  @history.push(event)
}

pub fn Night.awarded_blocks(self) -> List<Span> {
  claim if @award is some(award) { result == award.blocks } else { result.is_empty() }

  @award?.blocks else []
}

pub fn Night.pays_for(self, minute: Minute) -> Bool {
  @award is some(award) and award.blocks.any(block => block.has(minute))
}

pub fn Night.pays_from(self, minute: Minute) -> Bool {
  @award is some(award) and award.blocks.any(block => block.from == minute)
}

pub spec fn Night.works_in(self, minute: Minute) -> Bool {
  any callout in @callouts { callout.work.has(minute) }
}

// The sums and their claims both call this, so only its own claim would notice a mistake in it.
pub fn Night.callout_work(self) -> List<Span> {
  claim every callout in @callouts { result.has(callout.work) }
  claim every job in result {
    any callout in @callouts { callout.work == job }
  }

  @callouts.map(callout => callout.work)
}

// The day's work counts as its last minute, which is all that's known of it.
pub fn Night.all_work(self) -> List<Span> {
  var work = @callout_work()
  if @day_ended is some(end) { work.push(Span { from: end - 1, to: end }) }
  work
}
