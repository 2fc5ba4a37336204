// A night's totals, and how they were worked out.
import editing { Draft }
import widgets/toasts
import ../../share/spans
import ../../share/words
import ../../src/callouts
import ../../src/recoveries { Recovery }
import ../../src/sheet { Sheet }
import ./layout { Field, Stat }
import ./money

// A night with only a day's end has a rest, but no pay.
pub view Figures(night: Sheet, recovery: Recovery) {
  <dl class="stats">
    if not night.lines.is_empty() {
      <Stat
        label="Pay"
        figure={money.text(night.standing.amount, night.currency)}
        detail="At {range_of_rates(night)} an hour"
      />
      <Stat
        label="Paid time"
        figure={words.length(spans.total_minutes(night.standing.blocks))}
        detail="{night.lines.size.with_noun("callout", "callouts")} in {night.standing.blocks.size.with_noun("block", "blocks")}"
      />
    }
    <Stat
      label="Rest complete"
      figure={night.clock.label_with_day(recovery.rest.to)}
      detail="{words.length(recovery.rest.minutes())} from {night.clock.label_with_day(recovery.rest.from)}"
    />
    <Stat
      label="Due back"
      figure={night.put_off_to else night.clock.label_with_day(recovery.due_back)}
      detail={why_due_then(recovery)}
    />
  </dl>
}

fn why_due_then(recovery: Recovery) -> Text {
  if recovery.is_put_off {
    return "The next working day, as weekends and holidays are days off"
  }

  delay = recovery.due_back - recovery.usual_start
  if delay > 0 { "{words.length(delay)} later than usual" } else { "At the usual time" }
}

fn range_of_rates(night: Sheet) -> Text {
  earned = night.standing.breakdown.stretches.map(stretch => stretch.rate)
  lowest = earned.min() else night.terms.hourly_rate
  highest = earned.max() else lowest
  if lowest == highest { return money.text(lowest, night.currency) }
  "{money.text(lowest, night.currency)} to {money.text(highest, night.currency)}"
}

pub view PayWorkings(night: Sheet) {
  <article class="card stack">
    <h2>"Paid blocks"</h2>
    <p class="muted">
      "A callout earns at least {words.length(night.terms.minimum_minutes)}. A call that begins in that time adds only what runs past its end."
    </p>
    if not night.standing.blocks.is_empty() {
      <ul class="sums">
        for block in night.standing.blocks key block.from {
          <li>
            <span>{night.clock.span_label(block)}</span><span>{words.length(block.minutes())}</span>
          </li>
        }
      </ul>
    }
    if shares_a_block(night) {
      <p class="alert">
        "Some of this time is paid on the night before or after, so it isn't paid here."
      </p>
    }
  </article>
}

fn shares_a_block(night: Sheet) -> Bool {
  blocks = night.standing.blocks
  blocks.any(block => block.minutes() < night.terms.minimum_minutes)
    or night.lines.any(line => not blocks.any(block => block.has(line.work.from)))
}

fn was_rest_broken_elsewhere(night: Sheet) -> Bool {
  begins = night.recovery?.rest.from else return false
  night.day_ended != begins and night.lines.all(line => line.work.to != begins)
}

pub view RestWorkings(night: Sheet) {
  <article class="card stack">
    <h2>"Rest"</h2>
    <p class="muted">
      "It takes {words.length(night.terms.rest_minutes())} unbroken, counted from the end of the work and not of the paid block. "
      if night.terms.earlier_rest_counts {
        "A full rest between the day's work and a callout counts, if the day's end is given."
      } else {
        "Every callout starts it again."
      }
    </p>
    if was_rest_broken_elsewhere(night) {
      <p class="alert warning">
        "Work on another night's sheet broke this rest, so it began again."
      </p>
    }
    if night.may_edit {
      <DayEndForm night={night}/>
    } else if night.day_ended is some(end) {
      <p>"The day's work ended at {night.clock.label(end)}."</p>
    }
  </article>
}

view DayEndForm(night: Sheet) {
  var draft = Draft.of(night.day_ended.map(end => night.clock.time_at(end)))

  <form
    class="day-end"
    edits={edit @draft}
    key={night.clock.date}
    on.submit={
      await Server.callouts.set_day_end(night.clock.date, form)
      toasts.show("Saved", kind: :success)
    }
  >
    <Field label="My day's work ended at (optional)" type="time" value={edit @draft}/>
    <button>"Set"</button>
  </form>
}
