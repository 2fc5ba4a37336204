// A night's callouts, each with what it adds to the pay.
import calls
import icons { Icon }
import widgets/dialog
import ../../share/night_clock { NightClock }
import ../../share/words
import ../../src/callouts
import ../../src/sheet { Line, Sheet }
import ./callout_forms { EditCalloutDialog, NewCalloutForm }

pub view Callouts(night: Sheet) {
  <article class="card stack">
    <h2>"Callouts"</h2>
    if night.lines.is_empty() {
      <p class="muted">
        "None yet. This night runs from noon on {words.day(night.clock.date)} to noon the next day."
      </p>
    } else {
      <ol class="callouts">
        for line in night.lines { <CalloutRow line={line} night={night}/> }
      </ol>
    }
    if night.may_edit {
      <NewCalloutForm clock={night.clock}/>
    } else if night.is_own and night.standing.status is :waiting {
      <p class="muted">"Called out again? Take the claim back to add to it."</p>
    } else if night.is_own {
      <p class="muted">"If a callout is missing, ask your supervisor to reopen this night."</p>
    }
  </article>
}

view CalloutRow(line: Line, night: Sheet) {
  <li>
    <p>
      <strong class="times">{night.clock.span_label(line.work)}</strong>
      <span class="muted">" · {words.length(line.work.minutes())}"</span>
    </p>
    <span class="badge effect" class.primary={line.paid_minutes > 0}>{effect_of(line)}</span>
    if not line.entry.note.is_blank() { <small class="note muted">{line.entry.note}</small> }
    if night.may_edit { <CalloutButtons line={line} clock={night.clock}/> }
  </li>
}

fn effect_of(line: Line) -> Text {
  if line.opens_block { return "New block, {words.length(line.paid_minutes)}" }
  if line.paid_minutes > 0 { return "Extends by {words.length(line.paid_minutes)}" }
  "Already covered"
}

view CalloutButtons(line: Line, clock: NightClock) {
  live decision = calls.deciding_on(line.entry)
  live times = clock.span_label(line.work)
  var is_editing = false

  <div class="callout-buttons">
    <button class="ghost icon small" aria-label="Edit {@times}" on.click={@is_editing = true}>
      <Icon name={icons.pencil}/>
    </button>
    <button
      class="ghost icon small"
      aria-label="Remove {@times}"
      on.click={
        if await dialog.confirm(
          "Remove the callout at {@times}?",
          accept: "Remove it",
          is_destructive: true,
        ) {
          await Server.callouts.remove(clock.date, line.id, @decision.seen)
        }
      }
    >
      <Icon name={icons.trash_2}/>
    </button>
  </div>
  if @is_editing {
    <EditCalloutDialog line={line} clock={clock} on.close={@is_editing = false}/>
  }
}
