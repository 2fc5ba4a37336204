// Where a claim stands, what has happened to it, and the buttons that move it on.
import calls
import icons { Icon }
import widgets/dialog
import widgets/toasts
import ../../share/steps { Status, Step }
import ../../src/claims
import ../../src/sheet { Sheet }
import ./decisions
import ./layout { SaveOrCancel }
import ./money

pub table status_label(status: Status) -> Str {
  :draft    => "Not sent"
  :waiting  => "Waiting"
  :returned => "Returned"
  :accepted => "Accepted"
}

pub view StatusBadge(status: Status) {
  <span
    class="badge claim-status"
    class.primary={status is :waiting}
    class.warning={status is :returned}
    class.success={status is :accepted}
  >
    {status_label(status)}
  </span>
}

pub view StepButtons(person_id: Text, night: Sheet) {
  live decision = decisions.deciding(person_id, night)
  live amount = money.text(night.standing.amount, night.currency)
  var explaining: Step? = none

  action take_step(step: Step, done: Text) {
    skip if running

    if step.party() is :supervisor {
      await @decision.take_step(step)
    } else {
      // allow(unchecked-edit): a claimant who has corrected a night knows that it has changed.
      seen = calls.Seen.of(night.standing)
      await Server.claims.take_step(person_id, night.clock.date, step, seen)
    }

    toasts.show(done, kind: :success)
  }

  <div class="row step-buttons">
    for step in night.next_steps key step {
      match step {
        :send => <button class="primary" on.click={take_step(step, "Sent")}>
          <Icon name={icons.send}/>"Send the claim"
        </button>
        :take_back => <button on.click={take_step(step, "Taken back")}>"Take it back"</button>
        :accept => <button
          class="primary"
          disabled={not night.is_over}
          on.click={take_step(step, "Accepted {@amount}")}
        >
          <Icon name={icons.check}/>"Accept {@amount}"
        </button>
        :send_back => <button on.click={@explaining = step}>"Return it"</button>
        :reopen => <button on.click={@explaining = step}>"Reopen it"</button>
      }
    }
  </div>
  if @explaining is some(step) {
    <dialog.Dialog aria-label="Return this night" on.close={@explaining = none}>
      <form
        on.submit={
          await @decision.take_step(step, form)
          if @explaining == step { @explaining = none }
        }
      >
        <h2>"Return this night to {night.person}"</h2>
        if step is :reopen {
          <p class="muted">"Payroll will take back {@amount} until the night is accepted again."</p>
        }
        <label>"What needs to change?" <textarea name="note" required autofocus></textarea></label>
        <SaveOrCancel label="Return" on.cancel={@explaining = none}/>
      </form>
    </dialog.Dialog>
  }
}

pub view ReturnNotice(night: Sheet) {
  if night.standing.status is :returned and night.history.last() is some(latest) {
    <p class="alert warning reason">"{latest.by} returned this night: {latest.note}"</p>
  }
}

pub view DisabledNotice(person: Str) {
  <p class="alert leaver">
    "{person} is disabled, and can't change or send a night. You can accept any that has a callout, as it stands."
  </p>
}

pub view OutdatedNotice(night: Sheet) {
  if night.would_now_be is some(total) {
    <p class="alert warning outdated">
      "Worked out afresh with the nights around it, this night would now be {money.text(total, night.currency)}. It still pays the {money.text(night.standing.amount, night.currency)} that was accepted, and only reopening corrects it. A night next to it may need reopening too."
    </p>
  }
}

pub view TooEarlyNotice(night: Sheet) {
  if night.next_steps.has(:accept) and not night.is_over {
    <p class="alert too-early">
      "You can accept this night from {night.clock.closing_label()}, when it's over by the team's clocks."
    </p>
  }
}

table past_tense(step: Step) -> Str {
  :send      => "sent it"
  :take_back => "took it back"
  :accept    => "accepted it"
  :send_back => "returned it"
  :reopen    => "reopened it"
}

pub view History(night: Sheet) {
  <article class="card stack">
    <h2>"History"</h2>
    <ol class="history">
      for i, past in night.history key i {
        <li>
          <span class="deed">"{past.by} {past_tense(past.step)}"</span>
          <small class="muted">{past.when}</small>
          if not past.note.is_blank() { <q class="muted reason">{past.note}</q> }
        </li>
      }
    </ol>
  </article>
}
