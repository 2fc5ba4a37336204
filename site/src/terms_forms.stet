// The admin's forms for the agreement's terms.
import editing { Draft }
import time
import widgets/dialog
import ../../share/terms { Terms }
import ../../src/agreement { Period }
import ./layout { Field, SaveOrCancel }

// The form starts from the latest terms, since usually only one of them changes. The first terms
// reach back a month, so that people can enter the nights that they've just had.
pub view NewTermsDialog(latest: Terms?, on.close) {
  var a_month_ago = time.date(Clock.now() - 24h * 31)
  var draft = Draft<Period>.blank().preset((edit new) => {
    if latest is some(agreed) { new.terms.set(agreed) } else { new.first_night.set(@a_month_ago) }
  })

  <dialog.Dialog aria-label="New terms" on.close={on.close()}>
    <form
      edits={edit @draft}
      key={1}
      on.submit={
        await Server.agreement.add_period(form)
        on.close()
      }
    >
      <h2>"New terms"</h2>
      <Field label="First night" type="date" value={edit @draft.first_night} required/>
      <TermsFields agreed={edit @draft.terms}/>
      <SaveOrCancel on.cancel={on.close()}/>
    </form>
  </dialog.Dialog>
}

pub view EditTermsDialog(period: Period, on.close) {
  var draft = Draft.of(period.terms)

  <dialog.Dialog aria-label="Correct these terms" on.close={on.close()}>
    <form
      edits={edit @draft}
      key={period.first_night}
      on.submit={
        await Server.agreement.change_terms(period.first_night, form)
        on.close()
      }
    >
      <h2>"Correct these terms"</h2>
      <p class="muted">"This changes each of their nights that hasn't been accepted."</p>
      <TermsFields agreed={edit @draft}/>
      <SaveOrCancel on.cancel={on.close()}/>
    </form>
  </dialog.Dialog>
}

view TermsFields(edit agreed: Draft<Terms>) {
  <div class="field-pair">
    <Field
      label="Minimum block, in minutes"
      inputmode="numeric"
      value={edit @agreed.minimum_minutes}
      required
    />
    <Field label="Hourly rate" inputmode="decimal" value={edit @agreed.hourly_rate} required/>
  </div>
  <HigherRateFields agreed={edit @agreed}/>
  <div class="field-pair">
    <Field
      label="Unbroken rest, in hours"
      inputmode="decimal"
      value={edit @agreed.rest_hours}
      required
    />
    <Field label="Usual start of work" type="time" value={edit @agreed.usual_start} required/>
  </div>
  <label>
    <input type="checkbox" checked={edit @agreed.earlier_rest_counts}/>
    "A full rest still counts if a callout comes after it"
  </label>
  <small class="muted">
    "If this is ticked, a callout after a full rest earns no more rest, however long it is."
  </small>
  <label>
    <input type="checkbox" checked={edit @agreed.has_days_off}/>
    "Weekends and holidays are days off"
  </label>
}

view HigherRateFields(edit agreed: Draft<Terms>) {
  <label>
    <input type="checkbox" checked={edit @agreed.late}/> "Late hours have their own rate"
  </label>
  if @agreed.late.is_on() {
    <Field label="Late rate" inputmode="decimal" value={edit @agreed.late.rate} required/>
    <div class="field-pair">
      <Field label="Late hours start" type="time" value={edit @agreed.late.start} required/>
      <Field label="Late hours end" type="time" value={edit @agreed.late.end} required/>
    </div>
  }
  <div class="field-pair day-rates">
    <Field
      label="Saturday rate"
      inputmode="decimal"
      placeholder="None"
      value={edit @agreed.saturday_rate}
    />
    <Field
      label="Sunday rate"
      inputmode="decimal"
      placeholder="None"
      value={edit @agreed.sunday_rate}
    />
    <Field
      label="Holiday rate"
      inputmode="decimal"
      placeholder="None"
      value={edit @agreed.holiday_rate}
    />
  </div>
}
