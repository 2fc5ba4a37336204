// The terms that nights are worked out by.
import calls
import widgets/dialog
import ../../share/terms { RateKind, Terms }
import ../../share/words
import ../../share/workplace { Workplace }
import ../../src/account
import ../../src/agreement { Period }
import ./holiday_list { HolidayList }
import ./layout { Stat }
import ./money
import ./shell { Shell }
import ./terms_forms { EditTermsDialog, NewTermsDialog }
import ./workplace_form { WorkplaceForm }

view AgreementScreen() at "/agreement" in Shell {
  live me = await Server.account.me()
  live current = await Server.agreement.current()
  var is_adding = false

  <title>"The agreement"</title>
  <header>
    <hgroup>
      <h1>"The agreement"</h1>
      <p>"Each night uses the terms for its date, and keeps them once it's accepted."</p>
    </hgroup>
    if @me.is_admin and @current.workplace is not none {
      <button class="primary" on.click={@is_adding = true}>"Add terms"</button>
    }
  </header>
  if @current.workplace is some(place) {
    if @current.periods.is_empty() {
      <p class="empty">"No terms have been set yet, so nobody can enter a night."</p>
    }
    for i, period in @current.periods {
      <PeriodCard period={period} currency={place.currency}>
        if @me.is_admin {
          <PeriodButtons period={period} is_earliest={i == @current.periods.size - 1}/>
        }
      </PeriodCard>
    }
    <WorkplaceLine place={place} may_change={@me.is_admin}/>
    <HolidayList listed={@current.holidays} may_change={@me.is_admin}/>
  } else if @me.is_admin {
    <div class="card short-form"><WorkplaceForm saved={none} on.save={}/></div>
  } else {
    <p class="empty">"An admin hasn't set up the agreement yet."</p>
  }
  if @is_adding {
    <NewTermsDialog latest={@current.periods.first()?.terms} on.close={@is_adding = false}/>
  }
}

view PeriodCard(period: Period, currency: Str, children: view()) {
  <article class="card stack period">
    <div class="row">
      <h2>"From {words.day_and_year(period.first_night)}"</h2>
      <div class="row end">children()</div>
    </div>
    <TermsFigures agreed={period.terms} currency={currency}/>
  </article>
}

view TermsFigures(agreed: Terms, currency: Str) {
  live higher =
    RateKind.all.filter(kind => kind is not :ordinary and agreed.rate_of(kind) is not none)

  <dl class="stats">
    <Stat
      label="Minimum block"
      figure={words.length(agreed.minimum_minutes)}
      detail="However short the call"
    />
    <Stat
      label="Hourly rate"
      figure={money.text(agreed.hourly_rate, currency)}
      detail={if @higher.is_empty() { "For all paid time" } else { "For ordinary time" }}
    />
    <Stat
      label="Unbroken rest"
      figure={words.length(agreed.rest_minutes())}
      detail={
        if agreed.earlier_rest_counts {
          "A callout after a full rest earns no more rest, however long it is"
        } else {
          "Starts again after every call"
        }
      }
    />
    <Stat
      label="Usual start"
      figure={words.clock_time(agreed.usual_start)}
      detail="Nobody is due back earlier"
    />
  </dl>
  <p class="days-off">
    if agreed.has_days_off {
      "Weekends and holidays are days off, so nobody is due back on one."
    } else {
      "Weekends and holidays aren't days off, so people can be due back on any day."
    }
  </p>
  if not @higher.is_empty() {
    <dl class="stats higher-rates">
      for kind in @higher key kind {
        rate = agreed.rate_of(kind) else continue
        <Stat
          label="{kind.label} rate"
          figure={money.text(rate, currency)}
          detail={hours_of(kind, agreed)}
        />
      }
    </dl>
    <p class="muted">
      "Each minute earns the highest rate that applies to it. Rates are never added together."
    </p>
  }
}

fn hours_of(kind: RateKind, agreed: Terms) -> Text {
  if kind is :late and agreed.late is some(late) {
    return "From {words.clock_time(late.start)} to {words.clock_time(late.end)}"
  }

  "From midnight to midnight"
}

view PeriodButtons(period: Period, is_earliest: Bool) {
  live decision = calls.deciding_on(period)
  live name = "the terms from {words.day_and_year(period.first_night)}"
  var is_editing = false

  <button class="small" aria-label="Edit {@name}" on.click={@is_editing = true}>"Edit"</button>
  if not is_earliest {
    <button
      class="small ghost"
      aria-label="Remove {@name}"
      on.click={
        if await dialog.confirm("Remove {@name}?", accept: "Remove them", is_destructive: true) {
          await Server.agreement.remove_period(@decision.seen)
        }
      }
    >
      "Remove"
    </button>
  }
  if @is_editing {
    <EditTermsDialog period={period} on.close={@is_editing = false}/>
  }
}

view WorkplaceLine(place: Workplace, may_change: Bool) {
  var is_editing = false

  <div class="row">
    <p class="muted">"Times are in {place.zone}, and pay is in {place.currency}."</p>
    if may_change {
      <button class="link" on.click={@is_editing = true}>"Change"</button>
    }
  </div>
  if @is_editing {
    <dialog.Dialog aria-label="Time zone and currency" on.close={@is_editing = false}>
      <WorkplaceForm saved={place} on.save={@is_editing = false}/>
    </dialog.Dialog>
  }
}
