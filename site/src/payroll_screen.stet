// A month's accepted pay, to hand on to whoever runs the payroll.
import icons { Icon }
import locale
import time
import ../../src/payroll { LeftBehind, PayEntry, PayMonth }
import ./money
import ./payroll_csv { download }
import ./payroll_tables { EntriesTable, KindsTable, TotalsTable }
import ./payroll_totals
import ./shell { Shell }

view PayrollScreen(month: time.YearMonth? = none) at "/payroll" in Shell {
  live found = await Server.payroll.of_month(month)

  <title>"Payroll"</title>
  if @found is some(pay) {
    <MonthHeader pay={pay}/>
    if pay.entries.is_empty() {
      <div class="empty">
        <Icon name={icons.banknote}/>
        <p>"You have nothing to pay for this month."</p>
      </div>
    } else {
      <OwnLines entries={pay.entries} currency={pay.currency}/>
    }
    for left in pay.left_behind { <LeftBehindLines pay={pay} left={left}/> }
  } else {
    <p class="empty">"An admin hasn't set up the agreement yet."</p>
  }
}

view MonthHeader(pay: PayMonth) {
  <header>
    <hgroup>
      <h1>"Payroll for {locale.date(pay.month.first_day(), :month_and_year)}"</h1>
      <p>"This has the nights that you accepted or reopened in this month."</p>
    </hgroup>
    <div class="row">
      if pay.month.plus_months(-1) is some(earlier) {
        <a class="button icon" href="/payroll?month={earlier}" aria-label="Previous month">
          <Icon name={icons.chevron_left}/>
        </a>
      }
      if pay.month.plus_months(1) is some(next) {
        <a class="button icon" href="/payroll?month={next}" aria-label="Next month">
          <Icon name={icons.chevron_right}/>
        </a>
      }
      <button
        class="primary"
        disabled={pay.entries.is_empty()}
        on.click={download(pay.entries, pay.currency, "callouts-{pay.month}")}
      >
        <Icon name={icons.download}/>"Download CSV"
      </button>
    </div>
  </header>
}

view OwnLines(entries: List<PayEntry>, currency: Str) {
  live totals = payroll_totals.of(entries)

  <h2>"{money.text(entries.sum(entry => entry.amount), currency)} to pay"</h2>
  <TotalsTable rows={@totals.by_person} currency={currency}/>
  <h2>"By kind of rate"</h2>
  <KindsTable rows={@totals.by_kind} currency={currency}/>
  <h2>"Night by night"</h2>
  <EntriesTable entries={entries} currency={currency} label="Each night" class="entries"/>
}

view LeftBehindLines(pay: PayMonth, left: LeftBehind) {
  <section class="stack left-behind">
    <div class="row">
      <h2>"Decided by {left.decider}"</h2>
      <button
        class="end"
        aria-label="Download their CSV ({left.email})"
        on.click={download(left.entries, pay.currency, "check-{pay.month}-decided-by-{left.email}")}
      >
        <Icon name={icons.download}/>"Download their CSV"
      </button>
    </div>
    <p class="alert warning">
      "These may have been paid already, so check first. They're in the payroll of {left.decider} ({left.email}), who is disabled or is no longer a supervisor, and aren't in your totals or your CSV."
    </p>
    <EntriesTable entries={left.entries} currency={pay.currency} label="Decided by {left.decider}"/>
  </section>
}
