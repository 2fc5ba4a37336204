// A month's accepted pay, to hand on to whoever runs the payroll.
import browser
import csv
import fields
import icons { Icon }
import locale
import time
import extra/data_table
import ../../share/parts { Part, Parts }
import ../../share/terms { Money, RateKind }
import ../../share/words
import ../../src/payroll { LeftBehind, PayEntry, PayMonth }
import ./money
import ./shell { Shell }

view PayrollScreen(month: time.YearMonth? = none) at "/payroll" in Shell {
  live found = await Server.payroll.of_month(month)

  <title>"Payroll"</title>
  if @found is some(pay) {
    <MonthHeader pay={pay}/>
    if pay.entries.is_empty() {
      <div class="empty">
        <Icon name={icons.banknote}/>
        <p>"You have nothing to pay for this month."</p>
      </div>
    } else {
      <h2>"{money.text(pay.entries.sum(entry => entry.amount), pay.currency)} to pay"</h2>
      <TotalsTable pay={pay}/>
      <h2>"By kind of rate"</h2>
      <KindsTable pay={pay}/>
      <h2>"Night by night"</h2>
      <EntriesTable
        entries={pay.entries}
        currency={pay.currency}
        label="Each night"
        class="entries"
      />
    }
    for left in pay.left_behind { <LeftBehindLines pay={pay} left={left}/> }
  } else {
    <p class="empty">"An admin hasn't set up the agreement yet."</p>
  }
}

view MonthHeader(pay: PayMonth) {
  <header>
    <hgroup>
      <h1>"Payroll for {locale.date(pay.month.first_day(), :month_and_year)}"</h1>
      <p>"This has the nights that you accepted or reopened in this month."</p>
    </hgroup>
    <div class="row">
      if pay.month.plus_months(-1) is some(earlier) {
        <a class="button icon" href="/payroll?month={earlier}" aria-label="Previous month">
          <Icon name={icons.chevron_left}/>
        </a>
      }
      if pay.month.plus_months(1) is some(next) {
        <a class="button icon" href="/payroll?month={next}" aria-label="Next month">
          <Icon name={icons.chevron_right}/>
        </a>
      }
      <button
        class="primary"
        disabled={pay.entries.is_empty()}
        on.click={download(pay.entries, pay.currency, "callouts-{pay.month}")}
      >
        <Icon name={icons.download}/>"Download CSV"
      </button>
    </div>
  </header>
}

view LeftBehindLines(pay: PayMonth, left: LeftBehind) {
  <section class="stack left-behind">
    <div class="row">
      <h2>"Decided by {left.decider}"</h2>
      <button
        class="end"
        aria-label="Download their CSV ({left.email})"
        on.click={download(left.entries, pay.currency, "check-{pay.month}-decided-by-{left.email}")}
      >
        <Icon name={icons.download}/>"Download their CSV"
      </button>
    </div>
    <p class="alert warning">
      "These may have been paid already, so check first. They're in the payroll of {left.decider} ({left.email}), who is disabled or is no longer a supervisor, and aren't in your totals or your CSV."
    </p>
    <EntriesTable entries={left.entries} currency={pay.currency} label="Decided by {left.decider}"/>
  </section>
}

fn download(entries: [PayEntry], currency: Str, name: Str) {
  Files.download(File([spreadsheet(entries, currency)], "{name}.csv"))
}

fn spreadsheet(entries: [PayEntry], currency: Str) -> Text {
  var writer = csv.Writer.for_people(',', [:words, :words])
  var headings: List<Text> = [
    "Person", "Email", "Night", "Decided", "Minutes", "Amount", "Currency",
  ]
  for kind in RateKind.all {
    headings.extend(["{kind.label} minutes", "{kind.label} amount"])
  }

  writer.write_row(headings)
  for it in entries {
    var cells: List<Text> = [
      it.person,
      it.email,
      "{it.night}",
      "{it.decided}",
      "{it.minutes}",
      "{it.amount}",
      currency,
    ]
    for kind in RateKind.all {
      part = it.parts.get(kind)
      cells.extend(["{part.minutes}", "{part.amount}"])
    }

    writer.write_row(cells)
  }

  "\u{feff}{writer.take_text()}"  // Excel needs this mark to read the names as UTF-8.
}

data PersonTotal {
  id: Text,
  person: Text,
  minutes: Int = 0,
  amount: Money = 0,
  parts: Parts = Parts {},
}

PersonTotal is fields.Fields

fn totals_of(entries: [PayEntry]) -> List<PersonTotal> {
  var totals = Map<Text, PersonTotal>()
  for entry in entries {
    edit total = totals.get_or_insert(entry.person_id, PersonTotal {
      id: entry.person_id,
      person: entry.person,
    })

    total.minutes += entry.minutes
    total.amount += entry.amount
    total.parts = total.parts.plus(entry.parts)
  }

  totals.values()
}

view TotalsTable(pay: PayMonth) {
  live columns = [
    data_table.column("person", "Person"),
    data_table.column("minutes", "Paid time", numeric: true),
    data_table.column("amount", "Pay", numeric: true),
  ]
  live table =
    data_table.table(totals_of(pay.entries), total => total.id, @columns, default_sort: "person")

  <data_table.Table table={@table} label="Each person's total" class="totals">
    view cell(total, field) {
      match field {
        "minutes" => "{words.length(total.minutes)}"
        "amount" => <strong>{money.text(total.amount, pay.currency)}</strong>
        else => "{total.person}"
      }
    }
  </data_table.Table>
  if @table.records.size > 10 { <data_table.Footer table={@table}/> }
}

data KindTotal { id: Text, person: Text, kind: RateKind, minutes: Int, amount: Money }

KindTotal is fields.Fields

// A corrected rate can leave an amount with no minutes, and that's listed too.
fn kinds_of(total: PersonTotal) -> List<KindTotal> {
  RateKind.all.filter(kind => total.parts.get(kind) != Part {}).map(kind => {
    Part { minutes, amount } = total.parts.get(kind)
    KindTotal { id: "{total.id} {kind.name}", person: total.person, kind, minutes, amount }
  })
}

view KindsTable(pay: PayMonth) {
  live columns = [
    data_table.column("person", "Person"),
    data_table.column("kind", "Kind"),
    data_table.column("minutes", "Paid time", numeric: true),
    data_table.column("amount", "Pay", numeric: true),
  ]
  live rows = totals_of(pay.entries).flat_map(kinds_of)
  live table = data_table.table(@rows, row => row.id, @columns, default_sort: "person")

  <data_table.Table
    table={@table}
    label="Each person's pay by kind"
    empty="Each kind comes to nothing."
    class="kinds"
  >
    view cell(row, field) {
      match field {
        "kind" => "{row.kind.label}"
        "minutes" => "{words.length(row.minutes)}"
        "amount" => "{money.text(row.amount, pay.currency)}"
        else => "{row.person}"
      }
    }
  </data_table.Table>
  if @rows.size > 10 { <data_table.Footer table={@table}/> }
}

view EntriesTable(entries: List<PayEntry>, currency: Str, label: Str, ...div) {
  live columns = [
    data_table.column("person", "Person"),
    data_table.column("night", "Night"),
    data_table.column("decided", "Decision"),
    data_table.column("minutes", "Paid time", numeric: true),
    data_table.column("amount", "Pay", numeric: true),
  ]
  live table = data_table.table(entries, entry => entry.id, @columns, default_sort: "person")

  <data_table.Table table={@table} label={label} ...>
    view cell(entry, field) {
      match field {
        "night" if entry.may_open => <a
          class="row-link"
          href="/nights/{entry.person_id}/{entry.night}"
        >
          {words.day_and_year(entry.night)}
        </a>
        "night" => "{words.day_and_year(entry.night)}"
        "decided" if entry.is_reopening => <span class="warning">
          "Reopened {words.day(entry.decided)}"
        </span>
        "decided" => "Accepted {words.day(entry.decided)}"
        "minutes" => "{words.length(entry.minutes)}"
        "amount" => "{money.text(entry.amount, currency)}"
        else => "{entry.person}"
      }
    }
  </data_table.Table>
  if entries.size > 10 { <data_table.Footer table={@table}/> }
}
