// A night's pay, by kind of rate.
import fields
import extra/data_table
import ../../share/terms { Money, RateKind }
import ../../share/words
import ../../src/sheet { Sheet }
import ./money

data RateRow { kind: RateKind, minutes: Int, rate: Money, amount: Money }

RateRow is fields.Fields

fn rows_of(night: Sheet) -> List<RateRow> {
  priced = night.standing.breakdown
  RateKind.all.filter_map(kind => {
    rate = (try priced.stretches.first_where(stretch => stretch.kind == kind)).rate
    part = priced.parts.get(kind)
    RateRow { kind, minutes: part.minutes, rate, amount: part.amount }
  })
}

pub view RateWorkings(night: Sheet) {
  live columns = [
    data_table.column("kind", "Kind", sortable: false),
    data_table.column("minutes", "Paid time", sortable: false, numeric: true),
    data_table.column("rate", "Rate", sortable: false, numeric: true),
    data_table.column("amount", "Pay", sortable: false, numeric: true),
  ]
  live table = data_table.table(rows_of(night), row => row.kind.name, @columns)

  <article class="card stack by-rate">
    <h2>"Pay by rate"</h2>
    <data_table.Table table={@table} label="Pay by rate" cards={false}>
      view cell(row, field) {
        match field {
          "minutes" => "{words.length(row.minutes)}"
          "rate" => "{money.text(row.rate, night.currency)}"
          "amount" => "{money.text(row.amount, night.currency)}"
          else => "{row.kind.label}"
        }
      }
    </data_table.Table>
    for holiday in night.standing.breakdown.holidays {
      <p class="holiday-name">"Holiday pay is for {holiday.name}, {words.day(holiday.date)}."</p>
    }
  </article>
}
