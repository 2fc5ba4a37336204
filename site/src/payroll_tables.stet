// Payroll's three tables.
import extra/data_table
import ../../share/words
import ../../src/payroll { PayEntry }
import ./money
import ./payroll_totals { KindTotal, PersonTotal }

pub view TotalsTable(rows: List<PersonTotal>, currency: Str) {
  live columns = [
    data_table.column("person", "Person"),
    data_table.column("minutes", "Paid time", numeric: true),
    data_table.column("amount", "Pay", numeric: true),
  ]
  live table = data_table.table(rows, total => total.id, @columns, default_sort: "person")

  <data_table.Table table={@table} label="Each person's total" class="totals">
    view cell(total, field) {
      match field {
        "minutes" => "{words.length(total.minutes)}"
        "amount" => <strong>{money.text(total.amount, currency)}</strong>
        else => "{total.person}"
      }
    }
  </data_table.Table>
  if rows.size > 10 { <data_table.Footer table={@table}/> }
}

pub view KindsTable(rows: List<KindTotal>, currency: Str) {
  live columns = [
    data_table.column("person", "Person"),
    data_table.column("kind", "Kind"),
    data_table.column("minutes", "Paid time", numeric: true),
    data_table.column("amount", "Pay", numeric: true),
  ]
  live table = data_table.table(rows, row => row.id, @columns, default_sort: "person")

  <data_table.Table
    table={@table}
    label="Each person's pay by kind"
    empty="Each kind comes to nothing."
    class="kinds"
  >
    view cell(row, field) {
      match field {
        "kind" => "{row.kind.label}"
        "minutes" => "{words.length(row.minutes)}"
        "amount" => "{money.text(row.amount, currency)}"
        else => "{row.person}"
      }
    }
  </data_table.Table>
  if rows.size > 10 { <data_table.Footer table={@table}/> }
}

pub view EntriesTable(entries: List<PayEntry>, currency: Str, label: Str, ...div) {
  live columns = [
    data_table.column("person", "Person"),
    data_table.column("night", "Night"),
    data_table.column("decided", "Decision"),
    data_table.column("minutes", "Paid time", numeric: true),
    data_table.column("amount", "Pay", numeric: true),
  ]
  live table = data_table.table(entries, entry => entry.id, @columns, default_sort: "person")

  <data_table.Table table={@table} label={label} ...>
    view cell(entry, field) {
      match field {
        "night" if entry.may_open => <a
          class="row-link"
          href="/nights/{entry.person_id}/{entry.night}"
        >
          {words.day_and_year(entry.night)}
        </a>
        "night" => "{words.day_and_year(entry.night)}"
        "decided" if entry.is_reopening => <span class="warning">
          "Reopened {words.day(entry.decided)}"
        </span>
        "decided" => "Accepted {words.day(entry.decided)}"
        "minutes" => "{words.length(entry.minutes)}"
        "amount" => "{money.text(entry.amount, currency)}"
        else => "{entry.person}"
      }
    }
  </data_table.Table>
  if entries.size > 10 { <data_table.Footer table={@table}/> }
}
