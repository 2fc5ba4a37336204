// A table of nights, each of which leads to its sheet.
import extra/data_table { Column }
import ../../share/night_clock { minutes_a_day }
import ../../share/spans { Minute, Span }
import ../../share/words
import ../../src/nights { NightRow, Outline }
import ./claim_steps { StatusBadge }
import ./money

pub fn night_columns() -> List<Column> {
  [
    data_table.column("date", "Night"),
    data_table.column("drawing", "Noon to noon", sortable: false, has_data: false),
    data_table.column("callouts", "Callouts", numeric: true),
    data_table.column("paid_minutes", "Paid time", numeric: true),
    data_table.column("amount", "Pay", numeric: true),
  ]
}

pub view NightsTable(rows: List<NightRow>, columns: List<Column>, sort: Str, currency: Str) {
  live table =
    data_table.table(rows, row => "{row.person_id} {row.date}", columns, default_sort: sort)

  if columns.first_where(column => column.filter) is some(column) {
    <div class="row"><data_table.Filter table={@table} field={column.field}/></div>
  }
  <data_table.Table table={@table} label="Nights">
    view cell(row, field) {
      match field {
        "date" => <a class="row-link" href="/nights/{row.person_id}/{row.date}">
          {words.day_and_year(row.date)}
        </a>
        "drawing" => <Strip outline={row.outline}/>
        "paid_minutes" => "{words.length(row.paid_minutes)}"
        "amount" => "{money.text(row.amount, currency)}"
        "status" => {
          <StatusBadge status={row.status}/>
          if row.is_outdated {
            " " <span class="badge warning outdated">"Price out of date"</span>
          }
        }
        else => "{@table.cell_text(row, field)}"
      }
    }
  </data_table.Table>
  if rows.size > 10 { <data_table.Footer table={@table}/> }
}

view Strip(outline: Outline) {
  <div class="strip" aria-hidden="true">
    for i, block in outline.blocks key i {
      <Piece class="paid" span={block} closes={outline.closes}/>
    }
    for i, job in outline.work key i { <Piece class="work" span={job} closes={outline.closes}/> }
  </div>
}

view Piece(span: Span, closes: Minute, ...div) {
  <div
    style.right="{percent_of_day(closes - span.to)}%"
    style.width="{percent_of_day(span.minutes())}%"
    ...
  ></div>
}

fn percent_of_day(minutes: Int) -> F64 { F64(minutes * 10_000 / minutes_a_day) / 100.0 }
