// The team's holidays, which an admin adds and removes.
import calls
import extra/data_table
import widgets/dialog
import ../../share/holidays { Holiday }
import ../../share/words
import ../../src/agreement
import ./layout { Field }

pub view HolidayList(listed: List<Holiday>, may_change: Bool) {
  live columns = [
    data_table.column("date", "Date"),
    data_table.column("name", "Holiday"),
    data_table.actions_column("Actions", width: 100),
  ].filter(column => may_change or not column.is_actions)
  live table = data_table.table(listed, it => "{it.date}", @columns, default_sort: "-date")

  <section class="stack">
    <h2>"Holidays"</h2>
    <p class="muted">
      "A holiday earns the holiday rate, if the night's terms have one. Adding or removing one reprices the nights that haven't been accepted. If a night's terms have days off, it can also move the due-back time, even once that night is accepted."
    </p>
    if may_change { <NewHolidayForm/> }
    if listed.is_empty() {
      <p class="empty">"No holidays are listed."</p>
    } else {
      <data_table.Table table={@table} label="Holidays">
        view cell(holiday, field) {
          match field {
            "date" => "{words.day_and_year(holiday.date)}"
            "name" => <span class="holiday-name">{holiday.name}</span>
            else => <RemoveButton holiday={holiday}/>
          }
        }
      </data_table.Table>
      if listed.size > 10 { <data_table.Footer table={@table}/> }
    }
  </section>
}

view NewHolidayForm() {
  <form
    on.submit={
      await Server.agreement.add_holiday(form)
      form.reset()
    }
  >
    <div class="field-pair">
      <Field label="Holiday's date" name="date" type="date" required/>
      <Field label="Holiday's name" name="name" autocomplete="off" required/>
    </div>
    <button>"Add holiday"</button>
  </form>
}

view RemoveButton(holiday: Holiday) {
  live decision = calls.deciding_on(holiday)
  live name = "{holiday.name}, {words.day_and_year(holiday.date)}"

  <button
    class="small ghost"
    aria-label="Remove {@name}"
    on.click={
      if await dialog.confirm("Remove {@name}?", accept: "Remove it", is_destructive: true) {
        await Server.agreement.remove_holiday(@decision.seen)
      }
    }
  >
    "Remove"
  </button>
}
