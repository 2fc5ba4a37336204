// The forms that add a callout and correct one.
import editing { Draft }
import time
import widgets/dialog
import ../../share/entries { Entry }
import ../../share/night_clock { NightClock }
import ../../share/spans
import ../../share/words
import ../../src/callouts
import ../../src/sheet { Line }
import ./layout { Field, SaveOrCancel }
import ./ticker

pub view NewCalloutForm(clock: NightClock) {
  var draft = Draft<Entry>.blank()

  <form
    class="new-callout"
    edits={edit @draft}
    key={clock.date}
    on.submit={
      await Server.callouts.add(clock.date, form)
      form.reset()
    }
  >
    <EntryFields entry={edit @draft} clock={clock}/>
    <button class="primary">"Add callout"</button>
  </form>
}

pub view EditCalloutDialog(line: Line, clock: NightClock, on.close) {
  var draft = Draft.of(line.entry)

  <dialog.Dialog aria-label="Correct this callout" on.close={on.close()}>
    <form
      edits={edit @draft}
      key={line.id}
      on.submit={
        await Server.callouts.change(clock.date, line.id, form)
        on.close()
      }
    >
      <h2>"Correct this callout"</h2>
      <EntryFields entry={edit @draft} clock={clock}/>
      <SaveOrCancel on.cancel={on.close()}/>
    </form>
  </dialog.Dialog>
}

view EntryFields(edit entry: Draft<Entry>, clock: NightClock) {
  <div class="field-pair">
    <TimeField
      label="Started"
      of_day={edit @entry.start}
      repeats={@entry.start.value() is some(start) and clock.repeats(clock.reading_of(start))}
      is_second_time={edit @entry.starts_second_time}
      clock={clock}
    />
    <TimeField
      label="Ended"
      of_day={edit @entry.end}
      repeats={@entry.value()?.end_repeats(clock) == true}
      is_second_time={edit @entry.ends_second_time}
      clock={clock}
    />
  </div>
  if @entry.value() is some(typed) and read_back(typed, clock) is some(meaning) {
    <output class="muted">{meaning}</output>
  }
  <Field label="What was the job? (optional)" value={edit @entry.note} autocomplete="off"/>
}

// Says which days the times fall on. A mistake gets its message when the form is sent.
fn read_back(typed: Entry, clock: NightClock) -> Text? {
  work = typed.work(clock) catch _ { return none }
  "{clock.label_with_day(work.from)} to {clock.label_with_day(work.to)}, which is {words.length(work.minutes())}"
}

view TimeField(
  label: Str,
  edit of_day: Draft<time.TimeOfDay>,
  repeats: Bool,
  edit is_second_time: Draft<Bool>,
  clock: NightClock,
) {
  <div class="time-field">
    <Field label={label} type="time" value={edit @of_day} required/>
    if clock.night_at(ticker.minute) == clock.date {
      <button
        type="button"
        class="link"
        aria-label="{label} just now"
        on.click={
          now = spans.minute_of(Clock.now())
          @of_day.set(clock.time_at(now))
          @is_second_time.set(clock.is_second_showing(now))
        }
      >
        "Just now"
      </button>
    }
    if repeats {
      <label>
        <input type="checkbox" checked={edit @is_second_time}/>
        "{label} after the clocks went back"
      </label>
    }
  </div>
}
