// Draws a night's work, pay and rest, one above the other along the same hours.
import ../../share/night_clock { NightClock }
import ../../share/spans { Minute, Span }
import ../../share/terms { RateKind }
import ../../share/words
import ../../src/rates { Stretch }
import ../../src/recoveries { Recovery }
import ../../src/sheet { Sheet }
import ./ticker

pub view NightDrawing(night: Sheet, recovery: Recovery) {
  live axis = axis_for(night, recovery)
  live clock = night.clock
  live stretches = night.standing.breakdown.stretches
  live has_higher_rate = @stretches.any(stretch => stretch.kind is not :ordinary)

  <figure class="sky" aria-label="The night's work, pay and rest">
    <div class="lane-names">
      <span>"Work"</span><span>"Paid"</span>
      if @has_higher_rate { <span>"Rate"</span> }
      <span>"Rest"</span>
    </div>
    <div class="plot">
      <Hours axis={@axis} clock={@clock}/>
      <div class="lane">
        if night.day_ended is some(end) {
          <Bar
            class="day"
            span={Span { from: @axis.from, to: end }}
            axis={@axis}
            title="The day's work"
          >
            "Day"
          </Bar>
        }
        for i, line in night.lines {
          <Bar class="work" span={line.work} axis={@axis} title={@clock.span_label(line.work)}>
            "{i + 1}"
          </Bar>
        }
      </div>
      <div class="lane">
        for block in night.standing.blocks key block.from {
          <Bar class="paid" span={block} axis={@axis} title={@clock.span_label(block)}>
            {words.length(block.minutes())}
          </Bar>
        }
      </div>
      if @has_higher_rate {
        <div class="lane">
          for stretch in @stretches key stretch.span.from {
            <Bar
              class="rate kind-{stretch.kind.name}"
              span={stretch.span}
              axis={@axis}
              title="{stretch.kind.label}, {@clock.span_label(stretch.span)}"
            />
          }
        </div>
      }
      <div class="lane">
        <Bar class="rest" span={recovery.rest} axis={@axis}>
          "{words.length(recovery.rest.minutes())} unbroken"
          <span class="wide-only">", {@clock.span_label(recovery.rest)}"</span>
        </Bar>
      </div>
      <Mark class="rest-begins" minute={recovery.rest.from} axis={@axis}/>
      if recovery.usual_start < recovery.due_back and @axis.has(recovery.usual_start) {
        <Mark class="usual" minute={recovery.usual_start} axis={@axis} label="Usual start"/>
      }
      due_label = "Due back {night.put_off_to else @clock.label(recovery.due_back)}"
      if @axis.has(recovery.due_back) {
        <Mark class="due" minute={recovery.due_back} axis={@axis} label={due_label}/>
      } else {
        <p class="due-later">"{due_label} →"</p>
      }
      if @axis.has(ticker.minute) {
        <Mark class="now" minute={ticker.minute} axis={@axis} label="Now"/>
      }
    </div>
    if @has_higher_rate {
      <figcaption>
        <RateKey stretches={@stretches}/>
        for block in night.standing.blocks key block.from {
          within = @stretches.filter(stretch => block.has(stretch.span.from))
          if within.size > 1 {
            <CloseUp block={block} stretches={within} clock={@clock}/>
          }
        }
      </figcaption>
    }
  </figure>
}

view RateKey(stretches: List<Stretch>) {
  <ul class="key">
    for kind in RateKind.all if stretches.any(stretch => stretch.kind == kind) key kind {
      <li><span class="swatch kind-{kind.name}"></span>{kind.label}</li>
    }
  </ul>
}

// On a phone a whole block is about a finger wide. So one whose rate changes is drawn again, with
// room for each stretch's name and start, however short that is.
view CloseUp(block: Span, stretches: List<Stretch>, clock: NightClock) {
  <div class="close-up">
    <p>"The rate changes within {clock.span_label(block)}"</p>
    <ol>
      for stretch in stretches key stretch.span.from {
        <li style.flex-grow="{stretch.span.minutes()}">
          <span class="swatch kind-{stretch.kind.name}"></span>
          <strong>{stretch.kind.label}</strong>
          <span>
            "from {clock.label(stretch.span.from)}"
            if clock.is_second_showing(stretch.span.from) { " (2nd)" }
          </span>
        </li>
      }
    </ol>
  </div>
}

// The axis runs from one whole hour to another, with some room around all that's drawn.
fn axis_for(night: Sheet, recovery: Recovery) -> Span {
  var drawn = night.standing.blocks + night.lines.map(line => line.work)
  drawn.push(recovery.rest)
  var minutes = drawn.flat_map(span => [span.from, span.to])
  minutes.push(night.day_ended else recovery.rest.from)

  // It doesn't stretch over days off to reach a start.
  if not recovery.is_put_off or recovery.usual_start < recovery.rest.to {
    minutes.push(recovery.usual_start)
  }

  from = (minutes.min() else recovery.rest.from) - 30
  to = (minutes.max() else recovery.rest.to) + 75
  Span { from: from - night.clock.time_at(from).minute, to: to - night.clock.time_at(to).minute }
}

fn percent(minutes: Int, axis: Span) -> F64 { F64(minutes * 10_000 / axis.minutes()) / 100.0 }

view Hours(axis: Span, clock: NightClock) {
  live step = axis.minutes().ceil_div(12 * 60) * 60

  for i in 0..=axis.minutes() / @step {
    minute = axis.from + i * @step
    <Mark class="hour" minute={minute} axis={axis} label={clock.label(minute)}/>
  }
}

view Bar(span: Span, axis: Span, children: view() = view() {}, ...div) {
  <div
    class="bar"
    style.left="{percent(span.from - axis.from, axis)}%"
    style.width="{percent(span.minutes(), axis)}%"
    ...
  >
    <span>children()</span>
  </div>
}

view Mark(minute: Minute, axis: Span, label: Str = "", ...div) {
  <div class="mark" style.left="{percent(minute - axis.from, axis)}%" ...><span>{label}</span></div>
}
