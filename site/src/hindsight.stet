// The chart of one wheel, with a cursor that picks a moment to explain.
import browser
import ./game
import ./paint/chart { Band }
import ./paint/pen { paint_each_frame }
import ./replay { Replay }
import ./rules/mill { entries_a_second }
import ./rules/review { Span, Trace }
import ./rules/wheel { ticks_a_second }
import ./words

// A close look at a visit shows this many readings on either side of it.
const margin = 2 * entries_a_second

fn time_of(trace: Trace, index: Int) -> Text { words.clock(trace.tick_of(index) / ticks_a_second) }

fn description(trace: Trace) -> Text {
  events = trace.faults.map(fault => " The {fault.cause.label} at {words.clock(fault.second)}.")
  signed = trace.stay.signing.map(it => " Signed at {words.clock(it.tick / ticks_a_second)}.")
  "A chart of apparent and true drift.{events.join("")}{signed else ""}"
}

// A visit of under a second was only the lamp passing by.
fn long_visits(trace: Trace) -> List<Span> {
  trace.visits().filter(visit => visit.last - visit.first >= entries_a_second)
}

// If the player was fooled by a wheel that they didn't sign for, the chart opens on that visit.
// Otherwise it opens on the wheel's whole time.
fn opening_visit(trace: Trace) -> Span? {
  if trace.seconds_fooled() == 0 or trace.stay.is_signed() { return none }
  moment = trace.most_telling()
  long_visits(trace).first_where(visit => visit.first <= moment <= visit.last)
}

pub view Hindsight(row: Int) {
  live trace = game.traces[row]
  live last = @trace.readings.size - 1

  var cursor = @trace.most_telling()
  var visit = opening_visit(@trace)

  live shown = if @visit is some(visit) {
    Span { first: max(visit.first - margin, 0), last: min(visit.last + margin, @last) }
  } else {
    Span { first: 0, last: @last }
  }

  fn zoom_to(chosen: Span?) {
    @visit = chosen
    if chosen is some(span) and not (span.first <= @cursor <= span.last) {
      @cursor = (span.first + span.last) / 2
    }
  }

  fn follow(event: PointerEvent) {
    @cursor = chart.index_at(event.x, event.width, @trace, @shown)
  }

  fn paint(canvas: HTMLCanvasElement) {
    await paint_each_frame(canvas, (pen, width, height) => {
      chart.draw(pen, width, height, @trace, @shown, @cursor)
    })
  }

  <section class="panel hindsight" id="hindsight">
    <header>
      <h3>"Wheel {@trace.name}: what you saw, and what was true"</h3>
      <Zooms trace={@trace} chosen={@visit} on.choose={zoom_to(value)}/>
    </header>
    <canvas
      id="chart"
      role="img"
      aria-label={description(@trace)}
      on.mount={await paint(element)}
      on.pointerdown={follow(event)}
      on.pointermove={follow(event)}
    ></canvas>
    <div class="scrubber">
      <b>{time_of(@trace, @cursor)}</b>
      <input
        type="range"
        key={@shown}
        aria-label="Moment"
        aria-valuetext={time_of(@trace, @cursor)}
        min={@shown.first}
        max={@shown.last}
        value={edit @cursor}
      />
    </div>
    <Legend/>
    <Replay reading={@trace.readings[@cursor]} has_chalk={game.shift.has_chalk()}/>
  </section>
}

view Zooms(trace: Trace, chosen: Span?, on.choose: Span?) {
  <div class="zooms" role="group" aria-label="Zoom">
    <button class="small" aria-pressed={chosen is none} on.click={on.choose(none)}>
      if game.mill.is_piecework { "Whole stay" } else { "Whole shift" }
    </button>
    for visit in long_visits(trace) key visit.first {
      <button class="small" aria-pressed={chosen == visit} on.click={on.choose(visit)}>
        "Visit at {time_of(trace, visit.first)}"
      </button>
    }
  </div>
}

view Legend() {
  <ul class="legend" style.--visit-band="rgb({Band.visit.rgb} / {Band.visit.opacity})">
    <li class="truth">"True speed, above or below posted"</li>
    <li class="seen">"Motion you saw"</li>
    <BandKey band={:visit} label="Visit: the lamp was on it"/>
    <BandKey band={:fooled} label="False standstill"/>
    <BandKey band={:passing} label="Passing range"/>
  </ul>
}

view BandKey(band: Band, label: Str) {
  <li
    class="band {band.name}"
    style.--swatch="rgb({band.rgb} / {band.swatch_opacity})"
    style.--band="rgb({band.rgb} / {band.opacity})"
  >
    {label}
  </li>
}
