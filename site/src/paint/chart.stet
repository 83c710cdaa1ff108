// One wheel's chart. Both of its lines are in turns a minute. The true one is measured from the
// posted speed, and the seen one from standing still, so they meet whenever the lamp told the
// truth.
import browser
import ../rules/mill { ticks_an_entry }
import ../rules/review { Span, Trace }
import ../rules/strobe { one_rpm }
import ../rules/wheel { ticks_a_second, tolerance }
import ../words
import ./pen { Pen, Point, block, disc, line, place, ring }

const left = 50.0
const right = 16.0
const top = 26.0
const bottom = 26.0

const true_color = "#6fd3c7"
const seen_color = "#f2c879"
const alarm_color = "#ff8a72"
const label_color = "#a39c8d"

// A band is faint, so that the lines show over it. Its swatch in the legend is too small a patch to
// be made out like that, so that's a little stronger.
pub table Band | rgb: Literal  | opacity: F64 | swatch_opacity: F64 {
  visit        | "242 200 121" | 0.09         | 0.16
  fooled       | "255 92 66"   | 0.35         | 0.45
  passing      | "130 210 130" | 0.2          | 0.25
}

fn Band.color(self) -> Text { "rgb({@rgb} / {@opacity})" }

// The plot shows the ticks from `start` to `end`, and speeds of up to `reach_rpm` either way.
type Plot { width: F64, height: F64, start: Int, end: Int, reach_rpm: Int }

// A wheel that was signed as it arrived has only one instant, which goes in the middle.
fn ticks_shown(trace: Trace, window: Span) -> (Int, Int) {
  (start, end) = (trace.tick_of(window.first), trace.tick_of(window.last))
  if start < end { (start, end) } else { (start - 1, end + 1) }
}

fn Plot.x(self, tick: Int) -> F64 {
  left + (@width - left - right) * F64(tick - @start) / F64(@end - @start)
}

fn Plot.y(self, speed: Int) -> F64 {
  top + (@height - top - bottom) * (1.0 - F64(speed) / F64(@reach_rpm * one_rpm)) / 2.0
}

// The reading that's nearest to a point across the chart.
pub fn index_at(x: F64, width: F64, trace: Trace, window: Span) -> Int {
  (start, end) = ticks_shown(trace, window)
  tick = F64(start) + (x - left) / (width - left - right) * F64(end - start)
  var index = window.first
  while index < window.last and F64(trace.tick_of(index) + trace.tick_of(index + 1)) <= 2.0 * tick {
    index += 1
  }

  index
}

fn reach_rpm(trace: Trace, window: Span) -> Int {
  var reach = 0
  for reading in trace.readings[window.first..=window.last] {
    if not reading.is_loose() { reach = max(reach, reading.error().abs()) }
    if reading.sighting() is some(seen) { reach = max(reach, seen.apparent_speed().abs()) }
  }

  (reach / (20 * one_rpm) + 1) * 20
}

pub fn draw(pen: Pen, width: F64, height: F64, trace: Trace, window: Span, cursor: Int) {
  (start, end) = ticks_shown(trace, window)
  plot = Plot { width, height, start, end, reach_rpm: reach_rpm(trace, window) }
  pen.font = "12px system-ui, sans-serif"
  pen.text_baseline = :middle
  plot.draw_speed_axis(pen)
  plot.draw_time_axis(pen)

  pen.save()
  pen.begin_path()
  pen.rect(left, 0, width - left - right, height)
  pen.clip()
  for span in trace.visits() { plot.shade(pen, trace, span, :visit) }
  for span in trace.false_standstills() { plot.shade(pen, trace, span, :fooled) }
  plot.draw_events(pen, trace)
  plot.draw_truth(pen, trace)
  plot.draw_seen(pen, trace)
  pen.restore()
  x = plot.x(trace.tick_of(cursor))
  line(pen, [(x, top), (x, height - bottom)], 1.5, "#fff6dc")
  disc(pen, (x, height - bottom), 4.0, "#fff6dc")
  plot.draw_signing(pen, trace)
}

fn label(pen: Pen, text: Str, at: Point, align: CanvasTextAlign, color: Str = label_color) {
  pen.fill_style = color
  pen.text_align = align
  pen.fill_text(text, at.0, at.1)
}

fn Plot.draw_speed_axis(self, pen: Pen) {
  height = @y(-tolerance) - @y(tolerance)
  block(pen, (left, @y(tolerance)), @width - left - right, height, Band.passing.color())
  for step in -2..=2 {
    rpm = step * @reach_rpm / 2
    y = @y(rpm * one_rpm)
    line(pen, [(left, y), (@width - right, y)], 1.0, "rgb(255 255 255 / 0.09)")
    label(pen, if rpm > 0 { "+{rpm}" } else { "{rpm}" }, (left - 8.0, y), :right)
  }

  label(pen, "rpm", (left - 8.0, 8.0), :right)
}

fn Plot.draw_time_axis(self, pen: Pen) {
  pixels_a_second = @x(ticks_a_second) - @x(0)
  step = [1, 2, 5, 10, 15, 30].first_where(it => F64(it) * pixels_a_second >= 64.0) else 60
  for second in @start.ceil_div(ticks_a_second)..=@end / ticks_a_second {
    if second % step == 0 {
      label(pen, words.clock(second), (@x(second * ticks_a_second), @height - 10.0), :center)
    }
  }
}

fn Plot.shade(self, pen: Pen, trace: Trace, span: Span, band: Band) {
  half_step = (@x(ticks_an_entry) - @x(0)) / 2.0
  from = @x(trace.tick_of(span.first))
  across = @x(trace.tick_of(span.last) + ticks_an_entry) - from
  block(pen, (from - half_step, top), across, @height - top - bottom, band.color())
}

fn Plot.draw_events(self, pen: Pen, trace: Trace) {
  for fault in trace.faults {
    @draw_flag(pen, fault.tick(), 12.0, fault.cause.label, label_color)
  }

  if trace.readings.find_where(reading => reading.is_loose()) is some(index) {
    @draw_flag(pen, trace.tick_of(index), top + 14.0, "shakes loose", alarm_color)
  }
}

// The ring is round the speed that the wheel was judged on.
fn Plot.draw_signing(self, pen: Pen, trace: Trace) {
  tick = trace.stay.signing?.tick else return
  if tick > @end { return }
  @draw_flag(pen, tick, top + 14.0, "signed at {words.clock(tick / ticks_a_second)}", "#fff6dc")
  place(pen, (@x(tick), @y(trace.stay.wheel.error())), () => ring(pen, 6.0, 3.0, true_color))

  // The plot's edge cuts this dot in half, so it's drawn again.
  if trace.readings.last()?.sighting() is some(seen) {
    disc(pen, (@x(tick), @y(seen.apparent_speed())), 3.5, seen_color)
  }
}

fn Plot.draw_flag(self, pen: Pen, tick: Int, y: F64, text: Str, color: Str) {
  if not (@start <= tick <= @end) { return }
  x = @x(tick)
  pen.set_line_dash([2, 4])
  line(pen, [(x, y - 6.0), (x, @height - bottom)], 1.0, color)
  pen.set_line_dash(List<F64>())
  if x < @width - 110.0 {
    label(pen, text, (x + 6.0, y), :left, color: color)
  } else {
    label(pen, text, (x - 6.0, y), :right, color: color)
  }
}

fn Plot.draw_truth(self, pen: Pen, trace: Trace) {
  var points = List<Point>()
  for index, reading in trace.readings {
    if not reading.is_loose() { points.push((@x(trace.tick_of(index)), @y(reading.error()))) }
  }

  line(pen, points, 3.5, true_color)
}

// These are dots, since apparent motion leaps whenever the eye settles on a different spoke.
fn Plot.draw_seen(self, pen: Pen, trace: Trace) {
  var points = List<Point>()
  for index, reading in trace.readings {
    if reading.sighting() is some(seen) {
      points.push((@x(trace.tick_of(index)), @y(seen.apparent_speed())))
    }
  }

  for point in points { disc(pen, point, 4.0, "#181c20") }
  for point in points { disc(pen, point, 2.8, seen_color) }
}
