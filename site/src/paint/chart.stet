// One wheel's chart. Both of its lines are in turns a minute. The true one is measured from the
// posted speed, and the seen one from standing still, so they meet whenever the lamp told the
// truth.
import browser
import ../rules/mill { entries_a_second }
import ../rules/review { Span, Trace }
import ../rules/strobe { one_rpm }
import ../rules/wheel { tolerance }
import ../words
import ./pen { Pen, Point, block, disc, line }

const left = 50.0
const right = 16.0
const top = 26.0
const bottom = 26.0

const true_color = "#6fd3c7"
const seen_color = "#f2c879"
const alarm_color = "#ff8a72"
const label_color = "#a39c8d"

// The plot shows the readings in `window`, and speeds of up to `reach_rpm` either way.
type Plot { width: F64, height: F64, window: Span, reach_rpm: Int }

fn Plot.x(self, index: Int) -> F64 {
  left + (@width - left - right) * F64(index - @window.first) / F64(@window.last - @window.first)
}

fn Plot.y(self, speed: Int) -> F64 {
  top + (@height - top - bottom) * (1.0 - F64(speed) / F64(@reach_rpm * one_rpm)) / 2.0
}

// The reading that's nearest to a point across the chart.
pub fn index_at(x: F64, width: F64, window: Span) -> Int {
  count = window.last - window.first
  window.first + ((x - left) / (width - left - right) * F64(count)).round().to_int_clamped(0, count)
}

fn reach_rpm(trace: Trace, window: Span) -> Int {
  var reach = 0
  for reading in trace.readings[window.first..=window.last] {
    if not reading.is_loose() { reach = max(reach, reading.error().abs()) }
    if reading.sighting() is some(seen) { reach = max(reach, seen.apparent_speed().abs()) }
  }

  (reach / (20 * one_rpm) + 1) * 20
}

pub fn draw(pen: Pen, width: F64, height: F64, trace: Trace, window: Span, cursor: Int) {
  plot = Plot { width, height, window, reach_rpm: reach_rpm(trace, window) }
  pen.font = "12px system-ui, sans-serif"
  pen.text_baseline = :middle
  plot.draw_speed_axis(pen)
  plot.draw_time_axis(pen)

  pen.save()
  pen.begin_path()
  pen.rect(left, 0, width - left - right, height)
  pen.clip()
  for span in trace.visits() { plot.shade(pen, span, "rgb(242 200 121 / 0.09)") }
  for span in trace.false_standstills() { plot.shade(pen, span, "rgb(255 92 66 / 0.35)") }
  plot.draw_events(pen, trace)
  plot.draw_truth(pen, trace)
  plot.draw_seen(pen, trace)
  pen.restore()
  line(pen, [(plot.x(cursor), top), (plot.x(cursor), height - bottom)], 1.5, "#fff6dc")
  disc(pen, (plot.x(cursor), height - bottom), 4.0, "#fff6dc")
}

fn label(pen: Pen, text: Str, at: Point, align: CanvasTextAlign, color: Str = label_color) {
  pen.fill_style = color
  pen.text_align = align
  pen.fill_text(text, at.0, at.1)
}

fn Plot.draw_speed_axis(self, pen: Pen) {
  band = @y(-tolerance) - @y(tolerance)
  block(pen, (left, @y(tolerance)), @width - left - right, band, "rgb(130 210 130 / 0.2)")
  for step in -2..=2 {
    rpm = step * @reach_rpm / 2
    y = @y(rpm * one_rpm)
    line(pen, [(left, y), (@width - right, y)], 1.0, "rgb(255 255 255 / 0.09)")
    label(pen, if rpm > 0 { "+{rpm}" } else { "{rpm}" }, (left - 8.0, y), :right)
  }

  label(pen, "rpm", (left - 8.0, 8.0), :right)
}

fn Plot.draw_time_axis(self, pen: Pen) {
  pixels_a_second = @x(entries_a_second) - @x(0)
  step = [1, 2, 5, 10, 15, 30].first_where(it => F64(it) * pixels_a_second >= 64.0) else 60
  for index in @window.first..=@window.last {
    if index % (step * entries_a_second) == 0 {
      label(pen, words.clock(index / entries_a_second), (@x(index), @height - 10.0), :center)
    }
  }
}

fn Plot.shade(self, pen: Pen, span: Span, color: Str) {
  half_step = (@x(1) - @x(0)) / 2.0
  across = @x(span.last + 1) - @x(span.first)
  block(pen, (@x(span.first) - half_step, top), across, @height - top - bottom, color)
}

fn Plot.draw_events(self, pen: Pen, trace: Trace) {
  for fault in trace.faults {
    @draw_flag(pen, fault.second * entries_a_second, 12.0, fault.cause.label, label_color)
  }

  if trace.readings.find_where(reading => reading.is_loose()) is some(index) {
    @draw_flag(pen, index, top + 14.0, "shakes loose", alarm_color)
  }
}

fn Plot.draw_flag(self, pen: Pen, index: Int, y: F64, text: Str, color: Str) {
  if not (@window.first <= index <= @window.last) { return }
  x = @x(index)
  pen.set_line_dash([2, 4])
  line(pen, [(x, y - 6.0), (x, @height - bottom)], 1.0, color)
  pen.set_line_dash(List<F64>())
  if x < @width - 110.0 {
    label(pen, text, (x + 6.0, y), :left, color: color)
  } else {
    label(pen, text, (x - 6.0, y), :right, color: color)
  }
}

fn Plot.draw_truth(self, pen: Pen, trace: Trace) {
  var points = List<Point>()
  for index, reading in trace.readings {
    if not reading.is_loose() { points.push((@x(index), @y(reading.error()))) }
  }

  line(pen, points, 3.5, true_color)
}

// These are dots, since apparent motion leaps whenever the eye settles on a different spoke.
fn Plot.draw_seen(self, pen: Pen, trace: Trace) {
  var points = List<Point>()
  for index, reading in trace.readings {
    if reading.sighting() is some(seen) { points.push((@x(index), @y(seen.apparent_speed()))) }
  }

  for point in points { disc(pen, point, 4.0, "#181c20") }
  for point in points { disc(pen, point, 2.8, seen_color) }
}
