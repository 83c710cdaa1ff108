// The shop's walls, beams and benches, and where each stand goes among them.
import browser
import math { pi }
import ./pen { Pen, Point, block, glow, line, place }
import ./stand { axle_height }

// The wheels' plates are markup that lies over the benches, so floor.css has this height too.
const bench_height = 46.0

// The room that one stand needs, in its own units.
const stand_width = 226.0
const stand_height = 188.0

pub data Room { width: F64, height: F64, stands: Int }

pub fn columns_for(stands: Int) -> Int {
  if stands > 6 { 4 } else { 3 }
}

fn Room.columns(self) -> Int { columns_for(@stands) }

fn Room.rows(self) -> Int { @stands.ceil_div(@columns()) }

fn Room.bay_width(self) -> F64 { @width / F64(@columns()) }

fn Room.bay_height(self) -> F64 { @height / F64(@rows()) }

// How many pixels there are to each of a stand's units.
pub fn Room.scale(self) -> F64 {
  max(0.1, min(@bay_width() / stand_width, (@bay_height() - bench_height) / stand_height))
}

pub fn Room.axle(self, stand: Int) -> Point {
  bench_top = F64(stand / @columns() + 1) * @bay_height() - bench_height
  ((F64(stand % @columns()) + 0.5) * @bay_width(), bench_top - axle_height * @scale())
}

// How far the line shaft is above each axle, in a stand's units.
pub fn Room.shaft_rise(self) -> F64 {
  (@bay_height() - bench_height) / @scale() - axle_height - 15.0
}

pub fn Room.draw_wall(self, pen: Pen) {
  block(pen, (0.0, 0.0), @width, @height, "#12171b")
  for course in 0..=(@height / 22.0).to_int_clamped() {
    for brick in 0..=(@width / 56.0).to_int_clamped() + 1 {
      shade = 11.5 + F64((course * course * 7 + brick * brick * 3 + course * brick) % 5) * 0.55
      corner = (F64(brick * 56 - course % 2 * 28), F64(course * 22))
      block(pen, corner, 54.0, 20.0, "hsl(205 18% {shade}%)")
    }
  }

  // A single row of stands leaves room for windows.
  if @rows() == 1 and @shaft_rise() > 200.0 {
    for column in 1..@columns() {
      sill = (F64(column) * @bay_width(), @axle(0).1 - (@shaft_rise() / 2.0 - 40.0) * @scale())
      place(pen, sill, scale: @scale(), () => draw_window(pen))
    }
  }
}

fn draw_window(pen: Pen) {
  glow(pen, (0.0, -60.0), 120.0, "110 160 200", 0.14)
  pen.fill_style = "#2c465c"
  pen.begin_path()
  pen.arc(0, -84, 42, pi, 0)
  pen.rect(-42, -84, 84, 84)
  pen.fill()
  glow(pen, (-20.0, -96.0), 22.0, "220 235 245", 0.5)
  for x in [-14.0, 14.0] { line(pen, [(x, 0.0), (x, -123.0)], 2.5, "#11161a") }
  for y in [-28.0, -56.0, -84.0] { line(pen, [(-42.0, y), (42.0, y)], 2.5, "#11161a") }
  block(pen, (-48.0, 0.0), 96.0, 6.0, "#333d44")
}

pub fn Room.draw_timbers(self, pen: Pen) {
  for row in 0..@rows() {
    top = F64(row) * @bay_height()
    block(pen, (0.0, top), @width, 6.0, "rgb(0 0 0 / 0.35)")
    block(pen, (0.0, top + 11.0 * @scale()), @width, 8.0 * @scale(), "#2c343a")
    bench_top = top + @bay_height() - bench_height
    block(pen, (0.0, bench_top), @width, bench_height, "#2a1e17")
    block(pen, (0.0, bench_top), @width, 3.0, "#503a29")
  }
}
