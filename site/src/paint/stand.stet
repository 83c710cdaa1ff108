// A test stand, with its belt and its brake. The origin is at the wheel's axle.
import browser
import ../rules/wheel { Wheel, tightest_brake }
import ./flywheel
import ./pen { Pen, block, disc, line, place, ring, shape }

// How far the axle is above the bench.
pub const axle_height = 84.0
const pulley_x = 30.0

fn iron(light: F64) -> Text { "hsl(205 {12.0 - 8.0 * light}% {22.0 + 10.0 * light}%)" }

fn brass(light: F64) -> Text { "hsl(40 {25.0 + 35.0 * light}% {36.0 + 22.0 * light}%)" }

// The belt comes down from a pulley that's `rise` above the axle.
pub fn draw_belt(pen: Pen, rise: F64, light: F64, ms: Int) {
  leather = "hsl(22 {26.0 + 14.0 * light}% {24.0 + 8.0 * light}%)"
  for side in [-1.0, 1.0] {
    flap = 0.7 * (F64(ms) / 90.0 + side).sin()
    middle = (pulley_x / 2.0 + 12.0 * side + flap, -rise / 2.0)
    line(pen, [(13.0 * side, 0.0), middle, (pulley_x + 11.0 * side, -rise)], 3.5, leather)
  }

  disc(pen, (pulley_x, -rise), 12.8, leather)
  disc(pen, (pulley_x, -rise), 9.5, iron(light + 1.0))
  disc(pen, (pulley_x, -rise), 3.0, "#111416")
}

pub fn draw_frame(pen: Pen, light: F64) {
  foot = axle_height - 5.0
  line(pen, [(-36.0, foot), (0.0, 0.0), (36.0, foot)], 9.0, iron(light - 0.6))
  disc(pen, (0.0, 0.0), 14.0, iron(light + 0.5))
  disc(pen, (0.0, 0.0), 4.5, "#111416")
  block(pen, (-54.0, axle_height - 7.0), 108.0, 7.0, iron(light))
  for x in [-50.0, 43.0] { block(pen, (x, axle_height - 11.0), 7.0, 4.0, brass(light)) }
}

// A screw presses the shoe to the rim, and its handle moves in as it's tightened.
pub fn draw_brake(pen: Pen, wheel: Wheel, light: F64) {
  handle = 108.0 - 14.0 * F64(wheel.brake) / F64(tightest_brake)
  line(pen, [(76.0, 0.0), (handle, 0.0)], 3.0, brass(light))
  line(pen, [(handle, -11.0), (handle, 11.0)], 4.0, brass(light))
  shape(pen, [(84.0, -8.0), (91.0, -8.0), (94.0, axle_height), (81.0, axle_height)], iron(light))
  shoe = "hsl(10 {30.0 + 30.0 * light}% {30.0 + 16.0 * light}%)"
  ring(pen, flywheel.radius + 4.5, 7.0, shoe, from: -0.24, sweep: 0.48)
}

// The lamp stands on the bench, and is aimed at the axle.
pub fn draw_lamp(pen: Pen) {
  pivot = (-88.0, 58.0)
  line(pen, [(-98.0, axle_height - 2.0), pivot, (-78.0, axle_height - 2.0)], 3.5, "#8d7a52")
  place(pen, pivot, angle: -0.58, () => {
    beam = pen.create_linear_gradient(12, 0, 85, 0)
    beam.add_color_stop(0, "rgb(255 232 170 / 0.4)")
    beam.add_color_stop(1, "rgb(255 232 170 / 0)")
    pen.fill_style = beam
    pen.begin_path()
    for (x, y) in [(12, -11), (85, -78), (85, 78), (12, 11)] { pen.line_to(x, y) }
    pen.fill()
    line(pen, [(-13.0, -8.0), (-12.0, -17.0), (0.0, -17.0), (1.0, -8.0)], 2.5, "#8d7a52")
    line(pen, [(-9.0, 0.0), (0.0, 0.0)], 19.0, "#b8442e")
    shape(pen, [(1.0, -9.5), (12.0, -13.5), (12.0, 13.5), (1.0, 9.5)], "#dcb264")
    line(pen, [(13.0, -11.0), (13.0, 11.0)], 3.5, "#fff6dc")
  })
}
