// A wheel, centered on the origin. Its spokes are all drawn alike, since any odd one would give
// away a false standstill. Nothing here is given the lamp's rate, which can jump, but only a Look,
// which can't.
import browser
import math { tau }
import ../rules/screen/fade { fraction }
import ../rules/screen/frame { whole_gap }
import ../rules/screen/look { Look }
import ../rules/strobe { Spokes }
import ./pen { Pen, disc, glow, line, place, ring, shape }

pub const radius = 70.0
const spoke_length = 61.0
const ripple_cover = 0.21

pub fn draw(pen: Pen, spokes: Spokes, look: Look, ms: Int) {
  draw_body(pen, look.brightness(), ms, () => draw_spokes(pen, spokes, look, look.brightness()))
}

// In the dark a wheel is a blur, and the spokes come out of it as the light comes up.
fn draw_body(pen: Pen, light: F64, ms: Int, paint_spokes: fn()) {
  disc(pen, (0.0, 0.0), spoke_length, "rgb(12 10 8 / {0.2 + 0.5 * light})")
  if light < 1.0 { draw_blur(pen, 1.0 - light, ms) }
  paint_spokes()
  draw_rim(pen, light)
}

// One wheel by itself, filling a square canvas.
pub fn draw_close_up(pen: Pen, size: F64, light: F64, ms: Int, paint_spokes: fn()) {
  fill_square(pen, size, () => {
    glow(pen, (0.0, 0.0), radius, "255 186 96", 0.7 * light)
    draw_body(pen, light, ms, paint_spokes)
  })
}

// A dial with a single hand, which can't be mistaken for its neighbor.
pub fn draw_gauge(pen: Pen, size: F64, angle: F64) {
  fill_square(pen, size, () => {
    disc(pen, (0.0, 0.0), 68.0, "#101a1b")
    ring(pen, 68.0, 3.0, "#3d7770")
    for notch in 0..12 {
      ring(pen, 59.0, 3.0, "#3d7770", from: tau * F64(notch) / 12.0, sweep: 0.01)
    }

    line(pen, [(0.0, 0.0), (52.0 * angle.cos(), 52.0 * angle.sin())], 5.0, "#6fd3c7")
    disc(pen, (0.0, 0.0), 7.0, "#6fd3c7")
  })
}

fn fill_square(pen: Pen, size: F64, paint: fn()) {
  place(pen, (size / 2.0, size / 2.0), paint, scale: size / (2.0 * radius + 4.0))
}

// The streaks turn at the same pace on every wheel, so they say nothing about its speed.
fn draw_blur(pen: Pen, opacity: F64, ms: Int) {
  haze = pen.create_radial_gradient(0, 0, 10, 0, 0, spoke_length)
  haze.add_color_stop(0, "rgb(150 142 120 / {0.8 * opacity})")
  haze.add_color_stop(1, "rgb(110 116 116 / {0.3 * opacity})")
  fill_to_rim(pen, haze)
  for streak in 0..6 {
    from = F64(ms) * (0.011 + 0.0013 * F64(streak)) + 2.4 * F64(streak)
    color = "rgb(220 215 195 / {0.09 * opacity})"
    ring(pen, 20.0 + 7.0 * F64(streak), 2.0, color, from: from, sweep: 3.6)
  }
}

pub fn draw_spokes(pen: Pen, spokes: Spokes, look: Look, opacity: F64) {
  // These curves keep the wheel's average light level while one picture fades into another.
  softness = fraction(look.softness)
  draw_soft_spokes(pen, spokes, look, softness * look.brightness().pow(0.85))
  draw_sharp_spokes(pen, spokes, look, opacity * (1.0 - softness * softness))
}

// Fast spokes are ripples on a haze. A ripple has to be under 0.1 brighter in luminance, or it's a
// flash, and at least 0.04, or it's lost. They're all one gradient, so none overlap at the hub.
fn draw_soft_spokes(pen: Pen, spokes: Spokes, look: Look, opacity: F64) {
  if opacity <= 0.0 { return }

  // The haze has the light that sharp spokes would give, which is more where they're closer.
  haze = pen.create_radial_gradient(0, 0, 0, 0, 0, spoke_length)
  for distance in [14.0, 20.0, 30.0, 42.0, spoke_length] {
    cover = F64(spokes) / (F64(spokes) + 0.7 * distance - 5.0)
    haze.add_color_stop(distance / spoke_length, brass(cover))
  }

  // Each ripple peaks at its spoke, with a long tail behind it and a steep front.
  ripples = pen.create_conic_gradient(0, 0, 0)
  for spoke in 0..spokes {
    for (behind, cover) in [(0.0, ripple_cover), (0.7, 0.0), (0.88, 0.0), (1.0, ripple_cover)] {
      turns = (F64(spoke) + behind) / F64(spokes)
      ripples.add_color_stop(if look.spin.is_backward { turns } else { 1.0 - turns }, brass(cover))
    }
  }

  place(pen, (0.0, 0.0), angle: tau * F64(look.spin.phase) / F64(whole_gap * spokes), () => {
    pen.global_alpha = opacity
    fill_to_rim(pen, haze)
    fill_to_rim(pen, ripples)
  })
}

fn brass(opacity: F64) -> Text { "rgb(242 200 121 / {opacity})" }

fn fill_to_rim(pen: Pen, gradient: CanvasGradient) {
  pen.fill_style = gradient
  pen.begin_path()
  pen.arc(0, 0, spoke_length, 0, tau)
  pen.fill()
}

fn draw_sharp_spokes(pen: Pen, spokes: Spokes, look: Look, opacity: F64) {
  if opacity <= 0.0 { return }
  gap = tau / F64(spokes)
  turned = F64(look.spin.phase) / F64(whole_gap)

  // Each spoke trails a smear over where it has just been. That shows which way it's going.
  smear = fraction(look.spin.smear)
  for spoke in 0..spokes {
    place(pen, (0.0, 0.0), angle: gap * (F64(spoke) + turned), () => {
      pen.global_alpha = opacity
      draw_smear(pen, gap * if look.spin.is_backward { -smear } else { smear })
      pen.global_alpha = opacity * (1.0 - 0.6 * smear)
      draw_spoke(pen)
    })
  }
}

fn draw_smear(pen: Pen, angle: F64) {
  pen.fill_style = brass(0.1)
  for layer in 1..=4 {
    pen.begin_path()
    pen.move_to(0, 0)
    pen.arc(0, 0, spoke_length, 0, -angle * F64(layer) / 4.0, counterclockwise: angle > 0.0)
    pen.fill()
  }
}

fn draw_spoke(pen: Pen) {
  shape(pen, [(8.0, -3.0), (spoke_length, -2.0), (spoke_length, 2.0), (8.0, 3.0)], "#f2c879")
  line(pen, [(18.0, 0.0), (spoke_length - 5.0, 0.0)], 0.8, "rgb(255 250 230 / 0.6)")
}

fn draw_rim(pen: Pen, light: F64) {
  ring(pen, 65.0, 11.0, "#0b0e10")
  ring(pen, 65.0, 8.5, "hsl(168 {18.0 + 22.0 * light}% {25.0 + 12.0 * light}%)")
  ring(pen, 69.0, 1.6, "hsl(42 {10.0 + 50.0 * light}% {42.0 + 36.0 * light}%)")
  ring(pen, 65.0, 2.5, "rgb(255 245 220 / {0.1 + 0.3 * light})", from: 2.3, sweep: 1.5)
  disc(pen, (0.0, 0.0), 14.0, "#0b0e10")
  disc(pen, (0.0, 0.0), 12.5, "hsl(40 {22.0 + 40.0 * light}% {38.0 + 20.0 * light}%)")
  ring(pen, 8.5, 1.0, "rgb(0 0 0 / 0.35)")
  disc(pen, (0.0, 0.0), 4.5, "#22272a")
}
