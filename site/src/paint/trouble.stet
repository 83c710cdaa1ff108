// What goes wrong on a stand. The origin is at the wheel's axle.
import browser
import math { pi }
import ../rules/screen/fall { fraction_fallen }
import ../rules/screen/look { Look }
import ../rules/strobe { Spokes }
import ../rules/wheel { Shake, breaking_shake }
import ./flywheel
import ./pen { Pen, Point, disc }
import ./stand { axle_height }

// How far a shaking wheel is from its axle's proper place.
pub fn wobble(shake: Shake, ms: Int) -> Point {
  reach = 4.5 * F64(shake) / F64(breaking_shake)
  (reach * (F64(ms) / 31.0).sin(), 0.7 * reach * (F64(ms) / 23.0).cos())
}

// Dust rises from a belt or a bearing that has just begun to misbehave.
pub fn draw_dust(pen: Pen, from: Point, ms: Int) {
  for puff in 0..14 {
    age = (F64(ms) / 1500.0 + F64(puff) / 14.0).floor_mod(1.0)
    center = (from.0 + 42.0 * age * (F64(puff) * 2.4).sin(), from.1 - 48.0 * age)
    disc(pen, center, 4.0 + 13.0 * age, "rgb(225 215 200 / {0.22 * (pi * age).sin()})")
  }
}

// A loose wheel hops off its axle, and topples flat on the bench.
pub fn draw_fallen(pen: Pen, spokes: Spokes, look: Look, ms_since_loose: Size) {
  fallen = fraction_fallen(ms_since_loose)
  pen.save()
  pen.translate(-6.0 * fallen, (axle_height - 19.0) * fallen * fallen - 26.0 * (pi * fallen).sin())
  pen.rotate(0.5 * (pi * fallen).sin() - 0.1 * fallen)
  pen.scale(1, 1.0 - 0.74 * fallen * fallen)
  flywheel.draw(pen, spokes, look, 0)
  pen.restore()
}
