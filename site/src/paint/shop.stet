// The whole shop floor.
import browser
import ../rules/mill { Mill }
import ../rules/screen/fade { fraction }
import ../rules/screen/scene { Look, Scene, solidity }
import ./flywheel
import ./pen { Pen, Point, glow, place }
import ./room { Room }
import ./stand { draw_belt, draw_brake, draw_frame, draw_lamp }
import ./trouble

// With `is_calm`, nothing wobbles, for those who have asked for less motion.
pub fn draw(pen: Pen, room: Room, mill: Mill, scene: Scene, is_calm: Bool) {
  room.draw_wall(pen)
  room.draw_timbers(pen)
  for stand, look in scene.looks {
    if look.light > 0 {
      glow(pen, room.axle(stand), 175.0 * room.scale(), "255 186 96", 0.5 * look.brightness())
    }
  }

  for stand in 0..mill.stands.size {
    place(pen, room.axle(stand), scale: room.scale(), () => {
      draw_stand(pen, room, mill, scene, stand, is_calm)
    })
  }

  if lamp_position(room, scene) is some(at) {
    place(pen, at, scale: room.scale(), () => draw_lamp(pen))
  }
}

fn draw_stand(pen: Pen, room: Room, mill: Mill, scene: Scene, stand: Size, is_calm: Bool) {
  (wheel, look) = (mill.wheel(stand), scene.looks[stand])

  // Each stand has its own clock, or all the belts would flap in step. The dust and the jiggle keep
  // to real time, since they would flash if they were hurried.
  (ms, mill_ms) = (scene.ms + 370 * stand, scene.mill_ms + 370 * stand)
  draw_belt(pen, room.shaft_rise(), look.brightness(), mill_ms)
  draw_frame(pen, look.brightness())
  draw_brake(pen, wheel, look.brightness())
  if wheel.is_loose() {
    trouble.draw_fallen(pen, wheel.spokes, look)
    return
  }

  offset = if is_calm { (0.0, 0.0) } else { trouble.wobble(mill.shake_shown(stand), ms) }
  place(pen, offset, () => {
    pen.global_alpha = fraction(solidity(look.presence))
    flywheel.draw(pen, wheel.spokes, Look { ..look, light: look.spoke_light() }, mill_ms)
  })

  if mill.noise_at(stand) is some(cause) {
    trouble.draw_dust(pen, if cause.is_belt { (16.0, -62.0) } else { (0.0, 0.0) }, ms)
  }
}

// The lamp is drawn at the center of its light, so it glides as that fades from stand to stand.
fn lamp_position(room: Room, scene: Scene) -> Point? {
  var x = 0.0, y = 0.0, total = 0.0
  for stand, look in scene.looks {
    x += room.axle(stand).0 * look.brightness()
    y += room.axle(stand).1 * look.brightness()
    total += look.brightness()
  }

  if total > 0.0 { (x / total, y / total) } else { none }
}
