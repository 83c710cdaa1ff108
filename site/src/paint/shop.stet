// The whole shop floor.
import browser
import ../rules/mill { Mill }
import ../rules/screen/fade { fraction }
import ../rules/screen/presence { solidity }
import ../rules/screen/scene { Scene }
import ./flywheel
import ./pen { Pen, Point, glow, place }
import ./room { Room }
import ./stand { draw_belt, draw_brake, draw_frame, draw_lamp }
import ./trouble

// With `is_calm`, nothing wobbles, for those who have asked for less motion.
pub fn draw(pen: Pen, room: Room, mill: Mill, scene: Scene, is_calm: Bool) {
  room.draw_wall(pen)
  room.draw_timbers(pen)
  for stand, memory in scene.stands {
    if memory.light > 0 {
      glow(pen, room.axle(stand), 175.0 * room.scale(), "255 186 96", 0.5 * fraction(memory.light))
    }
  }

  for stand in 0..mill.stands.size {
    place(pen, room.axle(stand), scale: room.scale(), () => {
      draw_stand(pen, room, mill, scene, stand, is_calm)
    })
  }

  if lamp_position(room, scene) is some(at) {
    place(pen, at, scale: room.scale(), () => draw_lamp(pen))
  }
}

fn draw_stand(pen: Pen, room: Room, mill: Mill, scene: Scene, stand: Size, is_calm: Bool) {
  (wheel, memory) = (mill.wheel(stand), scene.stands[stand])
  light = fraction(memory.light)

  // Each stand has its own clock, or all the belts would flap in step. The dust and the jiggle keep
  // to real time, since they would flash if they were hurried.
  (ms, mill_ms) = (scene.ms + 370 * stand, scene.mill_ms + 370 * stand)
  draw_belt(pen, room.shaft_rise(), light, mill_ms)
  draw_frame(pen, light)
  draw_brake(pen, wheel, light)
  if wheel.is_loose() {
    trouble.draw_fallen(pen, wheel.spokes, memory.loose_look(), memory.ms_since_loose)
    return
  }

  offset = if is_calm { (0.0, 0.0) } else { trouble.wobble(mill.shake_shown(stand), ms) }
  place(pen, offset, () => {
    pen.global_alpha = fraction(solidity(memory.presence))
    flywheel.draw(pen, wheel.spokes, memory.turning_look(), mill_ms)
  })

  if mill.noise_at(stand) is some(cause) {
    trouble.draw_dust(pen, if cause.is_belt { (16.0, -62.0) } else { (0.0, 0.0) }, ms)
  }
}

// The lamp is drawn at the center of its light, so it glides as that fades from stand to stand.
fn lamp_position(room: Room, scene: Scene) -> Point? {
  var x = 0.0, y = 0.0, total = 0.0
  for stand, memory in scene.stands {
    light = fraction(memory.light)
    x += room.axle(stand).0 * light
    y += room.axle(stand).1 * light
    total += light
  }

  if total > 0.0 { (x / total, y / total) } else { none }
}
