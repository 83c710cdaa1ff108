// The whole shop floor.
import browser
import ../rules/mill { Mill }
import ../rules/scene { Scene }
import ./flywheel
import ./pen { Pen, Point, glow, place }
import ./room { Room }
import ./stand { draw_belt, draw_brake, draw_frame, draw_lamp }

pub fn draw(pen: Pen, room: Room, mill: Mill, scene: Scene) {
  room.draw_wall(pen)
  room.draw_timbers(pen)
  for stand, look in scene.looks {
    if look.light > 0 {
      glow(pen, room.axle(stand), 175.0 * room.scale(), "255 186 96", 0.5 * look.brightness())
    }
  }

  for stand in 0..mill.wheels.size {
    place(
      pen,
      room.axle(stand),
      scale: room.scale(),
      () => draw_stand(pen, room, mill, scene, stand),
    )
  }

  if lamp_position(room, scene) is some(at) {
    place(pen, at, scale: room.scale(), () => draw_lamp(pen))
  }
}

fn draw_stand(pen: Pen, room: Room, mill: Mill, scene: Scene, stand: Size) {
  (wheel, look) = (mill.wheels[stand], scene.looks[stand])
  draw_belt(pen, room.shaft_rise(), look.brightness(), scene.ms + 370 * stand)
  draw_frame(pen, look.brightness())
  draw_brake(pen, wheel, look.brightness())
  flywheel.draw(pen, mill.sighting(stand), look, scene.ms + 370 * stand)
}

// The lamp is drawn at the center of its light, so it glides as that fades from stand to stand.
fn lamp_position(room: Room, scene: Scene) -> Point? {
  var x = 0.0, y = 0.0, total = 0.0
  for stand, look in scene.looks {
    x += room.axle(stand).0 * look.brightness()
    y += room.axle(stand).1 * look.brightness()
    total += look.brightness()
  }

  if total > 0.0 { (x / total, y / total) } else { none }
}
