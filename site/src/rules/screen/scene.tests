import ../helpers { run_until }
import ../shifts { Shift }
import ./fade { fade_ms, fraction }
import ./frame { hurried_pace }

test "a second of frames moves the spokes by a second's apparent motion" {
  var mill = Shift.apprentice.deal(0)
  mill.set_rate(720)
  var scene = Scene(mill)
  ms = each(8, 20, 40)
  for _ in 0..1000 / ms { _ = scene.advance(mill, ms) }

  // The first wheel seems to make 12 turns a minute, and has four spokes.
  expect scene.stands[0].spin.phase == whole_gap * 8 / 10
}

test "the light fades from one stand to the next" {
  var mill = Shift.apprentice.deal(0)
  var scene = Scene(mill)
  for _ in 0..20 { _ = scene.advance(mill, 25) }
  mill.carry_lamp(2)
  for _ in 0..4 { _ = scene.advance(mill, 25) }
  expect scene.stands.map(stand => fraction(stand.light)) == [0.75, 0.0, 0.25]
}

// A stand's spoke light and solidity, in tenths, after each of the next five fifths of a second.
fn fading(edit scene: Scene, mill: Mill, stand: Size) -> List<(Int, Int)> {
  List.filled_by(5, _ => {
    for _ in 0..5 { _ = scene.advance(mill, 40) }
    (scene.stands[stand].spoke_light() / 40, solidity(scene.stands[stand].presence) / 40)
  })
}

test "a signed wheel blurs and then fades, and the next fades in before its spokes show" {
  var mill = Shift.piecework.deal(0)
  var scene = Scene(mill)
  expect fading(edit scene, mill, 0) == [(5, 10), (10, 10), (10, 10), (10, 10), (10, 10)]
  mill.sign_off()
  expect fading(edit scene, mill, 0) == [(5, 10), (0, 10), (0, 5), (0, 0), (0, 0)]
  run_until(edit mill, 3)
  expect fading(edit scene, mill, 0) == [(0, 5), (0, 10), (5, 10), (10, 10), (10, 10)]

  // This one is signed before the lamp's light has reached it.
  mill.carry_lamp(1)
  mill.sign_off()
  expect fading(edit scene, mill, 1) == [(0, 5), (0, 0), (0, 0), (0, 0), (0, 0)]
}

// The shift's time that each of so many hurried frames shows.
fn hurry(edit scene: Scene, mill: Mill, frames: Size, ms: FrameMs) -> List<Int> {
  List.filled_by(frames, _ => Int(scene.advance(mill, ms, pace: hurried_pace)))
}

// The apprentice's shift, with the lamp settled on a wheel.
fn settled_scene(stand: Size, rate: Int) -> (Scene, Mill) {
  var mill = Shift.apprentice.deal(0)
  mill.carry_lamp(stand)
  mill.set_rate(rate)
  var scene = Scene(mill)
  for _ in 0..10 { _ = scene.advance(mill, 40) }
  (scene, mill)
}

test "a hurry moves the spokes and the belts four times as far, but no fade" {
  var mill = Shift.apprentice.deal(0)
  mill.set_rate(730)
  var scene = Scene(mill)
  expect hurry(edit scene, mill, 5, 40).sum() == 800 and (scene.mill_ms, scene.ms) == (800, 200)
  expect fraction(scene.stands[0].light) == 0.5

  // The first wheel seems to make two turns a minute, and has four spokes.
  expect scene.stands[0].spin.phase == whole_gap * 8 * 800 / 60_000
    and scene.stands[0].softening.level() == 0
}

test "spokes that a hurry makes fast are soft at once, so it doesn't wait for them" {
  // Two of the third wheel's spokes go by in each second of the shift.
  (seen, mill) = settled_scene(2, 720)
  var scene = seen
  expect scene.stands[2].softening.level() == 0
  expect hurry(edit scene, mill, 1, 40) == [160] and scene.stands[2].softening.level() == fade_ms
  expect hurry(edit scene, mill, 25, 40) == List.filled(25, 160)
  for _ in 0..10 { expect scene.advance(mill, 40) == 40 }
  expect scene.stands[2].softening.level() == 0
}

test "a frame is cut short just if it would move the lit spokes over two fifths of a gap" {
  // Five of the third wheel's spokes go by in each second of the shift.
  (seen, mill) = settled_scene(2, 900)
  var scene = seen
  expect [0, 16, 20, 21, 24, 25, 40].flat_map(ms => hurry(edit scene, mill, 1, ms))
    == [0, 64, 80, 80, 80, 80, 80]
}

test "spokes that race in the dark don't slow a hurry" {
  // The first wheel stands still, and over four of the third's spokes go by in a second.
  (seen, mill) = settled_scene(0, 732)
  var scene = seen
  expect mill.sighting(2).spoke_drift().abs() > 4 * whole_gap / 1000
  expect hurry(edit scene, mill, 10, 40) == List.filled(10, 160)
}
