import ./shifts { Shift }
import ./stand { run_until }

test "a second of frames moves the spokes by a second's apparent motion" {
  var mill = Shift.apprentice.deal(0)
  mill.set_rate(720)
  var scene = Scene(mill)
  ms = each(8, 20, 40)
  for _ in 0..1000 / ms { scene.advance(mill, ms) }

  // The first wheel seems to make 12 turns a minute, and has four spokes.
  expect scene.looks[0].phase == whole_gap * 8 / 10
}

test "the light fades from one stand to the next" {
  var mill = Shift.apprentice.deal(0)
  var scene = Scene(mill)
  for _ in 0..20 { scene.advance(mill, 25) }
  mill.carry_lamp(2)
  for _ in 0..4 { scene.advance(mill, 25) }
  expect scene.looks.map(look => look.brightness()) == [0.75, 0.0, 0.25]
}

// A stand's spoke light and solidity, in tenths, after each of the next five fifths of a second.
fn fading(edit scene: Scene, mill: Mill, stand: Size) -> List<(Int, Int)> {
  List.filled_by(5, _ => {
    for _ in 0..5 { scene.advance(mill, 40) }
    (scene.looks[stand].spoke_light() / 40, solidity(scene.looks[stand].presence) / 40)
  })
}

test "a signed wheel blurs and then fades, and the next fades in before its spokes show" {
  var mill = Shift.piecework.deal(0)
  var scene = Scene(mill)
  expect fading(edit scene, mill, 0) == [(5, 10), (10, 10), (10, 10), (10, 10), (10, 10)]
  mill.sign_off()
  expect fading(edit scene, mill, 0) == [(5, 10), (0, 10), (0, 5), (0, 0), (0, 0)]
  run_until(edit mill, 3)
  expect fading(edit scene, mill, 0) == [(0, 5), (0, 10), (5, 10), (10, 10), (10, 10)]

  // This one is signed before the lamp's light has reached it.
  mill.carry_lamp(1)
  mill.sign_off()
  expect fading(edit scene, mill, 1) == [(0, 5), (0, 0), (0, 0), (0, 0), (0, 0)]
}
