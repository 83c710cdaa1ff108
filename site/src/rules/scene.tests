import ./shifts { Shift }

test "a second of frames moves the spokes by a second's apparent motion" {
  var mill = Shift.apprentice.deal(0)
  mill.set_rate(720)
  var scene = Scene(mill)
  ms = each(8, 20, 40)
  for _ in 0..1000 / ms { scene.advance(mill, ms) }

  // The first wheel seems to make 12 turns a minute, and has four spokes.
  expect scene.looks[0].phase == whole_gap * 8 / 10
}

test "the light fades from one stand to the next" {
  var mill = Shift.apprentice.deal(0)
  var scene = Scene(mill)
  for _ in 0..20 { scene.advance(mill, 25) }
  mill.carry_lamp(2)
  for _ in 0..4 { scene.advance(mill, 25) }
  expect scene.looks.map(look => look.brightness()) == [0.75, 0.0, 0.25]
}
