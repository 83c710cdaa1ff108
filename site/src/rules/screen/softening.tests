import random
import ../helpers { going, restless_looks }
import ../shifts { Shift }
import ./frame { Frame }
import ./memory { StandMemory }
import ./scene { Scene }

test "a second and a half after any changes, spokes are as sharp as their pace allows" (seed: u32) {
  var rng = random.new(seed)
  for ms in [7, 16, 40] {
    var before = StandMemory {}
    _ = restless_looks(edit before, edit rng, ms)
    for (tenths, softness) in [(0, 0), (3, 0), (-12, 0), (20, 0), (-20, 0), (25, 200), (-30, 400)] {
      var stand = copy before
      for frame in 1..=3000 / ms {
        stand.advance(going(tenths), true, Frame.unhurried(ms))
        if (frame + 1) * ms > 1500 { expect stand.softening.level() == softness }
      }
    }
  }
}

// The model of a point's light misses this flash, which takes a spoke's glint and its haze
// together.
test "half-soft spokes soften if they slow sharply, and don't if they ease off" {
  (after, softness) = each((3, 400), (19, 400), (21, 184))
  var stand = StandMemory {}
  for _ in 0..100 { stand.advance(going(25), true, Frame.unhurried(16)) }
  expect stand.softening.level() == 200
  stand.advance(going(after), true, Frame.unhurried(16))
  expect stand.softening.level() == softness
}

test "the close-up remembers the wheel that it has left, even if that one then races in the dark" {
  var mill = Shift.apprentice.deal(0)
  var scene = Scene(mill)

  // Wheel 1 goes at 1.9 spokes a second. Wheel 3 races at that rate, and then goes at 2.
  for (stand, rate, frames) in [(0, 760, 25), (2, 760, 11), (2, 640, 10)] {
    mill.carry_lamp(stand)
    mill.set_rate(rate)
    for _ in 0..frames { _ = scene.advance(mill, 40) }
  }

  expect scene.stands[2].softening.level() == 0
    and scene.close_up.look_of(scene.stands[2]).softness == fade_ms
}

test "spokes that are gently trimmed stay sharp, even past a standstill and back" {
  // One notch is two tenths of a spoke a second, on a wheel of twelve.
  way = each(1, -1)
  var stand = StandMemory {}
  for tenths in List.filled(8, 8) + [6, 4, 2, 0, -2, 0, 2, 0, 0, 0, 0] {
    for _ in 0..25 {
      stand.advance(going(way * tenths), true, Frame.unhurried(10))
      expect stand.softening.level() == 0
    }
  }
}
