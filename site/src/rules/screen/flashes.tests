// However their motion changes, spokes don't flash, and they look as usual once it's steady. These
// draw far more changes than a test of the pixels has time for, and judge them by a plain model.
import random { Rng }
import ../helpers { flashes }
import ../shifts { Shift }
import ../strobe { Rate, Sighting }
import ./fade { fade_ms }
import ./frame { Frame, FrameMs, whole_gap }
import ./look { Look }
import ./memory { StandMemory }
import ./scene { Scene }

// The luminance of a point that's so far through a gap. A sharp spoke is bright on dark, with a
// glint along it and edges that fade out at `reach`. Its smear dims it. A haze or a blur is
// between.
fn luminance(look: Look, point: F64, reach: F64) -> F64 {
  off_spoke =
    ((F64(look.spin.phase) / F64(whole_gap) - point + 0.5).floor_mod(1.0) - 0.5).abs() / reach
  spoke = 0.6 * (3.0 - 3.0 * off_spoke).clamp(0.0, 1.0) + 0.2 * max(1.0 - 4.0 * off_spoke, 0.0)
  sharp = 0.02 + spoke * (1.0 - 0.6 * F64(look.spin.smear) / F64(fade_ms)).pow(2.0)
  clarity = look.brightness() * (1.0 - F64(look.softness) / F64(fade_ms))
  0.2 + (sharp - 0.2) * clarity
}

fn most_in_a_second(levels: [F64], ms: FrameMs) -> Int {
  var most = 0
  for start in 0..levels.size {
    most = max(most, flashes(levels[start..min(start + 1000 / ms + 1, levels.size)]))
  }

  most
}

fn most_flashes(looks: [Look], ms: FrameMs) -> Int {
  var most = 0
  for reach in [0.03, 0.3] {
    for point in 0..40 {
      levels = looks.map(look => luminance(look, F64(point) / 40.0, reach))
      most = max(most, most_in_a_second(levels, ms))
    }
  }

  most
}

// Six spokes, of which so many tenths seem to go by in a second. Backward is negative.
fn going(tenths: Int) -> Sighting {
  Sighting { speed: (1200 + tenths) * 1000, spokes: 6, rate: 1200 }
}

// Six seconds from when the lamp arrives, in which the motion changes at random. Slow motions are
// the likeliest, since fast ones soften the spokes and hide what follows.
fn restless_looks(edit stand: StandMemory, edit rng: Rng, ms: FrameMs) -> List<Look> {
  fastest = [3, 5, 10, 15, 20, 29, 100][rng.below(7)]
  odds = [0.03, 0.06, 0.15, 0.5][rng.below(4)]
  least = if rng.chance(0.3) { 0 } else { -fastest }
  var tenths = fastest, is_hurried = false
  List.filled_by(6000 / ms, _ => {
    if rng.chance(odds) {
      tenths = [least, fastest, rng.between(least, fastest)][rng.below(3)]
    }

    if rng.chance(0.002) { is_hurried = not is_hurried }
    pace = if is_hurried { 4 } else { 1 }
    stand.advance(going(tenths), true, Frame { ms, pace, mill_ms: pace * ms })
    stand.turning_look()
  })
}

test "no changes of motion make a point flash more than three times a second" (seed: u32) {
  set_time_limit(2m)
  var rng = random.new(seed)
  for ms in [16, 40] {
    var stand = StandMemory {}
    expect most_flashes(restless_looks(edit stand, edit rng, ms), ms) <= 3
  }
}

test "a second and a half after any changes, spokes are as sharp as their pace allows" (seed: u32) {
  var rng = random.new(seed)
  for ms in [7, 16, 40] {
    var before = StandMemory {}
    _ = restless_looks(edit before, edit rng, ms)
    for (tenths, softness) in [(0, 0), (3, 0), (-12, 0), (20, 0), (-20, 0), (25, 200), (-30, 400)] {
      var stand = copy before
      for frame in 1..=3000 / ms {
        stand.advance(going(tenths), true, Frame.unhurried(ms))
        if (frame + 1) * ms > 1500 { expect stand.softening.level() == softness }
      }
    }
  }
}

test "spokes that stop at each gap don't flash as their smear brightens and dims them" {
  frames_still = each(5..=9)
  var stand = StandMemory {}
  looks = List.filled_by(300, frame => {
    tenths = if frame % (31 + frames_still) < 31 { 20 } else { 0 }
    stand.advance(going(tenths), true, Frame.unhurried(16))
    stand.turning_look()
  })

  expect most_flashes(looks, 16) <= 3
}

// The model misses this flash, which takes a spoke's glint and its haze together.
test "half-soft spokes soften if they slow sharply, and don't if they ease off" {
  (after, softness) = each((3, 400), (19, 400), (21, 184))
  var stand = StandMemory {}
  for _ in 0..100 { stand.advance(going(25), true, Frame.unhurried(16)) }
  expect stand.softening.level() == 200
  stand.advance(going(after), true, Frame.unhurried(16))
  expect stand.softening.level() == softness
}

test "a belt that slips under the lamp makes no flashes" {
  var mill = Shift.old_lamp.deal(304)
  mill.carry_lamp(6)
  mill.set_rate(400)
  while mill.seconds_gone() < 33 { mill.tick() }
  expect mill.lit_wheel().speed == 1_200_000 and mill.lit_wheel().spokes == 16
  var scene = Scene(mill)
  looks = List.filled_by(400, frame => {
    _ = scene.advance(mill, 17)
    if frame % 3 == 0 { mill.tick() }
    scene.stands[6].turning_look()
  })

  expect mill.lit_wheel().speed == 1_146_000 and 1 <= most_flashes(looks, 17) <= 3
}

// The close-up has all the stands' spokes, one over another.
fn close_up_luminance(scene: Scene, point: F64) -> F64 {
  0.2 + scene.stands.sum(stand => luminance(scene.close_up.look_of(stand), point, 0.1) - 0.2)
}

test "carrying the lamp on makes no flashes in the close-up, which then clears" (rate: Rate) {
  var mill = Shift.dozen.deal(rate)
  mill.set_rate(rate)
  var scene = Scene(mill)
  scenes = List.filled_by(12 * 38, frame => {
    mill.carry_lamp(frame / 38)
    _ = scene.advance(mill, 40)
    lit = scene.stands[mill.lamp.stand]
    if frame % 38 == 37 {
      expect scene.close_up.look_of(lit).softness == lit.softening.level()
    }

    scene
  })

  for point in 0..20 {
    expect most_in_a_second(scenes.map(it => close_up_luminance(it, F64(point) / 20.0)), 40) <= 3
  }
}

test "the close-up remembers the wheel that it has left, even if that one then races in the dark" {
  var mill = Shift.apprentice.deal(0)
  var scene = Scene(mill)

  // Wheel 1 goes at 1.9 spokes a second. Wheel 3 races at that rate, and then goes at 2.
  for (stand, rate, frames) in [(0, 760, 25), (2, 760, 11), (2, 640, 10)] {
    mill.carry_lamp(stand)
    mill.set_rate(rate)
    for _ in 0..frames { _ = scene.advance(mill, 40) }
  }

  expect scene.stands[2].softening.level() == 0
    and scene.close_up.look_of(scene.stands[2]).softness == fade_ms
}

test "spokes that are gently trimmed stay sharp, even past a standstill and back" {
  // One notch is two tenths of a spoke a second, on a wheel of twelve.
  way = each(1, -1)
  var stand = StandMemory {}
  for tenths in List.filled(8, 8) + [6, 4, 2, 0, -2, 0, 2, 0, 0, 0, 0] {
    for _ in 0..25 {
      stand.advance(going(way * tenths), true, Frame.unhurried(10))
      expect stand.softening.level() == 0
    }
  }
}
