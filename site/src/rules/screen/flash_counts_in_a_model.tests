// However their motion changes, spokes don't flash. These draw far more changes than a test of the
// pixels has time for, and judge them by a plain model of a point's light.
import random
import ../helpers { flashes, going, restless_looks }
import ../shifts { Shift }
import ../strobe { Rate }
import ./fade { fade_ms }
import ./frame { Frame, FrameMs, whole_gap }
import ./look { Look }
import ./memory { StandMemory }
import ./scene { Scene }

// The luminance of a point that's so far through a gap. A sharp spoke is bright on dark, with a
// glint along it and edges that fade out at `reach`. Its smear dims it. A haze or a blur is
// between.
fn modeled_luminance(look: Look, point: F64, reach: F64) -> F64 {
  off_spoke =
    ((F64(look.spin.phase) / F64(whole_gap) - point + 0.5).floor_mod(1.0) - 0.5).abs() / reach
  spoke = 0.6 * (3.0 - 3.0 * off_spoke).clamp(0.0, 1.0) + 0.2 * max(1.0 - 4.0 * off_spoke, 0.0)
  sharp = 0.02 + spoke * (1.0 - 0.6 * F64(look.spin.smear) / F64(fade_ms)).pow(2.0)
  clarity = look.brightness() * (1.0 - F64(look.softness) / F64(fade_ms))
  0.2 + (sharp - 0.2) * clarity
}

fn most_in_a_second(levels: [F64], ms: FrameMs) -> Int {
  var most = 0
  for start in 0..levels.size {
    most = max(most, flashes(levels[start..min(start + 1000 / ms + 1, levels.size)]))
  }

  most
}

fn most_flashes(looks: [Look], ms: FrameMs) -> Int {
  var most = 0
  for reach in [0.03, 0.3] {
    for point in 0..40 {
      levels = looks.map(look => modeled_luminance(look, F64(point) / 40.0, reach))
      most = max(most, most_in_a_second(levels, ms))
    }
  }

  most
}

test "no changes of motion make a point flash more than three times a second" (seed: u32) {
  set_time_limit(2m)
  var rng = random.new(seed)
  for ms in [16, 40] {
    var stand = StandMemory {}
    expect most_flashes(restless_looks(edit stand, edit rng, ms), ms) <= 3
  }
}

test "spokes that stop at each gap don't flash as their smear brightens and dims them" {
  frames_still = each(5..=9)
  var stand = StandMemory {}
  looks = List.filled_by(300, frame => {
    tenths = if frame % (31 + frames_still) < 31 { 20 } else { 0 }
    stand.advance(going(tenths), true, Frame.unhurried(16))
    stand.turning_look()
  })

  expect most_flashes(looks, 16) <= 3
}

test "a belt that slips under the lamp makes no flashes" {
  var mill = Shift.old_lamp.deal(304)
  mill.carry_lamp(6)
  mill.set_rate(400)
  while mill.seconds_gone() < 33 { mill.tick() }
  expect mill.lit_wheel().speed == 1_200_000 and mill.lit_wheel().spokes == 16
  var scene = Scene(mill)
  looks = List.filled_by(400, frame => {
    _ = scene.advance(mill, 17)
    if frame % 3 == 0 { mill.tick() }
    scene.stands[6].turning_look()
  })

  expect mill.lit_wheel().speed == 1_146_000 and 1 <= most_flashes(looks, 17) <= 3
}

// The close-up has all the stands' spokes, one over another.
fn close_up_luminance(scene: Scene, point: F64) -> F64 {
  0.2
    + scene.stands.sum(stand => modeled_luminance(scene.close_up.look_of(stand), point, 0.1) - 0.2)
}

test "carrying the lamp on makes no flashes in the close-up, which then clears" (rate: Rate) {
  var mill = Shift.dozen.deal(rate)
  mill.set_rate(rate)
  var scene = Scene(mill)
  scenes = List.filled_by(12 * 38, frame => {
    mill.carry_lamp(frame / 38)
    _ = scene.advance(mill, 40)
    lit = scene.stands[mill.lamp.stand]
    if frame % 38 == 37 {
      expect scene.close_up.look_of(lit).softness == lit.softening.level()
    }

    scene
  })

  for point in 0..20 {
    expect most_in_a_second(scenes.map(it => close_up_luminance(it, F64(point) / 20.0)), 40) <= 3
  }
}
