// However their motion changes, spokes don't flash, and they look as usual once it's steady. These
// draw far more changes than a test of the pixels has time for, and judge them by a plain model.
import random { Rng }
import ./scene { Frame, FrameMs, Look, Scene, fade_ms, whole_gap }
import ./shifts { Shift }
import ./strobe { Sighting }

// How many times a level swings by 0.1 and back.
pub fn flashes(levels: [F64]) -> Int {
  var swings = 0, way = 0, low = levels[0], high = levels[0]
  for level in levels {
    low = min(low, level)
    high = max(high, level)
    has_risen = way <= 0 and level - low >= 0.1
    if has_risen or (way >= 0 and high - level >= 0.1) {
      swings += 1
      way = if has_risen { 1 } else { -1 }
      low = level
      high = level
    }
  }

  swings / 2
}

expect flashes([0.0, 0.2, 0.6, 0.3, 0.35, 0.0, 0.15, 0.1, 0.0, 0.5]) == 2

// The luminance of a point that's so far through a gap. A sharp spoke is bright on dark, and gets
// dimmer to either side, as far as `reach`. A haze and a blur are in between.
fn luminance(look: Look, point: F64, reach: F64) -> F64 {
  off_spoke = ((F64(look.phase) / F64(whole_gap) - point + 0.5).floor_mod(1.0) - 0.5).abs()
  sharp = 0.02 + 0.7 * max(1.0 - off_spoke / reach, 0.0)
  clarity = look.brightness() * (1.0 - F64(look.softness) / F64(fade_ms))
  0.2 + (sharp - 0.2) * clarity
}

fn most_flashes(looks: [Look], ms: FrameMs) -> Int {
  var most = 0
  for reach in [0.03, 0.3] {
    for point in 0..40 {
      levels = looks.map(look => luminance(look, F64(point) / 40.0, reach))
      for start, _ in levels {
        most = max(most, flashes(levels[start..min(start + 1000 / ms + 1, levels.size)]))
      }
    }
  }

  most
}

// Six spokes, of which so many tenths seem to go by in a second. Backward is negative.
fn going(tenths: Int) -> Sighting {
  Sighting { speed: (1200 + tenths) * 1000, spokes: 6, rate: 1200 }
}

// Six seconds from when the lamp arrives, in which the motion changes at random. Slow motions are
// the likeliest, since fast ones soften the spokes and hide what follows.
fn restless_looks(edit rng: Rng, ms: FrameMs) -> List<Look> {
  fastest = [3, 5, 10, 15, 20, 29, 100][rng.below(7)]
  odds = [0.03, 0.06, 0.15, 0.5][rng.below(4)]
  var look = Look {}, tenths = rng.between(-fastest, fastest), is_hurried = false
  List.filled_by(6000 / ms, _ => {
    if rng.chance(odds) { tenths = rng.between(-fastest, fastest) }
    if rng.chance(0.002) { is_hurried = not is_hurried }
    pace = if is_hurried { 4 } else { 1 }
    look.advance(going(tenths), true, Frame { ms, pace, mill_ms: pace * ms })
    look
  })
}

test "no changes of motion make a point flash more than three times a second" (seed: u32) {
  set_time_limit(2m)
  var rng = random.new(seed)
  for ms in [16, 40] { expect most_flashes(restless_looks(edit rng, ms), ms) <= 3 }
}

test "a second and a half after any changes, spokes are as sharp as their pace allows" (seed: u32) {
  var rng = random.new(seed)
  for ms in [7, 16, 40] {
    before = restless_looks(edit rng, ms).last() else panic("there are frames")
    for (tenths, softness) in [(0, 0), (3, 0), (-12, 0), (20, 0), (-20, 0), (25, 200), (-30, 400)] {
      var look = copy before
      for frame in 1..=3000 / ms {
        look.advance(going(tenths), true, Frame.unhurried(ms))
        if (frame + 1) * ms > 1500 { expect look.softness == softness }
      }
    }
  }
}

test "a belt that slips under the lamp makes no flashes" {
  var mill = Shift.old_lamp.deal(304)
  mill.carry_lamp(6)
  mill.set_rate(400)
  while mill.seconds_gone() < 33 { mill.tick() }
  expect mill.lit_wheel().speed == 1_200_000 and mill.lit_wheel().spokes == 16
  var scene = Scene(mill)
  looks = List.filled_by(400, frame => {
    _ = scene.advance(mill, 17)
    if frame % 3 == 0 { mill.tick() }
    scene.looks[6]
  })

  expect mill.lit_wheel().speed == 1_146_000 and 1 <= most_flashes(looks, 17) <= 3
}
