// What the tests of the rules share.
import random { Rng }
import ./mill { Fault, Mill }
import ./screen/frame { Frame, FrameMs }
import ./screen/look { Look }
import ./screen/memory { StandMemory }
import ./strobe { Rate, Sighting, Spokes, one_rpm }
import ./wheel { Wheel, ticks_a_second }

pub fn sound() -> Wheel { Wheel(900, 10, 0, 3) }

pub const drag_at_stand_4 = Fault { second: 30, stand: 3, cause: :bearing_drags, rpm: 40 }

// A shift of Piecework that begins with these wheels, and in which every other one is sound.
pub fn piecework(first: [Wheel], faults: List<Fault> = []) -> Mill {
  wheels = List.filled_by(6, stand => first.get(stand) else sound())
  Mill(wheels, faults, 1000, 300, queues: List.filled(6, List.filled(100, sound())))
}

// Runs on until so many seconds and ticks from the start of the shift.
pub fn run_until(edit mill: Mill, second: Int, ticks: Int = 0) {
  while mill.ticks < second * ticks_a_second + ticks { mill.tick() }
}

// Runs on for so many seconds more, or until the whistle.
pub fn run_for(edit mill: Mill, seconds: Int) {
  for _ in 0..seconds * ticks_a_second { mill.tick() }
}

pub fn sign(edit mill: Mill, stand: Int) {
  mill.carry_lamp(stand)
  mill.sign_off()
}

// How fast a wheel seems to turn, in thousandths of an rpm.
pub fn seen(rpm: Int, spokes: Spokes, rate: Rate) -> Int {
  Sighting { speed: rpm * one_rpm, spokes, rate }.apparent_speed()
}

// How many times a level swings by 0.1 and back.
pub fn flashes(levels: [F64]) -> Int {
  var swings = 0, way = 0, low = levels[0], high = levels[0]
  for level in levels {
    low = min(low, level)
    high = max(high, level)
    has_risen = way <= 0 and level - low >= 0.1
    if has_risen or (way >= 0 and high - level >= 0.1) {
      swings += 1
      way = if has_risen { 1 } else { -1 }
      low = level
      high = level
    }
  }

  swings / 2
}

expect flashes([0.0, 0.2, 0.6, 0.3, 0.35, 0.0, 0.15, 0.1, 0.0, 0.5]) == 2

// Six spokes, of which so many tenths seem to go by in a second. Backward is negative.
pub fn going(tenths: Int) -> Sighting {
  Sighting { speed: (1200 + tenths) * 1000, spokes: 6, rate: 1200 }
}

// Six seconds from when the lamp arrives, in which the motion changes at random. Slow motions are
// the likeliest, since fast ones soften the spokes and hide what follows.
pub fn restless_looks(edit stand: StandMemory, edit rng: Rng, ms: FrameMs) -> List<Look> {
  fastest = [3, 5, 10, 15, 20, 29, 100][rng.below(7)]
  odds = [0.03, 0.06, 0.15, 0.5][rng.below(4)]
  least = if rng.chance(0.3) { 0 } else { -fastest }
  var tenths = fastest, is_hurried = false
  List.filled_by(6000 / ms, _ => {
    if rng.chance(odds) {
      tenths = [least, fastest, rng.between(least, fastest)][rng.below(3)]
    }

    if rng.chance(0.002) { is_hurried = not is_hurried }
    pace = if is_hurried { 4 } else { 1 }
    stand.advance(going(tenths), true, Frame { ms, pace, mill_ms: pace * ms })
    stand.turning_look()
  })
}
