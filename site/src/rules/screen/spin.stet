// How a wheel's spokes move from one picture to the next.
//
// The lamp is never switched on and off here. Its light is steady, and the spokes glide at the
// speed that its flashes would give them.
import ../strobe { Sighting }
import ./fade { Level, fade_ms, is_gentle }
import ./frame { Frame, whole_gap }

// A spoke's smear covers where it has been in this time. At its fullest, that's a whole gap.
const smear_ms = 110

// Spokes are all alike, so `phase` only says how far they are through a gap.
pub data Spin {
  phase: Int where 0 <= it < whole_gap = 0,
  smear: Level = 0,
  is_backward: Bool = false,
}

pub fn Spin.advance(edit self, seen: Sighting, frame: Frame) {
  // The shortest way from the last picture to this one is just the sampled motion, so the screen's
  // own frames add no second illusion. In a hurry, that's up to `Scene.frame`.
  claim if frame.pace == 1 {
    shortest_way(old @phase, @phase) == seen.spoke_drift() * frame.ms
  }

  // The smear never jumps, however the rate or the speed does. It's behind the spokes.
  claim is_gentle(old @smear, @smear, frame.ms)
  claim if not seen.stands_still() { @is_backward == (seen.spoke_drift() < 0) }

  @phase = (@phase + seen.spoke_drift() * frame.mill_ms).floor_mod(whole_gap)
  drift = seen.spoke_drift() * frame.pace
  due_smear = min(drift.abs() * smear_ms * fade_ms / whole_gap, fade_ms)
  @smear += (due_smear - @smear).clamp(-frame.ms, frame.ms)
  if drift != 0 { @is_backward = drift < 0 }
}

// How far the eye sees the spokes move between two pictures. Backward is negative.
pub spec fn shortest_way(from: Int, to: Int) -> Int {
  (to - from + whole_gap / 2).floor_mod(whole_gap) - whole_gap / 2
}
