// How long a frame is, and how much of the shift it shows, hurried or not.
import ../strobe { Sighting, one_rpm }
import ./fade { Level }

// A longer frame counts as this long, so a slow screen slows the game and skips none of it.
pub const longest_frame_ms = 40
pub type FrameMs = Int where 0 <= it <= longest_frame_ms

// Rounding the times, and not their difference, keeps the clock from running fast or slow.
pub fn frame_ms(last_frame: F64, now: F64) -> FrameMs {
  (now.round() - last_frame.round()).to_int_clamped(0, longest_frame_ms)
}

// How many times as fast as usual the mill is asked to run.
pub const hurried_pace = 4
pub type Pace = Int where 1 <= it <= hurried_pace

// A frame lasts `ms` on the screen, which is what fades go by, and shows `mill_ms` of the shift.
pub data Frame { ms: FrameMs, pace: Pace, mill_ms: Size } where ms <= mill_ms <= pace * ms

pub fn Frame.unhurried(ms: FrameMs) -> Frame { Frame { ms, pace: 1, mill_ms: ms } }

// The gap between two spokes, in units that make a spoke drift times a frame's length exact.
pub const whole_gap = one_rpm * 60_000

// Whether spokes that can be seen would go over two fifths of a gap, if a frame showed `mill_ms` of
// their motion.
pub spec fn is_too_fast(seen: Sighting, spoke_light: Level, mill_ms: Int) -> Bool {
  spoke_light > 0 and 5 * seen.spoke_drift().abs() * mill_ms > 2 * whole_gap
}

// The most of the shift's time that a frame can show of these spokes, with no illusion.
pub fn most_mill_ms(seen: Sighting, spoke_light: Level, ms: FrameMs, pace: Pace) -> Size {
  claim ms <= result <= pace * ms
  claim result == pace * ms or is_too_fast(seen, spoke_light, result + 1)
  claim every mill_ms in 0..=result { not is_too_fast(seen, spoke_light, mill_ms) }

  drift = seen.spoke_drift().abs()
  if spoke_light == 0 or drift == 0 { return pace * ms }

  // Half a gap or more would seem to go the wrong way, and just under half would seem to stand.
  // Two fifths is the most that an unhurried frame can come to.
  min(pace * ms, 2 * whole_gap / (5 * drift))
}
