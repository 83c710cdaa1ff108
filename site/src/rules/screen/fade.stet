// Whatever comes up or goes down on the screen does so by an even fade, in real time.
import ./frame { FrameMs }

// A fade takes this long between none and full.
pub const fade_ms = 400

// How much there is of something that fades, such as a light, a smear or a softness. It changes by
// one each millisecond, so `fade_ms` is full.
pub type Level = Int where 0 <= it <= fade_ms

// A level as a number from 0 to 1.
pub fn fraction(level: Level) -> F64 { F64(level) / F64(fade_ms) }

pub fn fade(level: Level, is_rising: Bool, ms: FrameMs) -> Level {
  (level + if is_rising { ms } else { -ms }).clamp(0, fade_ms)
}

// A level, after `ms` more of an even fade.
pub spec fn faded(level: Int, is_rising: Bool, ms: Int) -> Int {
  if is_rising { min(level + ms, fade_ms) } else { max(level - ms, 0) }
}

// Whether a level that changes at this pace takes at least 0.4 seconds between none and full.
pub spec fn is_gentle(from: Int, to: Int, ms: Int) -> Bool {
  (to - from).abs() * 400 <= fade_ms * ms
}

// However 0.4 seconds are cut into frames, a fade is over by the end of them.
pub proof fn a_fade_ends_on_time(level: Level, is_rising: Bool, so_far: Size, ms: FrameMs) {
  claim faded(faded(level, is_rising, so_far), is_rising, ms)
    == faded(level, is_rising, so_far + ms)
  claim if so_far >= 400 {
    faded(level, is_rising, so_far) == if is_rising { fade_ms } else { 0 }
  }
}
