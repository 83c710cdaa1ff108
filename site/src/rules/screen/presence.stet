// How a wheel goes when it's signed, and how the next one comes.
import ./fade { Level, fade_ms }
import ./frame { FrameMs }

// A signed wheel melts into a blur, which then fades away, and the next comes the other way round.
// Each half takes as long as any other fade, so that the two never add up to a faster one.
pub const fully_present = 2 * fade_ms
pub type Presence = Int where 0 <= it <= fully_present

pub fn come_or_go(presence: Presence, is_there: Bool, ms: FrameMs) -> Presence {
  (presence + if is_there { ms } else { -ms }).clamp(0, fully_present)
}

// How solid a wheel is, as it comes or goes.
pub fn solidity(presence: Presence) -> Level { min(presence, fade_ms) }

// How much of a light shows that wheel's spokes.
pub fn light_on_spokes(presence: Presence, light: Level) -> Level {
  min(light, max(presence - fade_ms, 0))
}
