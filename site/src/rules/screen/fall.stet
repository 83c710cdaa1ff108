// How a wheel that has shaken loose falls to the bench.
import ./fade { Level, fade_ms }

pub const fall_ms = 900

// How much of its fall is over, from 0 to 1.
pub fn fraction_fallen(ms_since_loose: Size) -> F64 { min(F64(ms_since_loose) / F64(fall_ms), 1.0) }

// A loose wheel has stopped, so it needs no lamp to show its spokes. They fade in as it falls.
pub fn light_in_fall(lamp_light: Level, ms_since_loose: Size) -> Level {
  max(lamp_light, min(ms_since_loose, fade_ms))
}
