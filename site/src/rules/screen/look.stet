// All that a painter is told of a wheel in one frame, on the floor, in the close-up or in the
// replay.
import ./fade { Level, fraction }
import ./spin { Spin }

pub data Look { spin: Spin, light: Level, softness: Level }

// How brightly the wheel is lit, from 0 to 1.
pub fn Look.brightness(self) -> F64 { fraction(@light) }
