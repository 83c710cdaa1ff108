// What the screen remembers of one stand from frame to frame, and the looks that come of it.
import ../strobe { Sighting }
import ./fade { Level, fade, fade_ms, is_gentle }
import ./fall { fall_ms, light_in_fall }
import ./frame { Frame, FrameMs }
import ./look { Look }
import ./presence { Presence, come_or_go, fully_present, light_on_spokes }
import ./softening { Softening, sharpens_when_steady, softens_in_time }
import ./spin { Spin }

pub data StandMemory {
  spin: Spin = Spin {},
  light: Level = 0,
  softening: Softening = Softening(),
  presence: Presence = fully_present,
  ms_since_loose: Size = 0,
}

// How much of the stand's light shows a turning wheel's spokes.
pub fn StandMemory.spoke_light(self) -> Level { light_on_spokes(@presence, @light) }

pub fn StandMemory.turning_look(self) -> Look {
  // What's painted has the very motion and softness that the other claims are about.
  claim result.spin == @spin and result.softness == @softening.level()

  Look { spin: @spin, light: @spoke_light(), softness: @softening.level() }
}

pub fn StandMemory.loose_look(self) -> Look {
  claim if 0 < @ms_since_loose <= fall_ms { result.softness == fade_ms }

  Look {
    spin: @spin,
    light: light_in_fall(@light, @ms_since_loose),
    softness: @softening.level_in_fall(@ms_since_loose),
  }
}

pub fn StandMemory.come_or_go(edit self, is_there: Bool, ms: FrameMs) {
  // A wheel that's signed in the dark is a blur already, and the lamp can't bring its spokes back.
  @presence =
    come_or_go(if is_there { @presence } else { min(@presence, fade_ms + @light) }, is_there, ms)
}

pub fn StandMemory.advance(edit self, seen: Sighting, is_lit: Bool, frame: Frame) {
  // The light never dips while the lamp is there, never rises while it's away, and never jumps.
  claim if is_lit { @light >= old @light } else { @light <= old @light }
  claim is_gentle(old @light, @light, frame.ms)

  // The spokes soften and sharpen by how fast they go by on the screen.
  spec drift = seen.spoke_drift() * frame.pace
  claim softens_in_time(old @softening, @softening, drift, @spoke_light(), frame.ms)
  claim sharpens_when_steady(old @softening, @softening, drift, frame.ms)

  @spin.advance(seen, frame)
  @light = fade(@light, is_lit, frame.ms)
  @softening.advance(seen.spoke_drift() * frame.pace, @spoke_light(), frame.ms)
}
