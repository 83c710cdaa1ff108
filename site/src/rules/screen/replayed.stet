// The wheel in the report's replay, which turns as it did at whichever moment is picked.
import ../strobe { Sighting }
import ./fade { Level, fade, faded, is_gentle }
import ./frame { Frame, FrameMs }
import ./look { Look }
import ./softening { ReplaySoftening, softens_in_time }
import ./spin { Spin, shortest_way }

pub type Replayed {
  spin: Spin = Spin {},
  light: Level = 0,
  softening: ReplaySoftening = ReplaySoftening(),
}

pub fn Replayed.new() -> Replayed { Replayed {} }

pub fn Replayed.advance(edit self, seen: Sighting, is_lit: Bool, ms: FrameMs) {
  // The light comes up during a visit and goes down between them, and never jumps.
  claim @light == faded(old @light, is_lit, ms) and is_gentle(old @light, @light, ms)

  // Its spokes move and soften as a stand's do.
  claim shortest_way(old @spin.phase, @spin.phase) == seen.spoke_drift() * ms
  claim softens_in_time(old @softening.wheel, @softening.wheel, seen.spoke_drift(), @light, ms)

  @spin.advance(seen, Frame.unhurried(ms))
  @light = fade(@light, is_lit, ms)
  @softening.advance(seen.spoke_drift(), @light, is_lit, ms)
}

pub fn Replayed.look(self) -> Look {
  claim result.spin == @spin and result.softness == @softening.wheel.level()

  Look { spin: @spin, light: @light, softness: @softening.wheel.level() }
}
