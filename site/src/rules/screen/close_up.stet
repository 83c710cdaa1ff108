// The close-up, which has every stand's spokes, one over another, each in its own light.
import ../stand { Stand }
import ./fade { Level, fade, fade_ms }
import ./frame { FrameMs }
import ./look { Look }
import ./memory { StandMemory }
import ./presence { Presence, come_or_go, fully_present, light_on_spokes }
import ./softening { CloseUpSoftening }

pub type CloseUp {
  pub readonly light: Level = fade_ms,
  pub readonly presence: Presence = fully_present,
  softening: CloseUpSoftening = CloseUpSoftening(),
}

pub fn CloseUp.new() -> CloseUp { CloseUp {} }

// It dims while the lamp is on a loose wheel, and comes and goes as the wheel under the lamp does.
pub fn CloseUp.advance(edit self, lit: Stand, stands: [StandMemory], ms: FrameMs) {
  @light = fade(@light, not lit.wheel().is_loose(), ms)
  @presence = come_or_go(@presence, not lit.is_empty(), ms)
  @softening.advance(stands.map(stand => stand.softening), ms)
}

// How brightly a stand's spokes show here.
pub fn CloseUp.spoke_light(self, stand: StandMemory) -> Level {
  light_on_spokes(@presence, stand.spoke_light())
}

pub fn CloseUp.look_of(self, stand: StandMemory) -> Look {
  // Spokes are never sharper here than they are on the floor.
  claim result.spin == stand.spin and result.softness >= stand.turning_look().softness

  Look {
    spin: stand.spin,
    light: @spoke_light(stand),
    softness: @softening.level_of(stand.softening),
  }
}
