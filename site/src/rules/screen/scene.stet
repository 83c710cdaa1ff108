// What the screen shows from one frame to the next.
import ../mill { Mill }
import ../strobe { Sighting }
import ./close_up { CloseUp }
import ./fade { faded, is_gentle }
import ./frame { Frame, FrameMs, Pace, is_too_fast, most_mill_ms, whole_gap }
import ./memory { StandMemory }
import ./presence { solidity }
import ./softening { softens_in_time }
import ./spin { shortest_way }

pub type Scene {
  pub readonly stands: List<StandMemory>,
  pub readonly close_up: CloseUp = CloseUp(),
  pub readonly ms: Size = 0,
  pub readonly mill_ms: Size = 0,
}

pub fn Scene.new(mill: Mill) -> Scene {
  Scene { stands: List.filled(mill.stands.size, StandMemory {}) }
}

// The next frame at this pace, or as near to it as the spokes that can be seen allow.
fn Scene.frame(self, mill: Mill, ms: FrameMs, pace: Pace) -> Frame {
  require @stands.size == mill.stands.size
  claim result.ms == ms and result.pace == pace
  claim result.mill_ms == pace * ms or any stand, memory in @stands {
    is_too_fast(mill.sighting(stand), memory.spoke_light(), result.mill_ms + 1)
  }

  claim every stand, memory in @stands {
    not is_too_fast(mill.sighting(stand), memory.spoke_light(), result.mill_ms)
  }

  var mill_ms = pace * ms
  for stand, memory in @stands {
    mill_ms = min(mill_ms, most_mill_ms(mill.sighting(stand), memory.spoke_light(), ms, pace))
  }

  Frame { ms, pace, mill_ms }
}

// Returns how much of the shift's time the frame shows.
pub fn Scene.advance(edit self, mill: Mill, ms: FrameMs, pace: Pace = 1) -> Size {
  require @stands.size == mill.stands.size
  claim @stands.size == old @stands.size

  // Every stand's spokes move and soften as its own wheel's would under the lamp. A signed wheel's
  // keep to the rate that it was signed at.
  claim every stand in 0..mill.stands.size {
    stay = mill.stands[stand].latest()
    rate = if stay.signing is some(signing) { signing.rate } else { mill.lamp.rate }
    seen = Sighting { speed: stay.wheel.speed, spokes: stay.wheel.spokes, rate }
    (was, now) = ((old @stands)[stand], @stands[stand])
    now.spin.phase == (was.spin.phase + seen.spoke_drift() * result).floor_mod(whole_gap)
      and softens_in_time(
        was.softening,
        now.softening,
        seen.spoke_drift() * pace,
        now.spoke_light(),
        ms,
      )
  }

  // The eye follows that very motion. Only in a hurry, and where no spokes showed, can it be more
  // than half a gap.
  claim every stand, was in old @stands {
    if pace == 1 or was.spoke_light() > 0 {
      shortest_way(was.spin.phase, @stands[stand].spin.phase)
        == mill.sighting(stand).spoke_drift() * result
    }
  }

  // Spokes that showed go two fifths of a gap at most, so it's plain which way they went.
  claim every stand, was in old @stands {
    if was.spoke_light() > 0 {
      5 * shortest_way(was.spin.phase, @stands[stand].spin.phase).abs() <= 2 * whole_gap
    }
  }

  // A frame falls short of its pace by no more than that takes, and is never slower than an
  // unhurried one.
  claim ms <= result <= pace * ms
  claim result == pace * ms or any stand, was in old @stands {
    is_too_fast(mill.sighting(stand), was.spoke_light(), result + 1)
  }

  // The light comes up where the lamp is, and goes down everywhere else.
  claim every stand, memory in @stands {
    memory.light == faded((old @stands)[stand].light, stand == mill.lamp.stand, ms)
  }

  // A signed wheel's spokes only ever fade, wherever the lamp goes. It takes 0.8 real seconds to
  // go, and the next takes as long to come.
  claim every stand, was in old @stands {
    now = @stands[stand]
    if mill.stands[stand].is_empty() {
      now.spoke_light() == faded(was.spoke_light(), false, ms)
        and now.presence <= max(was.presence - ms, 0)
    } else {
      now.presence == min(was.presence + ms, 800)
    }
  }

  // A fall is timed from when its wheel came loose.
  claim every stand in 0..mill.stands.size {
    gone = @stands[stand].ms_since_loose - (old @stands)[stand].ms_since_loose
    gone == if mill.wheel(stand).is_loose() { ms } else { 0 }
  }

  // The close-up dims while the lamp is on a loose wheel, and otherwise comes back up.
  claim @close_up.light
    == faded(old @close_up.light, not mill.wheel(mill.lamp.stand).is_loose(), ms)

  // Whatever has happened in the mill, no light goes between dark and full in under 0.4 seconds.
  claim is_gentle(old @close_up.light, @close_up.light, ms)
  claim is_gentle(solidity(old @close_up.presence), solidity(@close_up.presence), ms)
  claim every stand, was in old @stands {
    is_gentle(solidity(was.presence), solidity(@stands[stand].presence), ms)
      and is_gentle(was.spoke_light(), @stands[stand].spoke_light(), ms)
      and is_gentle((old @close_up).spoke_light(was), @close_up.spoke_light(@stands[stand]), ms)
  }

  claim every stand, was in old @stands {
    is_gentle(was.light, @stands[stand].light, ms)
      and is_gentle(was.spin.smear, @stands[stand].spin.smear, ms)
      and is_gentle(was.loose_look().light, @stands[stand].loose_look().light, ms)
      and @stands[stand].loose_look().softness >= faded(was.loose_look().softness, false, ms)
  }

  frame = @frame(mill, ms, pace)
  @ms += ms
  @mill_ms += frame.mill_ms
  for stand, edit memory in @stands {
    memory.come_or_go(not mill.stands[stand].is_empty(), ms)
    memory.advance(mill.sighting(stand), stand == mill.lamp.stand, frame)
    if mill.wheel(stand).is_loose() { memory.ms_since_loose += ms }
  }

  @close_up.advance(mill.lit_stand(), @stands, ms)
  frame.mill_ms
}
