// What the screen shows from one frame to the next.
import ../mill { Mill }
import ../strobe { Sighting }
import ./fade { Level, fade, fade_ms, faded, is_gentle }
import ./frame { Frame, FrameMs, Pace, is_too_fast, most_mill_ms, whole_gap }
import ./look { Look }
import ./softening { CloseUpSoftening, Softening, sharpens_when_steady, softens_in_time }
import ./spin { Spin, shortest_way }

// A signed wheel melts into a blur, which then fades away, and the next comes the other way round.
// Each half takes as long as any other fade, so that the two never add up to a faster one.
const fully_present = 2 * fade_ms
pub type Presence = Int where 0 <= it <= fully_present

// What the screen remembers of one stand from frame to frame.
pub data StandMemory {
  spin: Spin = Spin {},
  light: Level = 0,
  softening: Softening = Softening(),
  ms_since_loose: Size = 0,
  presence: Presence = fully_present,
}

pub fn StandMemory.advance(edit self, sighting: Sighting, is_lit: Bool, frame: Frame) {
  // The light never dips while the lamp is there, never rises while it's away, and never jumps.
  claim if is_lit { @light >= old @light } else { @light <= old @light }
  claim is_gentle(old @light, @light, frame.ms)

  spec drift = sighting.spoke_drift() * frame.pace
  claim softens_in_time(old @softening, @softening, drift, @spoke_light(), frame.ms)
  claim sharpens_when_steady(old @softening, @softening, drift, frame.ms)

  @spin.advance(sighting, frame)
  @light = fade(@light, is_lit, frame.ms)
  @softening.advance(sighting.spoke_drift() * frame.pace, @spoke_light(), frame.ms)
}

// How solid a wheel is, as it comes or goes.
pub fn solidity(presence: Presence) -> Level { min(presence, fade_ms) }

fn most_spoke_light(presence: Presence) -> Level { max(presence - fade_ms, 0) }

// How much of the stand's light shows a turning wheel's spokes.
pub fn StandMemory.spoke_light(self) -> Level { min(@light, most_spoke_light(@presence)) }

fn StandMemory.come_or_go(edit self, is_there: Bool, ms: FrameMs) {
  // A wheel that's signed in the dark is a blur already, and the lamp can't bring its spokes back.
  @presence =
    come_or_go(if is_there { @presence } else { min(@presence, fade_ms + @light) }, is_there, ms)
}

fn come_or_go(presence: Presence, is_there: Bool, ms: FrameMs) -> Presence {
  (presence + if is_there { ms } else { -ms }).clamp(0, fully_present)
}

// A loose wheel has stopped, so it needs no lamp to show its spokes. They fade in as it falls.
fn StandMemory.wheel_light(self) -> Level { max(@light, min(@ms_since_loose, fade_ms)) }

// A turning wheel, as it's painted on the floor.
pub fn StandMemory.turning_look(self) -> Look {
  Look { spin: @spin, light: @spoke_light(), softness: @softening.level() }
}

pub fn StandMemory.loose_look(self) -> Look {
  Look { spin: @spin, light: @wheel_light(), softness: @softening.level_in_fall(@ms_since_loose) }
}

pub type Scene {
  pub readonly stands: List<StandMemory>,
  pub readonly close_up_light: Level = fade_ms,
  pub readonly close_up_presence: Presence = fully_present,
  close_up_softening: CloseUpSoftening = CloseUpSoftening(),
  pub readonly ms: Size = 0,
  pub readonly mill_ms: Size = 0,
}

pub fn Scene.new(mill: Mill) -> Scene {
  Scene { stands: List.filled(mill.stands.size, StandMemory {}) }
}

// How brightly a stand's spokes show in the close-up, which comes and goes as a wheel does.
pub fn Scene.close_up_spoke_light(self, memory: StandMemory) -> Level {
  min(memory.spoke_light(), most_spoke_light(@close_up_presence))
}

// A stand's spokes as the close-up shows them.
pub fn Scene.close_up_look(self, memory: StandMemory) -> Look {
  softness = @close_up_softening.level_of(memory.softening)
  Look { spin: memory.spin, light: @close_up_spoke_light(memory), softness }
}

// The next frame at this pace, or as near to it as the spokes that can be seen allow.
fn Scene.frame(self, mill: Mill, ms: FrameMs, pace: Pace) -> Frame {
  require @stands.size == mill.stands.size
  claim result.ms == ms and result.pace == pace
  claim result.mill_ms == pace * ms or any stand, memory in @stands {
    is_too_fast(mill.sighting(stand), memory.spoke_light(), result.mill_ms + 1)
  }

  claim every stand, memory in @stands {
    not is_too_fast(mill.sighting(stand), memory.spoke_light(), result.mill_ms)
  }

  var mill_ms = pace * ms
  for stand, memory in @stands {
    mill_ms = min(mill_ms, most_mill_ms(mill.sighting(stand), memory.spoke_light(), ms, pace))
  }

  Frame { ms, pace, mill_ms }
}

// Returns how much of the shift's time the frame shows.
pub fn Scene.advance(edit self, mill: Mill, ms: FrameMs, pace: Pace = 1) -> Size {
  require @stands.size == mill.stands.size
  claim @stands.size == old @stands.size

  // Every stand's spokes move and soften as its own wheel's would under the lamp. A signed wheel's
  // keep to the rate that it was signed at.
  claim every stand in 0..mill.stands.size {
    stay = mill.stands[stand].latest()
    rate = if stay.signing is some(signing) { signing.rate } else { mill.lamp.rate }
    seen = Sighting { speed: stay.wheel.speed, spokes: stay.wheel.spokes, rate }
    (was, now) = ((old @stands)[stand], @stands[stand])
    now.spin.phase == (was.spin.phase + seen.spoke_drift() * result).floor_mod(whole_gap)
      and softens_in_time(
        was.softening,
        now.softening,
        seen.spoke_drift() * pace,
        now.spoke_light(),
        ms,
      )
  }

  // The eye follows that very motion. Only in a hurry, and where no spokes showed, can it be more
  // than half a gap.
  claim every stand, was in old @stands {
    if pace == 1 or was.spoke_light() > 0 {
      shortest_way(was.spin.phase, @stands[stand].spin.phase)
        == mill.sighting(stand).spoke_drift() * result
    }
  }

  // Spokes that showed go two fifths of a gap at most, so it's plain which way they went.
  claim every stand, was in old @stands {
    if was.spoke_light() > 0 {
      5 * shortest_way(was.spin.phase, @stands[stand].spin.phase).abs() <= 2 * whole_gap
    }
  }

  // A frame falls short of its pace by no more than that takes, and is never slower than an
  // unhurried one.
  claim ms <= result <= pace * ms
  claim result == pace * ms or any stand, was in old @stands {
    is_too_fast(mill.sighting(stand), was.spoke_light(), result + 1)
  }

  // The light comes up where the lamp is, and goes down everywhere else.
  claim every stand, memory in @stands {
    memory.light == faded((old @stands)[stand].light, stand == mill.lamp.stand, ms)
  }

  // A signed wheel's spokes only ever fade, wherever the lamp goes. It takes 0.8 real seconds to
  // go, and the next takes as long to come.
  claim every stand, was in old @stands {
    now = @stands[stand]
    if mill.stands[stand].is_empty() {
      now.spoke_light() == faded(was.spoke_light(), false, ms)
        and now.presence <= max(was.presence - ms, 0)
    } else {
      now.presence == min(was.presence + ms, 800)
    }
  }

  // A fall is timed from when its wheel came loose.
  claim every stand in 0..mill.stands.size {
    gone = @stands[stand].ms_since_loose - (old @stands)[stand].ms_since_loose
    gone == if mill.wheel(stand).is_loose() { ms } else { 0 }
  }

  // The close-up dims while the lamp is on a loose wheel, and otherwise comes back up.
  claim @close_up_light
    == faded(old @close_up_light, not mill.wheel(mill.lamp.stand).is_loose(), ms)

  // Whatever has happened in the mill, no light goes between dark and full in under 0.4 seconds.
  claim is_gentle(old @close_up_light, @close_up_light, ms)
  claim is_gentle(solidity(old @close_up_presence), solidity(@close_up_presence), ms)
  claim every stand, was in old @stands {
    is_gentle(solidity(was.presence), solidity(@stands[stand].presence), ms)
      and is_gentle(was.spoke_light(), @stands[stand].spoke_light(), ms)
      and is_gentle((old self).close_up_spoke_light(was), @close_up_spoke_light(@stands[stand]), ms)
  }

  claim every stand, was in old @stands {
    is_gentle(was.light, @stands[stand].light, ms)
      and is_gentle(was.spin.smear, @stands[stand].spin.smear, ms)
      and is_gentle(was.wheel_light(), @stands[stand].wheel_light(), ms)
      and @stands[stand].loose_look().softness >= faded(was.loose_look().softness, false, ms)
  }

  frame = @frame(mill, ms, pace)
  @ms += ms
  @mill_ms += frame.mill_ms
  @close_up_light = fade(@close_up_light, not mill.lit_wheel().is_loose(), ms)
  @close_up_presence = come_or_go(@close_up_presence, not mill.lit_stand().is_empty(), ms)
  for stand, edit memory in @stands {
    memory.come_or_go(not mill.stands[stand].is_empty(), ms)
    memory.advance(mill.sighting(stand), stand == mill.lamp.stand, frame)
    if mill.wheel(stand).is_loose() { memory.ms_since_loose += ms }
  }

  @close_up_softening.advance(@stands.map(it => it.softening), ms)
  frame.mill_ms
}
