// What the screen shows from one frame to the next.
import ../mill { Mill }
import ../strobe { Sighting }
import ./fade { Level, fade, fade_ms, faded, is_gentle }
import ./frame { Frame, FrameMs, Pace, is_too_fast, most_mill_ms, whole_gap }
import ./look { Look }
import ./spin { Spin, shortest_way }
import ./unrest { Glimpse, is_lively, is_restless, most_sharp_spokes, second_ms }

// A signed wheel melts into a blur, which then fades away, and the next comes the other way round.
// Each half takes as long as any other fade, so that the two never add up to a faster one.
const fully_present = 2 * fade_ms
pub type Presence = Int where 0 <= it <= fully_present

// A loose wheel takes this long to fall to the bench.
pub const fall_ms = 900

// What the screen remembers of one stand from frame to frame.
pub data StandMemory {
  spin: Spin = Spin {},
  light: Level = 0,
  // Spokes that go by quickly melt into a haze, or each one would be a flash.
  softness: Level = 0,
  // Once they have had to soften, they rest for a second, so no flash from before can add to more.
  rest_ms: Int where 0 <= it <= second_ms = 0,
  // What has been seen of them in the last second, since their latest rest began.
  glimpses: List<Glimpse> = [],
  ms_since_loose: Size = 0,
  presence: Presence = fully_present,
}

// Whether spokes are fully soft if three or more go by in a real second at this pace. They soften
// only all at once, and if they showed, they then stay so for a second. They sharpen gently.
spec fn softens_in_time(
  was: StandMemory,
  now: StandMemory,
  seen: Sighting,
  ms: Int,
  pace: Int,
) -> Bool {
  if seen.spoke_drift().abs() * pace >= 3 * 60 * 1000 and now.softness < fade_ms { return false }
  if now.softness > was.softness {
    return now.softness == fade_ms and (now.spoke_light() == 0 or now.rest_ms == 1000)
  }

  now.rest_ms >= was.rest_ms - ms
    and now.softness >= if was.rest_ms > 0 { was.softness } else { faded(was.softness, false, ms) }
}

pub fn StandMemory.advance(edit self, sighting: Sighting, is_lit: Bool, frame: Frame) {
  // The light never dips while the lamp is there, never rises while it's away, and never jumps.
  claim if is_lit { @light >= old @light } else { @light <= old @light }
  claim is_gentle(old @light, @light, frame.ms)

  claim softens_in_time(old self, self, sighting, frame.ms, frame.pace)

  // A rest runs out, and then they sharpen, if they've kept to one pace of two a second or fewer.
  spec drift = sighting.spoke_drift() * frame.pace
  claim if drift.abs() <= 2 * 60 * 1000 and every seen in old @glimpses { seen.drift == drift } {
    @rest_ms == max(old @rest_ms - frame.ms, 0)
      and (old @rest_ms > 0 or @softness == faded(old @softness, false, frame.ms))
  }

  @spin.advance(sighting, frame)
  @light = fade(@light, is_lit, frame.ms)
  @soften_or_sharpen(sighting.spoke_drift() * frame.pace, frame.ms)
}

fn StandMemory.soften_or_sharpen(edit self, drift: Int, ms: FrameMs) {
  due = (drift.abs() * 1000 * fade_ms / whole_gap - most_sharp_spokes * fade_ms).clamp(0, fade_ms)
  for edit glimpse in @glimpses { glimpse.ms_ago += ms }
  @glimpses.retain(glimpse => glimpse.ms_ago <= second_ms)
  if @spoke_light() > 0 and due < fade_ms {
    @glimpses.push(Glimpse { drift, is_emerging: @softness > due or @spoke_light() < fade_ms })
  }

  if due > @softness or is_restless(@glimpses) {
    @soften()
  } else if @rest_ms > 0 {
    @rest_ms = max(@rest_ms - ms, 0)
  } else {
    @softness = max(@softness - ms, due)
  }
}

// This can't be a fade, in which the spokes would go on flashing.
pub fn StandMemory.soften(edit self) {
  @softness = fade_ms
  if @spoke_light() == 0 { return }
  @rest_ms = second_ms
  @glimpses.clear()
}

// How solid a wheel is, as it comes or goes.
pub fn solidity(presence: Presence) -> Level { min(presence, fade_ms) }

fn most_spoke_light(presence: Presence) -> Level { max(presence - fade_ms, 0) }

// How much of the stand's light shows a turning wheel's spokes.
pub fn StandMemory.spoke_light(self) -> Level { min(@light, most_spoke_light(@presence)) }

fn StandMemory.come_or_go(edit self, is_there: Bool, ms: FrameMs) {
  // A wheel that's signed in the dark is a blur already, and the lamp can't bring its spokes back.
  @presence =
    come_or_go(if is_there { @presence } else { min(@presence, fade_ms + @light) }, is_there, ms)
}

fn come_or_go(presence: Presence, is_there: Bool, ms: FrameMs) -> Presence {
  (presence + if is_there { ms } else { -ms }).clamp(0, fully_present)
}

// A loose wheel has stopped, so it needs no lamp to show its spokes. They fade in as it falls.
fn StandMemory.wheel_light(self) -> Level { max(@light, min(@ms_since_loose, fade_ms)) }

// A falling wheel's spokes sweep past each point, so they're soft until it has landed.
fn StandMemory.wheel_softness(self) -> Level {
  claim if 0 < @ms_since_loose <= fall_ms { result == fade_ms }

  if @ms_since_loose == 0 { return @softness }
  (fall_ms + fade_ms - @ms_since_loose).clamp(0, fade_ms)
}

// A turning wheel, as it's painted on the floor.
pub fn StandMemory.turning_look(self) -> Look {
  Look { spin: @spin, light: @spoke_light(), softness: @softness }
}

pub fn StandMemory.loose_look(self) -> Look {
  Look { spin: @spin, light: @wheel_light(), softness: @wheel_softness() }
}

pub type Scene {
  pub readonly stands: List<StandMemory>,
  pub readonly close_up_light: Level = fade_ms,
  pub readonly close_up_presence: Presence = fully_present,
  // How long the close-up's own haze has left, of which the last part is a fade.
  close_up_haze_ms: Size = 0,
  pub readonly ms: Size = 0,
  pub readonly mill_ms: Size = 0,
}

pub fn Scene.new(mill: Mill) -> Scene {
  Scene { stands: List.filled(mill.stands.size, StandMemory {}) }
}

// How brightly a stand's spokes show in the close-up, which comes and goes as a wheel does.
pub fn Scene.close_up_spoke_light(self, memory: StandMemory) -> Level {
  min(memory.spoke_light(), most_spoke_light(@close_up_presence))
}

// A stand's spokes as the close-up shows them.
pub fn Scene.close_up_look(self, memory: StandMemory) -> Look {
  softness = max(memory.softness, min(@close_up_haze_ms, fade_ms))
  Look { spin: memory.spin, light: @close_up_spoke_light(memory), softness }
}

// As the lamp moves on, two wheels' spokes cross the same points of the close-up, and their flashes
// add up. The first wheel counts for a second after the lamp has left it, its fade included.
fn is_close_up_crowded(stands: [StandMemory]) -> Bool {
  moving = stands.count(memory => {
    memory.rest_ms > 0
      or memory.glimpses.any(it => it.drift != 0 and it.ms_ago <= second_ms - fade_ms)
  })

  moving > 1 and stands.any(memory => memory.rest_ms > 0 or is_lively(memory.glimpses))
}

// The next frame at this pace, or as near to it as the spokes that can be seen allow.
fn Scene.frame(self, mill: Mill, ms: FrameMs, pace: Pace) -> Frame {
  require @stands.size == mill.stands.size
  claim result.ms == ms and result.pace == pace
  claim result.mill_ms == pace * ms or any stand, memory in @stands {
    is_too_fast(mill.sighting(stand), memory.spoke_light(), result.mill_ms + 1)
  }

  claim every stand, memory in @stands {
    not is_too_fast(mill.sighting(stand), memory.spoke_light(), result.mill_ms)
  }

  var mill_ms = pace * ms
  for stand, memory in @stands {
    mill_ms = min(mill_ms, most_mill_ms(mill.sighting(stand), memory.spoke_light(), ms, pace))
  }

  Frame { ms, pace, mill_ms }
}

// Returns how much of the shift's time the frame shows.
pub fn Scene.advance(edit self, mill: Mill, ms: FrameMs, pace: Pace = 1) -> Size {
  require @stands.size == mill.stands.size
  claim @stands.size == old @stands.size

  // Every stand's spokes move and soften as its own wheel's would under the lamp. A signed wheel's
  // keep to the rate that it was signed at.
  claim every stand in 0..mill.stands.size {
    stay = mill.stands[stand].latest()
    rate = if stay.signing is some(signing) { signing.rate } else { mill.lamp.rate }
    seen = Sighting { speed: stay.wheel.speed, spokes: stay.wheel.spokes, rate }
    (was, now) = ((old @stands)[stand], @stands[stand])
    now.spin.phase == (was.spin.phase + seen.spoke_drift() * result).floor_mod(whole_gap)
      and softens_in_time(was, now, seen, ms, pace)
  }

  // The eye follows that very motion. Only in a hurry, and where no spokes showed, can it be more
  // than half a gap.
  claim every stand, was in old @stands {
    if pace == 1 or was.spoke_light() > 0 {
      shortest_way(was.spin.phase, @stands[stand].spin.phase)
        == mill.sighting(stand).spoke_drift() * result
    }
  }

  // Spokes that showed go two fifths of a gap at most, so it's plain which way they went.
  claim every stand, was in old @stands {
    if was.spoke_light() > 0 {
      5 * shortest_way(was.spin.phase, @stands[stand].spin.phase).abs() <= 2 * whole_gap
    }
  }

  // A frame falls short of its pace by no more than that takes, and is never slower than an
  // unhurried one.
  claim ms <= result <= pace * ms
  claim result == pace * ms or any stand, was in old @stands {
    is_too_fast(mill.sighting(stand), was.spoke_light(), result + 1)
  }

  // The light comes up where the lamp is, and goes down everywhere else.
  claim every stand, memory in @stands {
    memory.light == faded((old @stands)[stand].light, stand == mill.lamp.stand, ms)
  }

  // A signed wheel's spokes only ever fade, wherever the lamp goes. It takes 0.8 real seconds to
  // go, and the next takes as long to come.
  claim every stand, was in old @stands {
    now = @stands[stand]
    if mill.stands[stand].is_empty() {
      now.spoke_light() == faded(was.spoke_light(), false, ms)
        and now.presence <= max(was.presence - ms, 0)
    } else {
      now.presence == min(was.presence + ms, 800)
    }
  }

  // A fall is timed from when its wheel came loose.
  claim every stand in 0..mill.stands.size {
    gone = @stands[stand].ms_since_loose - (old @stands)[stand].ms_since_loose
    gone == if mill.wheel(stand).is_loose() { ms } else { 0 }
  }

  // The close-up dims while the lamp is on a loose wheel, and otherwise comes back up.
  claim @close_up_light
    == faded(old @close_up_light, not mill.wheel(mill.lamp.stand).is_loose(), ms)

  // Whatever has happened in the mill, no light goes between dark and full in under 0.4 seconds.
  claim is_gentle(old @close_up_light, @close_up_light, ms)
  claim is_gentle(solidity(old @close_up_presence), solidity(@close_up_presence), ms)
  claim every stand, was in old @stands {
    is_gentle(solidity(was.presence), solidity(@stands[stand].presence), ms)
      and is_gentle(was.spoke_light(), @stands[stand].spoke_light(), ms)
      and is_gentle((old self).close_up_spoke_light(was), @close_up_spoke_light(@stands[stand]), ms)
  }

  claim every stand, was in old @stands {
    is_gentle(was.light, @stands[stand].light, ms)
      and is_gentle(was.spin.smear, @stands[stand].spin.smear, ms)
      and is_gentle(was.wheel_light(), @stands[stand].wheel_light(), ms)
      and @stands[stand].wheel_softness() >= faded(was.wheel_softness(), false, ms)
  }

  frame = @frame(mill, ms, pace)
  @ms += ms
  @mill_ms += frame.mill_ms
  @close_up_light = fade(@close_up_light, not mill.lit_wheel().is_loose(), ms)
  @close_up_presence = come_or_go(@close_up_presence, not mill.lit_stand().is_empty(), ms)
  for stand, edit memory in @stands {
    memory.come_or_go(not mill.stands[stand].is_empty(), ms)
    memory.advance(mill.sighting(stand), stand == mill.lamp.stand, frame)
    if mill.wheel(stand).is_loose() { memory.ms_since_loose += ms }
  }

  // Like a wheel's, the close-up's haze lasts for at least a second once it has come.
  least_haze_ms = if @close_up_haze_ms < fade_ms { second_ms + fade_ms } else { fade_ms }
  @close_up_haze_ms =
    max(@close_up_haze_ms - ms, if is_close_up_crowded(@stands) { least_haze_ms } else { 0 })

  frame.mill_ms
}
