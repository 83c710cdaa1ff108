// What the screen shows from one frame to the next.
//
// The lamp is never switched on and off here. Its light is steady, and the spokes glide at the
// speed that its flashes would give them.
import ../mill { Mill }
import ../strobe { Sighting }
import ./fade { Level, fade, fade_ms, faded, fraction, is_gentle }
import ./frame { Frame, FrameMs, Pace, is_too_fast, most_mill_ms, whole_gap }
import ./unrest { Glimpse, is_lively, is_restless, most_sharp_spokes, second_ms }

// A signed wheel melts into a blur, which then fades away, and the next comes the other way round.
// Each half takes as long as any other fade, so that the two never add up to a faster one.
const fully_present = 2 * fade_ms
pub type Presence = Int where 0 <= it <= fully_present

// A spoke's smear covers where it has been in this time. At its fullest, that's a whole gap.
const smear_ms = 110

// A loose wheel takes this long to fall to the bench.
pub const fall_ms = 900

// How one stand looks. Spokes are all alike, so `phase` only says how far they are through a gap.
pub data Look {
  phase: Int where 0 <= it < whole_gap = 0,
  light: Level = 0,
  smear: Level = 0,
  // Spokes that go by quickly melt into a haze, or each one would be a flash.
  softness: Level = 0,
  // Once they have had to soften, they rest for a second, so no flash from before can add to more.
  rest_ms: Int where 0 <= it <= second_ms = 0,
  // What has been seen of them in the last second, since their latest rest began.
  glimpses: List<Glimpse> = [],
  is_backward: Bool = false,
  ms_since_loose: Size = 0,
  presence: Presence = fully_present,
}

// How far the eye sees the spokes move between two pictures. Backward is negative.
spec fn shortest_way(from: Int, to: Int) -> Int {
  (to - from + whole_gap / 2).floor_mod(whole_gap) - whole_gap / 2
}

// Whether spokes are fully soft if three or more go by in a real second at this pace. They soften
// only all at once, and if they showed, they then stay so for a second. They sharpen gently.
spec fn softens_in_time(was: Look, now: Look, seen: Sighting, ms: Int, pace: Int) -> Bool {
  if seen.spoke_drift().abs() * pace >= 3 * 60 * 1000 and now.softness < fade_ms { return false }
  if now.softness > was.softness {
    return now.softness == fade_ms and (now.spoke_light() == 0 or now.rest_ms == 1000)
  }

  now.rest_ms >= was.rest_ms - ms
    and now.softness >= if was.rest_ms > 0 { was.softness } else { faded(was.softness, false, ms) }
}

pub fn Look.advance(edit self, sighting: Sighting, is_lit: Bool, frame: Frame) {
  // The shortest way from the last picture to this one is just the sampled motion, so the screen's
  // own frames add no second illusion. In a hurry, that's up to `Scene.frame`.
  claim if frame.pace == 1 {
    shortest_way(old @phase, @phase) == sighting.spoke_drift() * frame.ms
  }

  // The light never dips while the lamp is there, never rises while it's away, and never jumps.
  claim if is_lit { @light >= old @light } else { @light <= old @light }
  claim is_gentle(old @light, @light, frame.ms)

  // Nor does the spokes' smear, however the rate or the speed jumps. It's behind them.
  claim is_gentle(old @smear, @smear, frame.ms)
  claim if not sighting.stands_still() { @is_backward == (sighting.spoke_drift() < 0) }
  claim softens_in_time(old self, self, sighting, frame.ms, frame.pace)

  // A rest runs out, and then they sharpen, if they've kept to one pace of two a second or fewer.
  spec pace = sighting.spoke_drift() * frame.pace
  claim if pace.abs() <= 2 * 60 * 1000 and every seen in old @glimpses { seen.drift == pace } {
    @rest_ms == max(old @rest_ms - frame.ms, 0)
      and (old @rest_ms > 0 or @softness == faded(old @softness, false, frame.ms))
  }

  @phase = (@phase + sighting.spoke_drift() * frame.mill_ms).floor_mod(whole_gap)
  (drift, ms) = (sighting.spoke_drift() * frame.pace, frame.ms)
  @light = fade(@light, is_lit, ms)
  due_smear = min(drift.abs() * smear_ms * fade_ms / whole_gap, fade_ms)
  @smear += (due_smear - @smear).clamp(-ms, ms)
  @soften_or_sharpen(drift, ms)
  if drift != 0 { @is_backward = drift < 0 }
}

fn Look.soften_or_sharpen(edit self, drift: Int, ms: FrameMs) {
  due = (drift.abs() * 1000 * fade_ms / whole_gap - most_sharp_spokes * fade_ms).clamp(0, fade_ms)
  for edit glimpse in @glimpses { glimpse.ms_ago += ms }
  @glimpses.retain(glimpse => glimpse.ms_ago <= second_ms)
  if @spoke_light() > 0 and due < fade_ms {
    @glimpses.push(Glimpse { drift, is_emerging: @softness > due or @spoke_light() < fade_ms })
  }

  if due > @softness or is_restless(@glimpses) {
    @soften()
  } else if @rest_ms > 0 {
    @rest_ms = max(@rest_ms - ms, 0)
  } else {
    @softness = max(@softness - ms, due)
  }
}

// This can't be a fade, in which the spokes would go on flashing.
pub fn Look.soften(edit self) {
  @softness = fade_ms
  if @spoke_light() == 0 { return }
  @rest_ms = second_ms
  @glimpses.clear()
}

// How brightly the stand is lit, from 0 to 1.
pub fn Look.brightness(self) -> F64 { fraction(@light) }

// How solid a wheel is, as it comes or goes.
pub fn solidity(presence: Presence) -> Level { min(presence, fade_ms) }

fn most_spoke_light(presence: Presence) -> Level { max(presence - fade_ms, 0) }

// How much of the stand's light shows a turning wheel's spokes.
pub fn Look.spoke_light(self) -> Level { min(@light, most_spoke_light(@presence)) }

fn Look.come_or_go(edit self, is_there: Bool, ms: FrameMs) {
  // A wheel that's signed in the dark is a blur already, and the lamp can't bring its spokes back.
  @presence =
    come_or_go(if is_there { @presence } else { min(@presence, fade_ms + @light) }, is_there, ms)
}

fn come_or_go(presence: Presence, is_there: Bool, ms: FrameMs) -> Presence {
  (presence + if is_there { ms } else { -ms }).clamp(0, fully_present)
}

// A loose wheel has stopped, so it needs no lamp to show its spokes. They fade in as it falls.
pub fn Look.wheel_light(self) -> Level { max(@light, min(@ms_since_loose, fade_ms)) }

// A falling wheel's spokes sweep past each point, so they're soft until it has landed.
pub fn Look.wheel_softness(self) -> Level {
  claim if 0 < @ms_since_loose <= fall_ms { result == fade_ms }

  if @ms_since_loose == 0 { return @softness }
  (fall_ms + fade_ms - @ms_since_loose).clamp(0, fade_ms)
}

pub type Scene {
  pub readonly looks: List<Look>,
  pub readonly close_up_light: Level = fade_ms,
  pub readonly close_up_presence: Presence = fully_present,
  // How long the close-up's own haze has left, of which the last part is a fade.
  close_up_haze_ms: Size = 0,
  pub readonly ms: Size = 0,
  pub readonly mill_ms: Size = 0,
}

pub fn Scene.new(mill: Mill) -> Scene { Scene { looks: List.filled(mill.stands.size, Look {}) } }

// How brightly a stand's spokes show in the close-up, which comes and goes as a wheel does.
pub fn Scene.close_up_spoke_light(self, look: Look) -> Level {
  min(look.spoke_light(), most_spoke_light(@close_up_presence))
}

// A stand's spokes as the close-up shows them.
pub fn Scene.close_up_look(self, look: Look) -> Look {
  softness = max(look.softness, min(@close_up_haze_ms, fade_ms))
  Look { ..look, light: @close_up_spoke_light(look), softness }
}

// As the lamp moves on, two wheels' spokes cross the same points of the close-up, and their flashes
// add up. The first wheel counts for a second after the lamp has left it, its fade included.
fn is_close_up_crowded(looks: [Look]) -> Bool {
  moving = looks.count(look => {
    look.rest_ms > 0 or look.glimpses.any(it => it.drift != 0 and it.ms_ago <= second_ms - fade_ms)
  })

  moving > 1 and looks.any(look => look.rest_ms > 0 or is_lively(look.glimpses))
}

// The next frame at this pace, or as near to it as the spokes that can be seen allow.
fn Scene.frame(self, mill: Mill, ms: FrameMs, pace: Pace) -> Frame {
  require @looks.size == mill.stands.size
  claim result.ms == ms and result.pace == pace
  claim result.mill_ms == pace * ms or any stand, look in @looks {
    is_too_fast(mill.sighting(stand), look.spoke_light(), result.mill_ms + 1)
  }

  claim every stand, look in @looks {
    not is_too_fast(mill.sighting(stand), look.spoke_light(), result.mill_ms)
  }

  var mill_ms = pace * ms
  for stand, look in @looks {
    mill_ms = min(mill_ms, most_mill_ms(mill.sighting(stand), look.spoke_light(), ms, pace))
  }

  Frame { ms, pace, mill_ms }
}

// Returns how much of the shift's time the frame shows.
pub fn Scene.advance(edit self, mill: Mill, ms: FrameMs, pace: Pace = 1) -> Size {
  require @looks.size == mill.stands.size
  claim @looks.size == old @looks.size

  // Every stand's spokes move and soften as its own wheel's would under the lamp. A signed wheel's
  // keep to the rate that it was signed at.
  claim every stand in 0..mill.stands.size {
    stay = mill.stands[stand].latest()
    rate = if stay.signing is some(signing) { signing.rate } else { mill.lamp.rate }
    seen = Sighting { speed: stay.wheel.speed, spokes: stay.wheel.spokes, rate }
    (was, now) = ((old @looks)[stand], @looks[stand])
    now.phase == (was.phase + seen.spoke_drift() * result).floor_mod(whole_gap)
      and softens_in_time(was, now, seen, ms, pace)
  }

  // The eye follows that very motion. Only in a hurry, and where no spokes showed, can it be more
  // than half a gap.
  claim every stand, was in old @looks {
    if pace == 1 or was.spoke_light() > 0 {
      shortest_way(was.phase, @looks[stand].phase) == mill.sighting(stand).spoke_drift() * result
    }
  }

  // Spokes that showed go two fifths of a gap at most, so it's plain which way they went.
  claim every stand, was in old @looks {
    if was.spoke_light() > 0 {
      5 * shortest_way(was.phase, @looks[stand].phase).abs() <= 2 * whole_gap
    }
  }

  // A frame falls short of its pace by no more than that takes, and is never slower than an
  // unhurried one.
  claim ms <= result <= pace * ms
  claim result == pace * ms or any stand, was in old @looks {
    is_too_fast(mill.sighting(stand), was.spoke_light(), result + 1)
  }

  // The light comes up where the lamp is, and goes down everywhere else.
  claim every stand, look in @looks {
    look.light == faded((old @looks)[stand].light, stand == mill.lamp.stand, ms)
  }

  // A signed wheel's spokes only ever fade, wherever the lamp goes. It takes 0.8 real seconds to
  // go, and the next takes as long to come.
  claim every stand, was in old @looks {
    now = @looks[stand]
    if mill.stands[stand].is_empty() {
      now.spoke_light() == faded(was.spoke_light(), false, ms)
        and now.presence <= max(was.presence - ms, 0)
    } else {
      now.presence == min(was.presence + ms, 800)
    }
  }

  // A fall is timed from when its wheel came loose.
  claim every stand in 0..mill.stands.size {
    gone = @looks[stand].ms_since_loose - (old @looks)[stand].ms_since_loose
    gone == if mill.wheel(stand).is_loose() { ms } else { 0 }
  }

  // The close-up dims while the lamp is on a loose wheel, and otherwise comes back up.
  claim @close_up_light
    == faded(old @close_up_light, not mill.wheel(mill.lamp.stand).is_loose(), ms)

  // Whatever has happened in the mill, no light goes between dark and full in under 0.4 seconds.
  claim is_gentle(old @close_up_light, @close_up_light, ms)
  claim is_gentle(solidity(old @close_up_presence), solidity(@close_up_presence), ms)
  claim every stand, was in old @looks {
    is_gentle(solidity(was.presence), solidity(@looks[stand].presence), ms)
      and is_gentle(was.spoke_light(), @looks[stand].spoke_light(), ms)
      and is_gentle((old self).close_up_spoke_light(was), @close_up_spoke_light(@looks[stand]), ms)
  }

  claim every stand, was in old @looks {
    is_gentle(was.light, @looks[stand].light, ms)
      and is_gentle(was.smear, @looks[stand].smear, ms)
      and is_gentle(was.wheel_light(), @looks[stand].wheel_light(), ms)
      and @looks[stand].wheel_softness() >= faded(was.wheel_softness(), false, ms)
  }

  frame = @frame(mill, ms, pace)
  @ms += ms
  @mill_ms += frame.mill_ms
  @close_up_light = fade(@close_up_light, not mill.lit_wheel().is_loose(), ms)
  @close_up_presence = come_or_go(@close_up_presence, not mill.lit_stand().is_empty(), ms)
  for stand, edit look in @looks {
    look.come_or_go(not mill.stands[stand].is_empty(), ms)
    look.advance(mill.sighting(stand), stand == mill.lamp.stand, frame)
    if mill.wheel(stand).is_loose() { look.ms_since_loose += ms }
  }

  // Like a wheel's, the close-up's haze lasts for at least a second once it has come.
  least_haze_ms = if @close_up_haze_ms < fade_ms { second_ms + fade_ms } else { fade_ms }
  @close_up_haze_ms =
    max(@close_up_haze_ms - ms, if is_close_up_crowded(@looks) { least_haze_ms } else { 0 })

  frame.mill_ms
}
