// When spokes go soft, which is what keeps them from flashing. These are all of the cases:
//
// - Any wheel's, if they're fast or restless. See `Softening.advance`.
// - The close-up's, if it has two moving wheels in it. See `CloseUpSoftening.advance`.
// - The replay's, if it comes straight back to a visit. See `ReplaySoftening.advance`.
// - A falling wheel's. See `Softening.level_in_fall`.
import ../strobe { one_rpm }
import ./fade { Level, fade_ms, faded }
import ./fall { fall_ms }
import ./frame { FrameMs }

const second_ms = 1000

// A drift here is how fast spokes go by on the screen, so a hurry multiplies it.
const one_gap_a_second = 60 * one_rpm

// Steady spokes are sharp if no more than this many go by in a second, and fully soft at one more.
const most_sharp_spokes = 2

// A flash is two swings of a point's light, so this is three flashes and no more.
const most_swings = 7

// Soft spokes are ripples on a haze. It comes all at once, since they would go on flashing through
// a fade. It rests for a second, so that no flash from before can add to more, and then it fades.
data Haze { ms_left: Int where 0 <= it <= second_ms + fade_ms = 0 }

const fresh_haze = Haze { ms_left: second_ms + fade_ms }

fn Haze.level(self) -> Level { min(@ms_left, fade_ms) }

fn Haze.rest_ms(self) -> Size { max(@ms_left - fade_ms, 0) }

fn Haze.wear_off(edit self, ms: FrameMs, least: Level) { @ms_left = max(@ms_left - ms, least) }

// One frame in which spokes could be seen. They emerge as they come out of a haze or the dark.
data Glimpse { drift: Int, is_emerging: Bool, ms_ago: Size = 0 }

// One wheel's haze, and what has been seen of its spokes in the last second, since that last came.
pub type Softening { haze: Haze = Haze {}, glimpses: List<Glimpse> = [] }

pub fn Softening.new() -> Softening { Softening {} }

pub fn Softening.level(self) -> Level { @haze.level() }

// `light` is how well the spokes can be seen.
pub fn Softening.advance(edit self, drift: Int, light: Level, ms: FrameMs) {
  claim softens_in_time(old self, self, drift, light, ms)
  claim sharpens_when_steady(old self, self, drift, ms)

  due = (drift.abs() * fade_ms / one_gap_a_second - most_sharp_spokes * fade_ms).clamp(0, fade_ms)
  for edit glimpse in @glimpses { glimpse.ms_ago += ms }
  @glimpses.retain(glimpse => glimpse.ms_ago <= second_ms)
  if light > 0 and due < fade_ms {
    @glimpses.push(Glimpse { drift, is_emerging: @level() > due or light < fade_ms })
  }

  if due > @level() or is_restless(@glimpses) {
    @soften(light)
  } else {
    @haze.wear_off(ms, if @is_resting() { fade_ms } else { due })
  }
}

// Spokes in the dark have made no flashes, so they need no rest.
fn Softening.soften(edit self, light: Level) {
  if light == 0 {
    @haze.ms_left = max(@haze.ms_left, fade_ms)
  } else {
    @haze = fresh_haze
    @glimpses.clear()
  }
}

fn Softening.is_resting(self) -> Bool { @haze.rest_ms() > 0 }

// Whether spokes are fully soft if three or more go by in a real second. They soften only all at
// once, and if they showed, they then stay so for a second. They sharpen gently.
pub spec fn softens_in_time(
  was: Softening,
  now: Softening,
  drift: Int,
  light: Int,
  ms: Int,
) -> Bool {
  if drift.abs() >= 3 * 60 * 1000 and now.level() < fade_ms { return false }
  if now.level() > was.level() {
    return now.level() == fade_ms and (light == 0 or now.haze.rest_ms() == 1000)
  }

  now.haze.rest_ms() >= was.haze.rest_ms() - ms
    and now.level()
      >= if was.haze.rest_ms() > 0 { was.level() } else { faded(was.level(), false, ms) }
}

// Whether a rest runs out, and then they sharpen, if they've kept to one drift of two a second or
// fewer.
pub spec fn sharpens_when_steady(was: Softening, now: Softening, drift: Int, ms: Int) -> Bool {
  if drift.abs() <= 2 * 60 * 1000 and every seen in was.glimpses { seen.drift == drift } {
    now.haze.rest_ms() == max(was.haze.rest_ms() - ms, 0)
      and (was.haze.rest_ms() > 0 or now.level() == faded(was.level(), false, ms))
  }
}

// A falling wheel's spokes sweep past each point, so they're soft until it has landed.
pub fn Softening.level_in_fall(self, ms_since_loose: Size) -> Level {
  claim if 0 < ms_since_loose <= fall_ms { result == fade_ms }

  if ms_since_loose == 0 { return @level() }
  (fall_ms + fade_ms - ms_since_loose).clamp(0, fade_ms)
}

// As the lamp moves on, two wheels' spokes cross the same points of the close-up, and their flashes
// add up. So it has a haze of its own, over each wheel's.
pub type CloseUpSoftening { haze: Haze = Haze {} }

pub fn CloseUpSoftening.new() -> CloseUpSoftening { CloseUpSoftening {} }

pub fn CloseUpSoftening.level_of(self, wheel: Softening) -> Level {
  max(wheel.level(), @haze.level())
}

pub fn CloseUpSoftening.advance(edit self, wheels: [Softening], ms: FrameMs) {
  is_crowded = wheels.count(it => it.has_just_moved()) > 1 and wheels.any(it => it.is_lively())
  if is_crowded and @haze.level() < fade_ms {
    @haze = fresh_haze
  } else {
    @haze.wear_off(ms, if is_crowded { fade_ms } else { 0 })
  }
}

// A wheel counts for a second after the lamp has left it, its fade included.
fn Softening.has_just_moved(self) -> Bool {
  @is_resting() or @glimpses.any(it => it.drift != 0 and it.ms_ago <= second_ms - fade_ms)
}

// Whether the spokes have done more than creep one way.
fn Softening.is_lively(self) -> Bool {
  @is_resting() or @glimpses.any(it => it.is_brisk()) or fresh_starts(@glimpses) > 0
}

// Going to and fro over the end of a visit would make sharp spokes blink. So the replay's also
// soften if the lamp comes back while there are still glimpses of them.
pub type ReplaySoftening { pub readonly wheel: Softening = Softening(), was_lit: Bool = false }

pub fn ReplaySoftening.new() -> ReplaySoftening { ReplaySoftening {} }

pub fn ReplaySoftening.advance(edit self, drift: Int, light: Level, is_lit: Bool, ms: FrameMs) {
  claim softens_in_time(old @wheel, @wheel, drift, light, ms)

  is_back = is_lit and not @was_lit and not @wheel.glimpses.is_empty()
  @was_lit = is_lit
  @wheel.advance(drift, light, ms)
  if is_back { @wheel.soften(light) }
}

// Even slow spokes can flash if their motion is restless. Each time that they turn back, they cross
// the same points again, and each time that they stop and go, their smear brightens and dims them.
// This says whether a second's glimpses, oldest first, have too many changes for their speed.
fn is_restless(glimpses: [Glimpse]) -> Bool {
  claim if is_steady(glimpses) or creeps(glimpses, 1) or creeps(glimpses, -1) { not result }

  if has_slowed_from_half_soft(glimpses) { return true }
  starts = fresh_starts(glimpses)
  if starts == 0 { return false }

  // Each gap and each fresh start can be two swings. The first spoke can be one more, and so can
  // their emerging, and the softening that would end it all.
  fastest = glimpses.map(glimpse => glimpse.drift.abs()).max() else panic("they have started")
  emerging = if glimpses.any(glimpse => glimpse.is_emerging) { 1 } else { 0 }
  (2 * fastest).ceil_div(one_gap_a_second) + 2 * starts + emerging + 2 > most_swings
}

// Half-soft spokes make three flashes a second as it is, and would make more if they slowed and
// sharpened while they were on a point.
fn has_slowed_from_half_soft(glimpses: [Glimpse]) -> Bool {
  latest = glimpses.last() else return false
  limit = max(most_sharp_spokes * one_gap_a_second, latest.drift.abs() + one_gap_a_second / 2)
  glimpses.any(glimpse => glimpse.drift.abs() > limit)
}

// How many times the spokes set off afresh, either the other way or briskly again.
fn fresh_starts(glimpses: [Glimpse]) -> Size {
  claim if is_steady(glimpses) or creeps(glimpses, 1) or creeps(glimpses, -1) { result == 0 }

  var starts = 0, way = 0, is_brisk = false, has_been_brisk = false
  for glimpse in glimpses {
    invariant if is_steady(glimpses) {
      starts == 0
        and is_brisk == has_been_brisk
        and (way == 0 or (way < 0) == (glimpses[0].drift < 0))
        and (not is_brisk or glimpses[0].is_brisk())
    }

    // Creeping spokes are never brisk, so only a turn could be a fresh start.
    invariant if creeps(glimpses, 1) { starts == 0 and way >= 0 }
    invariant if creeps(glimpses, -1) { starts == 0 and way <= 0 }

    has_turned = glimpse.drift * way < 0
    if has_turned or (glimpse.is_brisk() and has_been_brisk and not is_brisk) { starts += 1 }
    if glimpse.drift != 0 { way = glimpse.drift.clamp(-1, 1) }
    is_brisk = glimpse.is_brisk()
    has_been_brisk = has_been_brisk or is_brisk
  }

  starts
}

// Slower spokes have too little smear for its coming or going to be a swing.
fn Glimpse.is_brisk(self) -> Bool { @drift.abs() > one_gap_a_second }

spec fn is_steady(glimpses: [Glimpse]) -> Bool {
  every glimpse in glimpses { glimpse.drift == glimpses[0].drift }
}

// Whether the spokes keep to one way, at no more than one a second.
spec fn creeps(glimpses: [Glimpse], way: Int) -> Bool {
  every glimpse in glimpses { 0 <= way * glimpse.drift <= 60 * 1000 }
}
