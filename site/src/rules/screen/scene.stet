// What the screen shows from one frame to the next. This puts together the files beside it.
import ../mill { Mill }
import ../strobe { Sighting }
import ./close_up { CloseUp }
import ./fade { faded, is_gentle }
import ./frame { Frame, FrameMs, Pace, is_too_fast, most_mill_ms, whole_gap }
import ./memory { StandMemory }
import ./presence { solidity }
import ./softening { softens_in_time }
import ./spin { shortest_way }

pub type Scene {
  pub readonly stands: List<StandMemory>,
  pub readonly close_up: CloseUp = CloseUp(),
  pub readonly ms: Size = 0,
  pub readonly mill_ms: Size = 0,
}

pub fn Scene.new(mill: Mill) -> Scene {
  Scene { stands: List.filled(mill.stands.size, StandMemory {}) }
}

// Returns how much of the shift's time the frame shows.
pub fn Scene.advance(edit self, mill: Mill, ms: FrameMs, pace: Pace = 1) -> Size {
  require @stands.size == mill.stands.size
  claim @stands.size == old @stands.size

  // A frame is never slower than an unhurried one, and falls short of its pace by no more than the
  // spokes need.
  claim ms <= result <= pace * ms
  claim result == pace * ms or any stand, was in old @stands {
    is_too_fast(mill.sighting(stand), was.spoke_light(), result + 1)
  }

  // At each stand, the spokes move and soften as its own wheel's would under the lamp.
  claim every stand, was in old @stands {
    moves_by(was, @stands[stand], due_drift(mill, stand) * result, pace)
  }

  claim every stand, was in old @stands {
    (now, drift) = (@stands[stand], due_drift(mill, stand) * pace)
    softens_in_time(was.softening, now.softening, drift, now.spoke_light(), ms)
  }

  // The light comes up where the lamp is, and goes down everywhere else. A signed wheel goes, the
  // next comes, and a fall is timed from when its wheel came loose.
  claim every stand, was in old @stands {
    now = @stands[stand]
    now.light == faded(was.light, stand == mill.lamp.stand, ms)
      and comes_or_goes(was, now, mill.stands[stand].is_empty(), ms)
      and now.ms_since_loose - was.ms_since_loose
        == if mill.wheel(stand).is_loose() { ms } else { 0 }
  }

  // The close-up dims while the lamp is on a loose wheel, and otherwise comes back up.
  claim @close_up.light
    == faded(old @close_up.light, not mill.wheel(mill.lamp.stand).is_loose(), ms)

  // Whatever has happened in the mill, nothing fades between none and full in under 0.4 seconds.
  claim every stand, was in old @stands { stand_is_gentle(was, @stands[stand], ms) }
  claim close_up_is_gentle(old self, self, ms)

  frame = @frame(mill, ms, pace)
  @ms += ms
  @mill_ms += frame.mill_ms
  for stand, edit memory in @stands {
    invariant every done in 0..stand {
      moves_by((old @stands)[done], @stands[done], due_drift(mill, done) * frame.mill_ms, pace)
    }

    memory.come_or_go(not mill.stands[stand].is_empty(), ms)
    memory.advance(mill.sighting(stand), stand == mill.lamp.stand, frame)
    if mill.wheel(stand).is_loose() { memory.ms_since_loose += ms }
  }

  @close_up.advance(mill.lit_stand(), @stands, ms)
  frame.mill_ms
}

// The next frame at this pace, or as near to it as the spokes that can be seen allow.
fn Scene.frame(self, mill: Mill, ms: FrameMs, pace: Pace) -> Frame {
  require @stands.size == mill.stands.size
  claim result.ms == ms and result.pace == pace
  claim result.mill_ms == pace * ms or any stand, memory in @stands {
    is_too_fast(mill.sighting(stand), memory.spoke_light(), result.mill_ms + 1)
  }

  claim every stand, memory in @stands {
    not is_too_fast(mill.sighting(stand), memory.spoke_light(), result.mill_ms)
  }

  var mill_ms = pace * ms
  for stand, memory in @stands {
    mill_ms = min(mill_ms, most_mill_ms(mill.sighting(stand), memory.spoke_light(), ms, pace))
  }

  Frame { ms, pace, mill_ms }
}

// How fast a stand's spokes should seem to go. A signed wheel's keep to the rate that it was signed
// at.
spec fn due_drift(mill: Mill, stand: Int) -> Int {
  require 0 <= stand < mill.stands.size

  stay = mill.stands[stand].latest()
  rate = if stay.signing is some(signing) { signing.rate } else { mill.lamp.rate }
  Sighting { speed: stay.wheel.speed, spokes: stay.wheel.spokes, rate }.spoke_drift()
}

// Whether the spokes move by just this step, and the eye follows that very motion. Only in a hurry,
// and where no spokes showed, can it be more than half a gap. Spokes that showed go two fifths of a
// gap at most, so it's plain which way they went.
spec fn moves_by(was: StandMemory, now: StandMemory, step: Int, pace: Int) -> Bool {
  followed = shortest_way(was.spin.phase, now.spin.phase)
  now.spin.phase == (was.spin.phase + step).floor_mod(whole_gap)
    and (if pace == 1 or was.spoke_light() > 0 { followed == step })
    and (if was.spoke_light() > 0 { 5 * followed.abs() <= 2 * whole_gap })
}

// A signed wheel's spokes only ever fade, wherever the lamp goes. It takes 0.8 real seconds to go,
// and the next takes as long to come.
spec fn comes_or_goes(was: StandMemory, now: StandMemory, is_empty: Bool, ms: Int) -> Bool {
  if not is_empty { return now.presence == min(was.presence + ms, 800) }
  now.spoke_light() == faded(was.spoke_light(), false, ms)
    and now.presence <= max(was.presence - ms, 0)
}

// Only a softness may jump, and only upward.
spec fn stand_is_gentle(was: StandMemory, now: StandMemory, ms: Int) -> Bool {
  is_gentle(was.light, now.light, ms)
    and is_gentle(was.spoke_light(), now.spoke_light(), ms)
    and is_gentle(was.spin.smear, now.spin.smear, ms)
    and is_gentle(solidity(was.presence), solidity(now.presence), ms)
    and is_gentle(was.loose_look().light, now.loose_look().light, ms)
    and now.loose_look().softness >= faded(was.loose_look().softness, false, ms)
}

spec fn close_up_is_gentle(was: Scene, now: Scene, ms: Int) -> Bool {
  require was.stands.size == now.stands.size

  is_gentle(was.close_up.light, now.close_up.light, ms)
    and is_gentle(solidity(was.close_up.presence), solidity(now.close_up.presence), ms)
    and every stand, memory in was.stands {
      is_gentle(was.close_up.spoke_light(memory), now.close_up.spoke_light(now.stands[stand]), ms)
    }
}
