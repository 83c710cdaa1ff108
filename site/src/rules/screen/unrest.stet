// Even slow spokes can flash if their motion is restless. Each time that they turn back, they cross
// the same points again, and each time that they stop and go, their smear brightens and dims them.
import ../strobe { one_rpm }

pub const second_ms = 1000
const one_gap_a_second = 60 * one_rpm

// Steady spokes are sharp if no more than this many go by in a second, and fully soft at one more.
pub const most_sharp_spokes = 2

// A flash is two swings of a point's light, so this is three flashes and no more.
const most_swings = 7

// One frame in which spokes could be seen. They emerge as they come out of a haze or the dark.
pub data Glimpse { drift: Int, is_emerging: Bool, ms_ago: Size = 0 }

// Slower spokes have too little smear for its coming or going to be a swing.
fn Glimpse.is_brisk(self) -> Bool { @drift.abs() > one_gap_a_second }

spec fn is_steady(glimpses: [Glimpse]) -> Bool {
  every glimpse in glimpses { glimpse.drift == glimpses[0].drift }
}

// Whether the spokes keep to one way, at no more than one a second.
spec fn creeps(glimpses: [Glimpse], way: Int) -> Bool {
  every glimpse in glimpses { 0 <= way * glimpse.drift <= 60 * 1000 }
}

// How many times the spokes set off afresh, either the other way or briskly again.
fn fresh_starts(glimpses: [Glimpse]) -> Size {
  claim if is_steady(glimpses) or creeps(glimpses, 1) or creeps(glimpses, -1) { result == 0 }

  var starts = 0, way = 0, is_brisk = false, has_been_brisk = false
  for glimpse in glimpses {
    invariant if is_steady(glimpses) {
      starts == 0
        and is_brisk == has_been_brisk
        and (way == 0 or (way < 0) == (glimpses[0].drift < 0))
        and (not is_brisk or glimpses[0].is_brisk())
    }

    // Creeping spokes are never brisk, so only a turn could be a fresh start.
    invariant if creeps(glimpses, 1) { starts == 0 and way >= 0 }
    invariant if creeps(glimpses, -1) { starts == 0 and way <= 0 }

    has_turned = glimpse.drift * way < 0
    if has_turned or (glimpse.is_brisk() and has_been_brisk and not is_brisk) { starts += 1 }
    if glimpse.drift != 0 { way = glimpse.drift.clamp(-1, 1) }
    is_brisk = glimpse.is_brisk()
    has_been_brisk = has_been_brisk or is_brisk
  }

  starts
}

// Whether the spokes have done more than creep one way.
pub fn is_lively(glimpses: [Glimpse]) -> Bool {
  glimpses.any(glimpse => glimpse.is_brisk()) or fresh_starts(glimpses) > 0
}

// Half-soft spokes make three flashes a second as it is, and would make more if they slowed and
// sharpened while they were on a point.
fn has_slowed_from_half_soft(glimpses: [Glimpse]) -> Bool {
  latest = glimpses.last() else return false
  limit = max(most_sharp_spokes * one_gap_a_second, latest.drift.abs() + one_gap_a_second / 2)
  glimpses.any(glimpse => glimpse.drift.abs() > limit)
}

// Whether a second's glimpses, oldest first, have too many changes for their speed.
pub fn is_restless(glimpses: [Glimpse]) -> Bool {
  claim if is_steady(glimpses) or creeps(glimpses, 1) or creeps(glimpses, -1) { not result }

  if has_slowed_from_half_soft(glimpses) { return true }
  starts = fresh_starts(glimpses)
  if starts == 0 { return false }

  // Each gap and each fresh start can be two swings. The first spoke can be one more, and so can
  // their emerging, and the softening that would end it all.
  fastest = glimpses.map(glimpse => glimpse.drift.abs()).max() else panic("they have started")
  emerging = if glimpses.any(glimpse => glimpse.is_emerging) { 1 } else { 0 }
  (2 * fastest).ceil_div(one_gap_a_second) + 2 * starts + emerging + 2 > most_swings
}
