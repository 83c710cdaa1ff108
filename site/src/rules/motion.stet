// Apparent motion as a person would describe it. Forward is clockwise.
import ./strobe { Sighting, one_rpm }
import ./wheel { tolerance }

pub type Way = forward | backward
pub type Motion = stands | barely_creeps(Way) | creeps(Way) | runs(Way)

pub fn motion_of(sighting: Sighting) -> Motion {
  claim if sighting.stands_still() { result == :stands }
  claim (result == :stands) == (-500 <= sighting.apparent_speed() <= 500)

  // The words never name the opposite way from the one that the spokes go.
  claim if result is :barely_creeps(way) | :creeps(way) | :runs(way) {
    (way == :forward) == (sighting.spoke_drift() > 0)
  }

  speed = sighting.apparent_speed()
  way: Way = if speed > 0 { :forward } else { :backward }
  if speed.abs() <= one_rpm / 2 { return :stands }
  if looks_right(sighting) { return :barely_creeps(way) }
  if speed.abs() <= 15 * one_rpm { :creeps(way) } else { :runs(way) }
}

// Whether the wheel would pass, if the lamp could be believed.
pub fn looks_right(sighting: Sighting) -> Bool { sighting.apparent_speed().abs() <= tolerance }

// The words that follow "It seems to".
pub fn Motion.phrase(self) -> Text {
  match self {
    :stands => "stand still"
    :barely_creeps(way) => "barely creep {way.name}"
    :creeps(way) => "creep {way.name}"
    :runs(way) => "run {way.name}"
  }
}
