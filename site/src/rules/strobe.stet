// What a strobe lamp makes of a turning wheel.
//
// The eye gets one picture for each flash. Spokes are all alike, so it pairs each one with the
// nearest spoke of the picture before, and never learns how many whole gaps went by in the dark.

// Speeds are whole thousandths of a turn a minute, so that a standstill is exact.
pub const one_rpm = 1000

pub type Speed = Int where 0 <= it <= 3000 * one_rpm
pub type Spokes = Int where 1 <= it <= 24

// A lamp's rate is in flashes a minute.
pub const lowest_rate = 300
pub const highest_rate = 1200
pub type Rate = Int where lowest_rate <= it <= highest_rate

// A wheel under a lamp. These three numbers are all that its apparent motion can depend on.
pub data Sighting { speed: Speed, spokes: Spokes, rate: Rate }

// How fast the spokes seem to go by, in thousandths of a gap a minute. Backward is negative.
// Exactly half a gap for each flash could be read either way, and counts as forward.
pub fn Sighting.spoke_drift(self) -> Int {
  // What's seen differs from what's true by a whole number of gaps for each flash.
  claim (@speed * @spokes - result) % (@rate * one_rpm) == 0

  // Of all such motions, it's the smallest.
  claim -@rate * one_rpm < 2 * result <= @rate * one_rpm

  one_gap_a_flash = @rate * one_rpm
  ahead = (@speed * @spokes) % one_gap_a_flash
  if 2 * ahead <= one_gap_a_flash { ahead } else { ahead - one_gap_a_flash }
}

// How fast the whole wheel seems to turn, in the units of a Speed.
pub fn Sighting.apparent_speed(self) -> Int {
  claim (result * @spokes - @spoke_drift()).abs() < @spokes

  @spoke_drift() / @spokes
}

pub fn Sighting.stands_still(self) -> Bool {
  claim result == ((@speed * @spokes) % (@rate * one_rpm) == 0)

  @spoke_drift() == 0
}

// Two speeds that differ by one gap for each flash look exactly alike. So beside every true
// standstill there's a false one.
pub proof fn one_more_gap_looks_the_same(slower: Sighting, faster: Sighting) {
  require slower.spokes == faster.spokes and slower.rate == faster.rate
  require faster.speed * faster.spokes == slower.speed * slower.spokes + slower.rate * one_rpm
  claim faster.spoke_drift() == slower.spoke_drift()
}

// Within half a gap for each flash of a standstill, the lamp shows the true difference from it.
pub proof fn small_errors_show_truly(still: Sighting, near: Sighting) {
  require still.spokes == near.spokes and still.rate == near.rate and still.stands_still()
  require 2 * ((near.speed - still.speed) * near.spokes).abs() < near.rate * one_rpm
  claim near.apparent_speed() == near.speed - still.speed
}
