// One test stand, and each wheel that has been on it. Times are in ticks from the shift's start.
import ./wheel { Cause, FaultRpm, Wheel }

// One wheel's time on a stand.
pub type Stay { pub readonly wheel: Wheel, pub readonly fell: Size? = none }
  claim (@fell is not none) == @wheel.is_loose()

pub type Stand { pub readonly stays: List<Stay> }
  claim not @stays.is_empty()

pub fn Stand.new(wheel: Wheel) -> Stand {
  require not wheel.is_loose()

  Stand { stays: [Stay { wheel }] }
}

pub fn Stand.latest(self) -> read Stay { @stays[@stays.size - 1] }

pub fn Stand.wheel(self) -> read Wheel { @stays[@stays.size - 1].wheel }

pub fn Stand.set_brake(edit self, notches: Int) { @stays[@stays.size - 1].wheel.set_brake(notches) }

pub fn Stand.suffer(edit self, cause: Cause, rpm: FaultRpm) {
  @stays[@stays.size - 1].wheel.suffer(cause, rpm)
}

// Runs the wheel through the tick that ends at `now`.
pub fn Stand.tick(edit self, now: Size) { @stays[@stays.size - 1].tick(now) }

fn Stay.tick(edit self, now: Size) {
  // A fall is timed when it happens, and only then.
  claim @fell == if @wheel.is_loose() and not old @wheel.is_loose() { now } else { old @fell }

  @wheel.tick()
  if @wheel.is_loose() and @fell is none { @fell = now }
}
