// One wheel on its test stand. Nothing here knows about the lamp.
import ./strobe { Speed, Spokes, one_rpm }

// The machinery moves in fixed steps, so that a shift runs the same on every screen.
pub const ticks_a_second = 20

// How far a wheel may be from its posted speed and still pass.
pub const tolerance_rpm = 3
pub const tolerance = tolerance_rpm * one_rpm

pub type PostedRpm = Int where 600 <= it <= 2400

// Each notch of a brake takes off one turn a minute. A sound wheel needs half of them.
pub const tightest_brake = 240
pub const neutral_brake = tightest_brake / 2
pub type Brake = Int where 0 <= it <= tightest_brake

pub const breaking_shake = 1_000_000
pub type Shake = Int where 0 <= it <= breaking_shake

pub fn shake_percent(shake: Shake) -> Int { shake * 100 / breaking_shake }

// How quickly a stand's bolts work loose.
pub type Wear = Int where 1 <= it <= 5

// How much the belt and the bearing add to a wheel's speed, or take from it.
pub const most_drift_rpm = 110
type DriftRpm = Int where -most_drift_rpm <= it <= most_drift_rpm
type Drift = Int where -most_drift_rpm * one_rpm <= it <= most_drift_rpm * one_rpm

// A belt lets go or catches all at once, and a bearing takes its time.
pub table Cause | label: Str      | is_belt: Bool | speeds_up: Bool {
  belt_slips    | "belt slips"    | true          | false
  belt_grips    | "belt grips"    | true          | true
  bearing_drags | "bearing drags" | false         | false
  bearing_frees | "bearing frees" | false         | true
}

pub type FaultRpm = Int where 0 <= it <= most_drift_rpm

pub type Wheel {
  pub readonly posted_rpm: PostedRpm,
  pub readonly spokes: Spokes,
  pub readonly speed: Speed,
  pub readonly brake: Brake = neutral_brake,
  pub readonly shake: Shake = 0,
  wear: Wear,
  drift: Drift = 0,
  // Where the drift will end up, once the latest fault has run its course.
  drift_goal_rpm: DriftRpm = 0,
  drifts_quickly: Bool = false,
}
  // A wheel that has shaken loose has stopped. No brake or fault brings one anywhere near that.
  claim if @shake == breaking_shake { @speed == 0 } else { @speed >= 370 * one_rpm }

// A wheel that's already running `off_by_rpm` from its posted speed.
pub fn Wheel.new(posted_rpm: PostedRpm, spokes: Spokes, off_by_rpm: DriftRpm, wear: Wear) -> Wheel {
  claim result.speed == (posted_rpm + off_by_rpm) * 1000 and result.drift == off_by_rpm * 1000
  claim result.drift_goal_rpm == off_by_rpm and result.brake == 120 and result.shake == 0

  drift = off_by_rpm * one_rpm
  speed = posted_rpm * one_rpm + drift
  Wheel { posted_rpm, spokes, speed, wear, drift, drift_goal_rpm: off_by_rpm }
}

pub fn Wheel.error(self) -> Int { @speed - @posted_rpm * one_rpm }

pub fn Wheel.is_loose(self) -> Bool { @shake == breaking_shake }

pub fn Wheel.passes(self) -> Bool {
  // Only the true speed counts, and it has to be within 3 rpm of the posted one.
  claim result == ((@posted_rpm - 3) * 1000 <= @speed <= (@posted_rpm + 3) * 1000)
  claim if @is_loose() { not result }

  @error().abs() <= tolerance
}

// Where a brake ends up when it's turned to `notches`. It stops at either end of its travel, and a
// loose wheel's doesn't move.
pub spec fn notch_reached(wheel: Wheel, notches: Int) -> Int {
  if wheel.is_loose() { return wheel.brake }
  if notches < 0 { 0 } else if notches > 240 { 240 } else { notches }
}

pub fn Wheel.set_brake(edit self, notches: Int) {
  claim @brake == notch_reached(old self, notches)
  claim identical(self, Wheel { ..old self, brake: @brake })

  if not @is_loose() { @brake = notches.clamp(0, tightest_brake) }
}

pub fn Wheel.suffer(edit self, cause: Cause, rpm: FaultRpm) {
  // A slip or a drag slows a wheel, and the others speed it up, by no more than 110 rpm in all.
  spec due = old @drift_goal_rpm + if cause is :belt_slips | :bearing_drags { -rpm } else { rpm }
  claim @drift_goal_rpm == max(-110, min(due, 110))
  claim identical(self, Wheel {
    ..old self,
    drift_goal_rpm: @drift_goal_rpm,
    drifts_quickly: @drifts_quickly,
  })

  change = if cause.speeds_up { rpm } else { -rpm }
  @drift_goal_rpm = (@drift_goal_rpm + change).clamp(-most_drift_rpm, most_drift_rpm)
  @drifts_quickly = cause.is_belt
}

pub fn Wheel.tick(edit self) {
  // A wheel is never shaken while it's at its posted speed, and always is while it's not.
  claim if old @passes() { @shake <= old @shake }
  claim if not old @passes() and not old @is_loose() { @shake > old @shake }

  // At the very worst, a calm wheel lasts a minute.
  claim (@shake - old @shake) * 60 * ticks_a_second <= breaking_shake
  claim if old @is_loose() { identical(self, old self) }

  // A fault runs its course, and never mends itself.
  claim @drift_goal_rpm == old @drift_goal_rpm
  claim if not old @is_loose() {
    goal = @drift_goal_rpm * 1000
    @drift == goal or old @drift < @drift < goal or goal < @drift < old @drift
  }

  // Each notch takes off one turn a minute. The speed closes on that, and never overshoots.
  claim if not @is_loose() {
    goal = (@posted_rpm + 120 - @brake) * 1000 + @drift
    @speed == goal or old @speed < @speed < goal or goal < @speed < old @speed
  }

  if @is_loose() { return }
  shake = (@shake + @shake_a_tick()).clamp(0, breaking_shake)
  pace = if @drifts_quickly { 4 * one_rpm } else { one_rpm / 4 }
  @drift += (@drift_goal_rpm * one_rpm - @drift).clamp(-pace, pace)
  settled = settled_speed(@posted_rpm, @drift, @brake)
  @speed = if shake == breaking_shake { 0 } else { approach(@speed, settled) }
  @shake = shake
}

fn Wheel.shake_a_tick(self) -> Int {
  if @passes() { return -2000 }
  (60 + min(@error().abs() / one_rpm, 100)) * @wear
}

fn settled_speed(posted_rpm: PostedRpm, drift: Drift, brake: Brake) -> Speed {
  (posted_rpm + neutral_brake - brake) * one_rpm + drift
}

// A wheel is heavy, so each tick closes only a part of the gap.
fn approach(speed: Speed, settled: Speed) -> Speed {
  claim if speed < settled { speed < result <= settled }
  claim if speed > settled { settled <= result < speed }
  claim if speed == settled { result == speed }

  step = (settled - speed).abs().ceil_div(4)
  if speed < settled { speed + step } else { speed - step }
}

// However its faults add up, there's a notch at which a wheel settles at exactly its posted speed.
pub proof fn a_brake_can_always_mend(wheel: Wheel) {
  spec drift = wheel.drift_goal_rpm * one_rpm
  claim any brake: Brake {
    settled_speed(wheel.posted_rpm, drift, brake) == wheel.posted_rpm * one_rpm
  }
}
