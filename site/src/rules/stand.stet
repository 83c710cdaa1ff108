// One test stand, and each wheel that has been on it. Times are in ticks from the shift's start.
import ./strobe { Rate }
import ./wheel { Cause, FaultRpm, Shake, Wheel, neutral_brake, ticks_a_second }

// How long a stand is empty after a signing.
pub const empty_seconds = 3
const empty_ticks = empty_seconds * ticks_a_second

// How often the shake is read in Piecework.
pub const reading_seconds = 20

// When a wheel was signed for, and the lamp's rate just then.
pub data Signing { tick: Size, rate: Rate }

// One wheel's time on a stand. Once it's signed, `wheel` is as it was at that instant.
pub type Stay {
  pub readonly wheel: Wheel,
  pub readonly arrived: Size,
  pub readonly fell: Size? = none,
  pub readonly signing: Signing? = none,
  pub readonly shake_read: Shake = 0,
}
  claim (@fell is not none) == @wheel.is_loose()
  claim if @signing is some(signing) { signing.tick >= @arrived and not @wheel.is_loose() }

pub fn Stay.is_signed(self) -> Bool { @signing is not none }

// What a wheel earns in Piecework, in shillings.
pub type Pay = Int where -2 <= it <= 1

pub fn Stay.pay(self) -> Pay {
  if @wheel.is_loose() { return -2 }
  if not @is_signed() { return 0 }
  if @wheel.passes() { 1 } else { -2 }
}

// `queue` has the wheels that follow the first, in order, including any that have come already.
pub type Stand { pub readonly stays: List<Stay>, pub readonly queue: List<Wheel> }
  claim not @stays.is_empty() and @stays[0].arrived == 0
  claim @queue.all(is_fresh)
  // Only a signed wheel is replaced, so a loose one never is. The next comes three seconds later.
  claim every turn in 1..@stays.size {
    @stays[turn - 1].signing is some(signing) and @stays[turn].arrived == signing.tick + 60
  }
  claim every turn, stay in @stays { stay.arrived >= 60 * turn }

pub fn is_fresh(wheel: Wheel) -> Bool { wheel.brake == neutral_brake and wheel.shake == 0 }

pub fn Stand.new(wheel: Wheel, take queue: List<Wheel>) -> Stand {
  require is_fresh(wheel) and queue.all(is_fresh)

  Stand { stays: [Stay { wheel, arrived: 0 }], queue }
}

pub fn Stand.latest(self) -> read Stay { @stays[@stays.size - 1] }

// The wheel that's on the stand, or the one that has just left it.
pub fn Stand.wheel(self) -> read Wheel { @stays[@stays.size - 1].wheel }

pub fn Stand.is_empty(self) -> Bool { @latest().is_signed() }

// Whether there's a wheel here to brake or to sign for.
pub fn Stand.is_turning(self) -> Bool { not @is_empty() and not @wheel().is_loose() }

// Whether every wheel that had come is still on record, and each signed one just as it was.
pub spec fn Stand.keeps_record(self, was: Stand) -> Bool {
  @stays.size >= was.stays.size
    and identical(@queue, was.queue)
    and every turn, stay in was.stays { not stay.is_signed() or identical(@stays[turn], stay) }
}

pub fn Stand.set_brake(edit self, notches: Int) {
  if not @is_empty() { @stays[@stays.size - 1].wheel.set_brake(notches) }
}

pub fn Stand.suffer(edit self, cause: Cause, rpm: FaultRpm) {
  claim if old @is_empty() { identical(self, old self) }

  if not @is_empty() { @stays[@stays.size - 1].wheel.suffer(cause, rpm) }
}

pub fn Stand.sign_off(edit self, signing: Signing) {
  require signing.tick >= @latest().arrived

  if @is_turning() { @stays[@stays.size - 1].signing = signing }
}

// Runs the wheel through the tick that ends at `now`.
pub fn Stand.tick(edit self, now: Size) {
  if not @is_empty() { @stays[@stays.size - 1].tick(now) }
}

fn Stay.tick(edit self, now: Size) {
  proved require not @is_signed()

  @wheel.tick()
  if now % (reading_seconds * ticks_a_second) == 0 { @shake_read = @wheel.shake }
  if @wheel.is_loose() and @fell is none { @fell = now }
}

// Puts the next wheel on the stand, if it's due.
pub fn Stand.fill(edit self, now: Size) {
  if @latest().signing is some(signing) and now == signing.tick + empty_ticks {
    @stays.push(Stay { wheel: @queue[@stays.size - 1], arrived: now })
  }
}
