// A shift in progress: the wheels, the one lamp, the clock, and a log of all three.
import ./strobe { Rate, Sighting, Speed, lowest_rate }
import ./wheel { Cause, FaultRpm, Wheel, breaking_shake, notch_reached, ticks_a_second }

pub const entries_a_second = 4
const ticks_an_entry = ticks_a_second / entries_a_second
const noise_seconds = 6

// `stand` is a wheel's place in the mill, counted from 0.
pub data Lamp { stand: Size, rate: Rate }
pub data Fault { second: Size, stand: Size, cause: Cause, rpm: FaultRpm }

// One moment of the log. It has no lamp if the player had already gone home.
pub data Entry { speeds: List<Speed>, lamp: Lamp? }

pub type Mill {
  pub readonly wheels: List<Wheel>,
  pub readonly faults: List<Fault>,
  pub readonly lamp: Lamp,
  pub readonly top_rate: Rate,
  pub readonly seconds: u16,
  pub readonly ticks: Size = 0,
  pub readonly log: List<Entry>,
}
  claim @lamp.stand < @wheels.size and @lamp.rate <= @top_rate
  claim @ticks <= @seconds * ticks_a_second
  // The log has the start and every quarter of a second since, with a speed for each wheel.
  claim @log.size == 1 + @ticks * 4 / ticks_a_second
  claim every entry in @log { entry.speeds.size == @wheels.size }

pub fn Mill.new(
  take wheels: List<Wheel>,
  take faults: List<Fault>,
  top_rate: Rate,
  seconds: u16,
) -> Mill {
  require not wheels.is_empty()
  claim result.ticks == 0 and result.has_just_logged(result.lamp)

  // The last shift left the dial somewhere unhelpful.
  lamp = Lamp { stand: 0, rate: min(437, top_rate) }
  log: List<Entry> = [entry_for(wheels, lamp)]
  Mill { wheels, faults, lamp, top_rate, seconds, log }
}

// Whether the latest entry has this lamp, and each wheel's true speed.
spec fn Mill.has_just_logged(self, lamp: Lamp?) -> Bool {
  entry = @log[@log.size - 1]
  entry.lamp == lamp and every stand, wheel in @wheels { entry.speeds[stand] == wheel.speed }
}

pub fn Mill.lit_wheel(self) -> read Wheel { @wheels[@lamp.stand] }

// What the lamp shows of a wheel, at the rate that it's set to now.
pub fn Mill.sighting(self, stand: Size) -> Sighting {
  require stand < @wheels.size

  Sighting { speed: @wheels[stand].speed, spokes: @wheels[stand].spokes, rate: @lamp.rate }
}

pub fn Mill.seconds_gone(self) -> Int { @ticks / ticks_a_second }

pub fn Mill.seconds_left(self) -> Int { @seconds - @seconds_gone() }

pub fn Mill.is_over(self) -> Bool { @seconds_left() <= 0 }

pub fn Mill.passed(self) -> Size {
  claim result == @wheels.count(wheel => (wheel.speed - wheel.posted_rpm * 1000).abs() <= 3000)

  @wheels.count(wheel => wheel.passes())
}

// The fault that's making a noise at a stand, if any.
pub fn Mill.noise_at(self, stand: Size) -> Cause? {
  require stand < @wheels.size

  if @wheels[stand].is_loose() { return none }
  now = @seconds_gone()
  @faults.first_where(
    fault => fault.stand == stand and 0 <= now - fault.second < noise_seconds
  )?.cause
}

pub fn Mill.carry_lamp(edit self, stand: Int) {
  claim identical(self, Mill { ..old self, lamp: @lamp }) and @lamp.rate == old @lamp.rate
  claim @lamp.stand == if 0 <= stand < @wheels.size { stand } else { old @lamp.stand }

  if 0 <= stand < @wheels.size { @lamp.stand = stand }
}

// The dial stops at either end.
pub fn Mill.set_rate(edit self, rate: Int) {
  claim identical(self, Mill { ..old self, lamp: @lamp }) and @lamp.stand == old @lamp.stand
  claim @lamp.rate == if rate < 300 { 300 } else { min(rate, @top_rate) }

  @lamp.rate = rate.clamp(lowest_rate, @top_rate)
}

// The player can reach only the brake that's beside the lamp.
pub fn Mill.set_brake(edit self, notches: Int) {
  claim @wheels[@lamp.stand].brake == notch_reached(old @wheels[@lamp.stand], notches)

  // Nothing else changes, so a brake takes time to act.
  claim identical(self, Mill { ..old self, wheels: @wheels }) and @wheels.size == old @wheels.size
  claim @wheels[@lamp.stand].speed == old @wheels[@lamp.stand].speed
  claim @wheels[@lamp.stand].shake == old @wheels[@lamp.stand].shake
  claim every stand in 0..@wheels.size {
    stand == @lamp.stand or identical(@wheels[stand], old @wheels[stand])
  }

  @wheels[@lamp.stand].set_brake(notches)
}

pub fn Mill.tick(edit self) {
  // Nothing changes after the whistle.
  claim if old @is_over() { identical(self, old self) }

  // The wheels go their way wherever the lamp is, and whatever its rate.
  claim if not old @is_over() { @wheels == after_tick(old @wheels, @faults, old @ticks) }
  claim if not old @is_over() { @ticks == old @ticks + 1 }
  claim identical(self, Mill { ..old self, wheels: @wheels, ticks: @ticks, log: @log })

  // The log is never rewritten, and a new entry tells the truth.
  claim @log.size >= old @log.size and @log[..old @log.size] == old @log
  claim if @log.size > old @log.size { @has_just_logged(@lamp) }

  if not @is_over() { @advance(@lamp) }
}

// Leaves the wheels to run unwatched until the whistle, so going early dodges no faults.
pub fn Mill.clock_out(edit self) {
  claim @is_over() and @ticks == @seconds * ticks_a_second

  // The wheels end up just as they would if the player had stayed, and touched no brake.
  claim @wheels == after_ticks(old @wheels, @faults, old @ticks, @ticks)
  claim identical(self, Mill { ..old self, wheels: @wheels, ticks: @ticks, log: @log })

  // The log keeps what it had, and says that nobody saw the rest.
  claim @log.size >= old @log.size and @log[..old @log.size] == old @log
  claim every index in old @log.size..@log.size { @log[index].lamp is none }
  claim if not old @is_over() { @has_just_logged(none) }

  while not @is_over() { @advance(none) }
}

spec fn after_ticks(wheels: List<Wheel>, faults: [Fault], from: Size, to: Size) -> List<Wheel> {
  require wheels.size <= Size.max_items()
  claim result.size == wheels.size

  if to <= from { return wheels }
  after_tick(after_ticks(wheels, faults, from, to - 1), faults, to - 1)
}

fn Mill.advance(edit self, lamp: Lamp?) {
  proved require not @is_over()
  claim if @log.size > old @log.size { @has_just_logged(lamp) }

  @wheels = after_tick(@wheels, @faults, @ticks)
  @ticks += 1
  if @ticks % ticks_an_entry == 0 { @log.push(entry_for(@wheels, lamp)) }
}

fn after_tick(take wheels: List<Wheel>, faults: [Fault], ticks: Size) -> List<Wheel> {
  claim result.size == wheels.size

  // Time and faults move no brake, change no plate, and bring back no loose wheel.
  claim every stand, was in wheels {
    now = result[stand]
    (now.brake, now.posted_rpm, now.spokes) == (was.brake, was.posted_rpm, was.spokes)
      and (now.is_loose() or not was.is_loose())
  }

  // Each wheel's shake follows its own speed, and a calm one lasts a minute whatever strikes it.
  claim every stand, was in wheels {
    growth = result[stand].shake - was.shake
    (growth > 0) == (not was.passes() and not was.is_loose())
      and growth * 60 * ticks_a_second <= breaking_shake
  }

  for stand, edit wheel in wheels {
    for fault in faults {
      if fault.stand == stand and fault.second * ticks_a_second == ticks {
        wheel.suffer(fault.cause, fault.rpm)
      }
    }

    wheel.tick()
  }

  wheels
}

fn entry_for(wheels: [Wheel], lamp: Lamp?) -> Entry {
  Entry { speeds: wheels.map(wheel => wheel.speed), lamp }
}
