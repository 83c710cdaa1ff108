// A shift in progress: the wheels, the one lamp, the clock, and a log of all three.
import ./stand { Stand }
import ./strobe { Rate, Sighting, Speed, lowest_rate }
import ./wheel { Cause, FaultRpm, Wheel, breaking_shake, notch_reached, ticks_a_second }

pub const entries_a_second = 4
const ticks_an_entry = ticks_a_second / entries_a_second
const noise_seconds = 6

// `stand` is a wheel's place in the mill, counted from 0.
pub data Lamp { stand: Size, rate: Rate }
pub data Fault { second: Size, stand: Size, cause: Cause, rpm: FaultRpm }

// One moment of the log. It has no lamp if the player had already gone home.
pub data Entry { speeds: List<Speed>, lamp: Lamp? }

pub type Mill {
  pub readonly stands: List<Stand>,
  pub readonly faults: List<Fault>,
  pub readonly lamp: Lamp,
  pub readonly top_rate: Rate,
  pub readonly seconds: u16,
  pub readonly ticks: Size = 0,
  pub readonly log: List<Entry>,
}
  claim @lamp.stand < @stands.size and @lamp.rate <= @top_rate
  claim @ticks <= @seconds * ticks_a_second
  // The log has the start and every quarter of a second since, with a speed for each wheel.
  claim @log.size == 1 + @ticks * 4 / ticks_a_second
  claim every entry in @log { entry.speeds.size == @stands.size }

pub fn Mill.new(
  wheels: List<Wheel>,
  take faults: List<Fault>,
  top_rate: Rate,
  seconds: u16,
) -> Mill {
  require not wheels.is_empty() and wheels.all(wheel => not wheel.is_loose())
  claim result.ticks == 0 and result.has_just_logged(result.lamp)

  // The last shift left the dial somewhere unhelpful.
  lamp = Lamp { stand: 0, rate: min(437, top_rate) }
  stands = wheels.map(wheel => Stand(wheel))
  log: List<Entry> = [entry_for(stands, lamp)]
  Mill { stands, faults, lamp, top_rate, seconds, log }
}

// Whether the latest entry has this lamp, and each wheel's true speed.
spec fn Mill.has_just_logged(self, lamp: Lamp?) -> Bool {
  entry = @log[@log.size - 1]
  entry.lamp == lamp
    and every index, stand in @stands { entry.speeds[index] == stand.wheel().speed }
}

pub fn Mill.wheel(self, stand: Size) -> read Wheel {
  require stand < @stands.size

  @stands[stand].wheel()
}

pub fn Mill.wheels(self) -> List<Wheel> { @stands.map(stand => stand.wheel()) }

pub fn Mill.lit_wheel(self) -> read Wheel { @wheel(@lamp.stand) }

// What the lamp shows of a wheel, at the rate that it's set to now.
pub fn Mill.sighting(self, stand: Size) -> Sighting {
  require stand < @stands.size

  Sighting { speed: @wheel(stand).speed, spokes: @wheel(stand).spokes, rate: @lamp.rate }
}

pub fn Mill.seconds_gone(self) -> Int { @ticks / ticks_a_second }

pub fn Mill.seconds_left(self) -> Int { @seconds - @seconds_gone() }

pub fn Mill.is_over(self) -> Bool { @seconds_left() <= 0 }

pub fn Mill.passed(self) -> Size {
  claim result == @wheels().count(wheel => (wheel.speed - wheel.posted_rpm * 1000).abs() <= 3000)

  @wheels().count(wheel => wheel.passes())
}

// The fault that's making a noise at a stand, if any.
pub fn Mill.noise_at(self, stand: Size) -> Cause? {
  require stand < @stands.size

  if @wheel(stand).is_loose() { return none }
  now = @seconds_gone()
  @faults.first_where(
    fault => fault.stand == stand and 0 <= now - fault.second < noise_seconds
  )?.cause
}

pub fn Mill.carry_lamp(edit self, stand: Int) {
  claim identical(self, Mill { ..old self, lamp: @lamp }) and @lamp.rate == old @lamp.rate
  claim @lamp.stand == if 0 <= stand < @stands.size { stand } else { old @lamp.stand }

  if 0 <= stand < @stands.size { @lamp.stand = stand }
}

// The dial stops at either end.
pub fn Mill.set_rate(edit self, rate: Int) {
  claim identical(self, Mill { ..old self, lamp: @lamp }) and @lamp.stand == old @lamp.stand
  claim @lamp.rate == if rate < 300 { 300 } else { min(rate, @top_rate) }

  @lamp.rate = rate.clamp(lowest_rate, @top_rate)
}

// The player can reach only the brake that's beside the lamp.
pub fn Mill.set_brake(edit self, notches: Int) {
  claim @lit_wheel().brake == notch_reached(old @lit_wheel(), notches)

  // Nothing else changes, so a brake takes time to act.
  claim identical(self, Mill { ..old self, stands: @stands }) and @stands.size == old @stands.size
  claim @lit_wheel().speed == old @lit_wheel().speed
  claim @lit_wheel().shake == old @lit_wheel().shake
  claim every stand in 0..@stands.size {
    stand == @lamp.stand or identical(@stands[stand], old @stands[stand])
  }

  @stands[@lamp.stand].set_brake(notches)
}

pub fn Mill.tick(edit self) {
  // Nothing changes after the whistle.
  claim if old @is_over() { identical(self, old self) }

  // The wheels go their way wherever the lamp is, and whatever its rate.
  claim if not old @is_over() { @stands == after_tick(old @stands, @faults, old @ticks) }
  claim if not old @is_over() { @ticks == old @ticks + 1 }
  claim identical(self, Mill { ..old self, stands: @stands, ticks: @ticks, log: @log })

  // The log is never rewritten, and a new entry tells the truth.
  claim @log.size >= old @log.size and @log[..old @log.size] == old @log
  claim if @log.size > old @log.size { @has_just_logged(@lamp) }

  if not @is_over() { @advance(@lamp) }
}

// Leaves the wheels to run unwatched until the whistle, so going early dodges no faults.
pub fn Mill.clock_out(edit self) {
  claim @is_over() and @ticks == @seconds * ticks_a_second

  // The wheels end up just as they would if the player had stayed, and touched no brake.
  claim @stands == after_ticks(old @stands, @faults, old @ticks, @ticks)
  claim identical(self, Mill { ..old self, stands: @stands, ticks: @ticks, log: @log })

  // The log keeps what it had, and says that nobody saw the rest.
  claim @log.size >= old @log.size and @log[..old @log.size] == old @log
  claim every index in old @log.size..@log.size { @log[index].lamp is none }
  claim if not old @is_over() { @has_just_logged(none) }

  while not @is_over() { @advance(none) }
}

spec fn after_ticks(stands: List<Stand>, faults: [Fault], from: Size, to: Size) -> List<Stand> {
  require stands.size <= Size.max_items()
  claim result.size == stands.size

  if to <= from { return stands }
  after_tick(after_ticks(stands, faults, from, to - 1), faults, to - 1)
}

fn Mill.advance(edit self, lamp: Lamp?) {
  proved require not @is_over()
  claim if @log.size > old @log.size { @has_just_logged(lamp) }

  @stands = after_tick(@stands, @faults, @ticks)
  @ticks += 1
  if @ticks % ticks_an_entry == 0 { @log.push(entry_for(@stands, lamp)) }
}

fn after_tick(take stands: List<Stand>, faults: [Fault], ticks: Size) -> List<Stand> {
  claim result.size == stands.size

  // Time and faults move no brake, change no plate, and bring back no loose wheel.
  claim every index, stand in stands {
    (was, now) = (stand.wheel(), result[index].wheel())
    (now.brake, now.posted_rpm, now.spokes) == (was.brake, was.posted_rpm, was.spokes)
      and (now.is_loose() or not was.is_loose())
  }

  // Each wheel's shake follows its own speed, and a calm one lasts a minute whatever strikes it.
  claim every index, stand in stands {
    was = stand.wheel()
    growth = result[index].wheel().shake - was.shake
    (growth > 0) == (not was.passes() and not was.is_loose())
      and growth * 60 * ticks_a_second <= breaking_shake
  }

  for index, edit stand in stands {
    for fault in faults {
      if fault.stand == index and fault.second * ticks_a_second == ticks {
        stand.suffer(fault.cause, fault.rpm)
      }
    }

    stand.tick(ticks + 1)
  }

  stands
}

fn entry_for(stands: [Stand], lamp: Lamp?) -> Entry {
  Entry { speeds: stands.map(stand => stand.wheel().speed), lamp }
}
