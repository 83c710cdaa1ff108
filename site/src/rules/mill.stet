// A shift in progress: the wheels, the one lamp, the clock, and a log of all three. This file has
// the Mill and what's always true of it. Its parts have what's done with it, each with its specs.
import ./stand { Signing, Stand, empty_seconds }
import ./strobe { Rate, Sighting, Speed, lowest_rate }
import ./wheel { Cause, FaultRpm, Shake, Wheel, breaking_shake, notch_reached, ticks_a_second }

part mill/moves, mill/showing, mill/time, mill/troubles

pub const entries_a_second = 4
pub const ticks_an_entry = ticks_a_second / entries_a_second

// `stand` is a wheel's place in the mill, counted from 0.
pub data Lamp { stand: Size, rate: Rate }
pub data Fault { second: Size, stand: Size, cause: Cause, rpm: FaultRpm }

pub fn Fault.tick(self) -> Int { @second * ticks_a_second }

// One moment of the log. It has no lamp if the player had already gone home. An empty stand's speed
// is that of the wheel which has just left it.
pub data Entry { speeds: List<Speed>, lamp: Lamp? }

pub type Mill {
  pub readonly stands: List<Stand>,
  pub readonly faults: List<Fault>,
  pub readonly lamp: Lamp,
  pub readonly top_rate: Rate,
  pub readonly seconds: u16,
  pub readonly is_piecework: Bool,
  pub readonly ticks: Size = 0,
  pub readonly log: List<Entry>,
}
  claim @lamp.stand < @stands.size and @lamp.rate <= @top_rate
  claim @ticks <= @seconds * ticks_a_second
  // The log has the start and every quarter of a second since, with a speed for each wheel.
  claim @log.size == 1 + @ticks * 4 / ticks_a_second
  claim every entry in @log { entry.speeds.size == @stands.size }
  claim every stand in @stands { keeps_time(stand, @ticks, @seconds * ticks_a_second) }
  // Piecework has a wheel in each queue for every three seconds, and no other shift has a signing.
  claim every stand in @stands {
    if @is_piecework {
      stand.queue.size * 3 >= @seconds
    } else {
      stand.stays.size == 1 and not stand.is_empty()
    }
  }

// Nothing is dated later than `now`, and no wheel comes to an empty stand at or after the whistle.
// Until then, none stays empty for more than three seconds.
spec fn keeps_time(stand: Stand, now: Int, whistle: Int) -> Bool {
  (every turn, stay in stand.stays {
    stay.arrived <= now
      and (stay.fell else 0) <= now
      and (turn == 0 or stay.arrived < whistle)
      and if stay.signing is some(signing) { signing.tick <= now }
  }) and if stand.latest().signing is some(signing) { min(now, whistle - 1) < signing.tick + 60 }
}

// Whenever a stand is waiting for a wheel, its queue has one.
pub proof fn no_queue_runs_out(mill: Mill) {
  claim every stand in mill.stands {
    if stand.is_empty() and not mill.is_over() { stand.stays.size <= stand.queue.size }
  }
}

// With a queue for each stand, the shift is Piecework.
pub fn Mill.new(
  wheels: List<Wheel>,
  take faults: List<Fault>,
  top_rate: Rate,
  seconds: u16,
  queues: List<List<Wheel>> = [],
) -> Mill {
  require not wheels.is_empty() and (queues.is_empty() or queues.size == wheels.size)
  require queues.all(queue => queue.size * empty_seconds >= seconds)
  claim result.ticks == 0 and result.has_just_logged(result.lamp)

  // The last shift left the dial somewhere unhelpful.
  lamp = Lamp { stand: 0, rate: min(437, top_rate) }
  is_piecework = not queues.is_empty()
  stands = List.filled_by(wheels.size, stand => {
    Stand(wheels[stand], if is_piecework { queues[stand] } else { List<Wheel>() })
  })

  log: List<Entry> = [entry_for(stands, lamp)]
  Mill { stands, faults, lamp, top_rate, seconds, is_piecework, log }
}

pub fn Mill.wheel(self, stand: Size) -> read Wheel {
  require stand < @stands.size

  @stands[stand].wheel()
}

pub fn Mill.wheels(self) -> List<Wheel> { @stands.map(stand => stand.wheel()) }

pub fn Mill.lit_wheel(self) -> read Wheel { @wheel(@lamp.stand) }

pub fn Mill.lit_stand(self) -> read Stand { @stands[@lamp.stand] }

pub fn Mill.seconds_gone(self) -> Int { @ticks / ticks_a_second }

pub fn Mill.seconds_left(self) -> Int { @seconds - @seconds_gone() }

pub fn Mill.is_over(self) -> Bool { @seconds_left() <= 0 }

pub fn Mill.passed(self) -> Size {
  claim result == @wheels().count(wheel => (wheel.speed - wheel.posted_rpm * 1000).abs() <= 3000)

  @wheels().count(wheel => wheel.passes())
}
