// A shift in progress: the wheels, the one lamp, the clock, and a log of all three.
import ./stand { Signing, Stand, empty_seconds }
import ./strobe { Rate, Sighting, Speed, lowest_rate }
import ./wheel { Cause, FaultRpm, Shake, Wheel, breaking_shake, notch_reached, ticks_a_second }

pub const entries_a_second = 4
pub const ticks_an_entry = ticks_a_second / entries_a_second
const noise_seconds = 6

// `stand` is a wheel's place in the mill, counted from 0.
pub data Lamp { stand: Size, rate: Rate }
pub data Fault { second: Size, stand: Size, cause: Cause, rpm: FaultRpm }

pub fn Fault.tick(self) -> Int { @second * ticks_a_second }

// What the player hears: a wheel coming loose, or a fault's noise beginning.
pub type Trouble = fall | noise(Cause)

// One moment of the log. It has no lamp if the player had already gone home. An empty stand's speed
// is that of the wheel which has just left it.
pub data Entry { speeds: List<Speed>, lamp: Lamp? }

pub type Mill {
  pub readonly stands: List<Stand>,
  pub readonly faults: List<Fault>,
  pub readonly lamp: Lamp,
  pub readonly top_rate: Rate,
  pub readonly seconds: u16,
  pub readonly is_piecework: Bool,
  pub readonly ticks: Size = 0,
  pub readonly log: List<Entry>,
}
  claim @lamp.stand < @stands.size and @lamp.rate <= @top_rate
  claim @ticks <= @seconds * ticks_a_second
  // The log has the start and every quarter of a second since, with a speed for each wheel.
  claim @log.size == 1 + @ticks * 4 / ticks_a_second
  claim every entry in @log { entry.speeds.size == @stands.size }
  claim every stand in @stands { keeps_time(stand, @ticks, @seconds * ticks_a_second) }
  // Piecework has a wheel in each queue for every three seconds, and no other shift has a signing.
  claim every stand in @stands {
    if @is_piecework {
      stand.queue.size * 3 >= @seconds
    } else {
      stand.stays.size == 1 and not stand.is_empty()
    }
  }

// Nothing is dated later than `now`, and no wheel comes to an empty stand at or after the whistle.
// Until then, none stays empty for more than three seconds.
spec fn keeps_time(stand: Stand, now: Int, whistle: Int) -> Bool {
  (every turn, stay in stand.stays {
    stay.arrived <= now
      and (stay.fell else 0) <= now
      and (turn == 0 or stay.arrived < whistle)
      and if stay.signing is some(signing) { signing.tick <= now }
  }) and if stand.latest().signing is some(signing) { min(now, whistle - 1) < signing.tick + 60 }
}

// Whenever a stand is waiting for a wheel, its queue has one.
pub proof fn no_queue_runs_out(mill: Mill) {
  claim every stand in mill.stands {
    if stand.is_empty() and not mill.is_over() { stand.stays.size <= stand.queue.size }
  }
}

// With a queue for each stand, the shift is Piecework.
pub fn Mill.new(
  wheels: List<Wheel>,
  take faults: List<Fault>,
  top_rate: Rate,
  seconds: u16,
  queues: List<List<Wheel>> = [],
) -> Mill {
  require not wheels.is_empty() and (queues.is_empty() or queues.size == wheels.size)
  require queues.all(queue => queue.size * empty_seconds >= seconds)
  claim result.ticks == 0 and result.has_just_logged(result.lamp)

  // The last shift left the dial somewhere unhelpful.
  lamp = Lamp { stand: 0, rate: min(437, top_rate) }
  is_piecework = not queues.is_empty()
  stands = List.filled_by(wheels.size, stand => {
    Stand(wheels[stand], if is_piecework { queues[stand] } else { List<Wheel>() })
  })

  log: List<Entry> = [entry_for(stands, lamp)]
  Mill { stands, faults, lamp, top_rate, seconds, is_piecework, log }
}

// Whether the latest entry has this lamp, and each wheel's true speed.
spec fn Mill.has_just_logged(self, lamp: Lamp?) -> Bool {
  entry = @log[@log.size - 1]
  entry.lamp == lamp
    and every index, stand in @stands { entry.speeds[index] == stand.wheel().speed }
}

pub fn Mill.wheel(self, stand: Size) -> read Wheel {
  require stand < @stands.size

  @stands[stand].wheel()
}

pub fn Mill.wheels(self) -> List<Wheel> { @stands.map(stand => stand.wheel()) }

pub fn Mill.lit_wheel(self) -> read Wheel { @wheel(@lamp.stand) }

// The name on the plate of a stand's wheel. `turn` is how many came there before it.
pub fn Mill.name_of(self, stand: Size, turn: Size) -> Text {
  if @is_piecework { "{stand + 1}-{turn + 1}" } else { "{stand + 1}" }
}

pub fn Mill.name_at(self, stand: Size) -> Text { @name_of(stand, @stands[stand].stays.size - 1) }

pub fn Mill.lit_stand(self) -> read Stand { @stands[@lamp.stand] }

// What the lamp shows of a wheel, at the rate that it's set to now. A signed wheel fades out as it
// was last seen, since another rate could show whether it passed.
pub fn Mill.sighting(self, stand: Size) -> Sighting {
  require stand < @stands.size

  stay = @stands[stand].latest()
  rate = stay.signing?.rate else @lamp.rate
  Sighting { speed: stay.wheel.speed, spokes: stay.wheel.spokes, rate }
}

pub fn Mill.seconds_gone(self) -> Int { @ticks / ticks_a_second }

pub fn Mill.seconds_left(self) -> Int { @seconds - @seconds_gone() }

pub fn Mill.is_over(self) -> Bool { @seconds_left() <= 0 }

pub fn Mill.passed(self) -> Size {
  claim result == @wheels().count(wheel => (wheel.speed - wheel.posted_rpm * 1000).abs() <= 3000)

  @wheels().count(wheel => wheel.passes())
}

// The shake that a stand's bar and its wheel's jiggle show.
pub fn Mill.shake_shown(self, stand: Size) -> Shake {
  require stand < @stands.size
  claim if not @is_piecework or @wheel(stand).is_loose() { result == @wheel(stand).shake }
  claim if @is_piecework and @stands[stand].is_turning() {
    result == @stands[stand].latest().shake_read
  }

  claim if @stands[stand].is_empty() { result == 0 }

  stay = @stands[stand].latest()
  if stay.is_signed() { return 0 }
  if @is_piecework and not stay.wheel.is_loose() { stay.shake_read } else { stay.wheel.shake }
}

// The fault that's making a noise at a stand, if any. It goes with the wheel that it struck.
pub fn Mill.noise_at(self, stand: Size) -> Cause? {
  require stand < @stands.size

  claim if @stands[stand].is_empty() { result is none }

  if not @stands[stand].is_turning() { return none }
  (now, arrived) = (@seconds_gone(), @stands[stand].latest().arrived)
  @faults.first_where(fault => {
    fault.stand == stand and fault.tick() >= arrived and 0 <= now - fault.second < noise_seconds
  })?.cause
}

// The trouble that has come to a stand at this very tick, if any.
fn Mill.new_trouble_at(self, stand: Size) -> Trouble? {
  require stand < @stands.size

  if @stands[stand].latest().fell == @ticks { return Trouble.fall }
  if not @stands[stand].is_turning() { return none }
  fault = try @faults.first_where(it => it.stand == stand and it.tick() == @ticks)
  Trouble.noise(fault.cause)
}

fn Mill.new_troubles(self) -> List<Trouble> {
  claim every trouble in result { @is_news(trouble) }
  claim every stand in 0..@stands.size {
    if @new_trouble_at(stand) is some(trouble) { result.has(trouble) }
  }

  var troubles = List<Trouble>()
  for stand in 0..@stands.size {
    if @new_trouble_at(stand) is some(trouble) { troubles.push(trouble) }
  }

  troubles
}

pub fn Mill.carry_lamp(edit self, stand: Int) {
  claim identical(self, Mill { ..old self, lamp: @lamp }) and @lamp.rate == old @lamp.rate
  claim @lamp.stand == if 0 <= stand < @stands.size { stand } else { old @lamp.stand }

  if 0 <= stand < @stands.size { @lamp.stand = stand }
}

// The dial stops at either end.
pub fn Mill.set_rate(edit self, rate: Int) {
  claim identical(self, Mill { ..old self, lamp: @lamp }) and @lamp.stand == old @lamp.stand
  claim @lamp.rate == if rate < 300 { 300 } else { min(rate, @top_rate) }

  @lamp.rate = rate.clamp(lowest_rate, @top_rate)
}

// The player can reach only the brake that's beside the lamp.
pub fn Mill.set_brake(edit self, notches: Int) {
  claim if old @lit_stand().is_empty() {
    identical(self, old self)
  } else {
    @lit_wheel().brake == notch_reached(old @lit_wheel(), notches)
  }

  // Nothing else changes, so a brake takes time to act.
  claim identical(self, Mill { ..old self, stands: @stands }) and @stands.size == old @stands.size
  claim @lit_wheel().speed == old @lit_wheel().speed
  claim @lit_wheel().shake == old @lit_wheel().shake
  claim @lit_stand().latest().shake_read == old @lit_stand().latest().shake_read
  claim @lit_stand().keeps_record(old @lit_stand())
  claim every stand in 0..@stands.size {
    stand == @lamp.stand or identical(@stands[stand], old @stands[stand])
  }

  @stands[@lamp.stand].set_brake(notches)
}

pub fn Mill.can_sign(self) -> Bool {
  claim result
    == (@is_piecework
      and @ticks < @seconds * ticks_a_second
      and @lit_stand().latest().signing is none
      and @lit_wheel().speed > 0)

  @is_piecework and not @is_over() and @lit_stand().is_turning()
}

// Sends the lit wheel to the inspector.
pub fn Mill.sign_off(edit self) {
  claim if not old @can_sign() { identical(self, old self) }

  // The wheel is put on record as it is at this instant, and nothing else changes.
  claim if old @can_sign() {
    identical(@lit_wheel(), old @lit_wheel())
      and @lit_stand().latest().signing == Signing { tick: @ticks, rate: @lamp.rate }
  }

  claim @lit_stand().keeps_record(old @lit_stand())
  claim @lit_stand().stays.size == old @lit_stand().stays.size
  claim identical(self, Mill { ..old self, stands: @stands }) and @stands.size == old @stands.size
  claim every stand in 0..@stands.size {
    stand == @lamp.stand or identical(@stands[stand], old @stands[stand])
  }

  if @can_sign() {
    @stands[@lamp.stand].sign_off(Signing { tick: @ticks, rate: @lamp.rate })
  }
}

pub fn Mill.tick(edit self) {
  // Nothing changes after the whistle.
  claim if old @is_over() { identical(self, old self) }

  // The wheels go their way wherever the lamp is, and whatever its rate.
  claim if not old @is_over() {
    @stands == after_tick(old @stands, @faults, old @ticks, @seconds)
  }

  claim if not old @is_over() { @ticks == old @ticks + 1 }
  claim identical(self, Mill { ..old self, stands: @stands, ticks: @ticks, log: @log })

  // Nothing that happens later changes a signed wheel.
  claim every index, was in old @stands { @stands[index].keeps_record(was) }

  // The log is never rewritten, and a new entry tells the truth.
  claim @log.size >= old @log.size and @log[..old @log.size] == old @log
  claim if @log.size > old @log.size { @has_just_logged(@lamp) }

  if not @is_over() { @advance(@lamp) }
}

// Runs for so many ticks, but stops short at the whistle or at any new trouble, which it returns.
pub fn Mill.run(edit self, ticks: Size) -> List<Trouble> {
  // A run is just so many single ticks, so it makes no difference how a shift is cut into runs.
  claim old @ticks <= @ticks <= old @ticks + ticks
  claim identical(ticked(old self, @ticks - old @ticks), some(self))
  claim if result.is_empty() and not @is_over() { @ticks == old @ticks + ticks }

  // It never goes past a fall, or past a fault that strikes a turning wheel.
  claim every index, stand in @stands {
    if stand.wheel().is_loose() and not (old @stands)[index].wheel().is_loose() {
      stand.latest().fell == @ticks and result.has(:fall)
    }
  }

  claim every fault in @faults {
    if fault.tick() > old @ticks and @has_struck(fault) {
      fault.tick() == @ticks and not result.is_empty()
    }
  }

  // Nothing else is trouble.
  claim every trouble in result { @ticks > old @ticks and @is_news(trouble) }

  for _ in 0..ticks {
    invariant every index, stand in @stands {
      not stand.wheel().is_loose() or (old @stands)[index].wheel().is_loose()
    }

    invariant every fault in @faults { fault.tick() <= old @ticks or not @has_struck(fault) }

    if @is_over() { break }
    @tick()
    troubles = @new_troubles()
    if not troubles.is_empty() { return troubles }
  }

  []
}

// The mill after so many single ticks. This is none if one would panic or run out of memory.
spec fn ticked(mill: Mill, ticks: Int) -> Mill? {
  if ticks <= 0 { return mill }
  before = try ticked(mill, ticks - 1)
  if not (ticked_once(before) returns _) { return none }
  ticked_once(before)
}

fn ticked_once(take mill: Mill) -> Mill {
  mill.tick()
  mill
}

// Whether a fault has come, and the wheel that's now on its stand was there and turning when it
// did.
spec fn Mill.has_struck(self, fault: Fault) -> Bool {
  if fault.stand >= @stands.size { return false }
  stay = @stands[fault.stand].latest()
  not stay.is_signed()
    and stay.arrived <= fault.second * 20 <= @ticks
    and if stay.fell is some(tick) { tick > fault.second * 20 }
}

spec fn Mill.is_news(self, trouble: Trouble) -> Bool {
  match trouble {
    :fall => any stand in @stands { stand.latest().fell == @ticks }
    :noise(cause) => any fault in @faults {
      fault.cause == cause and fault.second * 20 == @ticks and @has_struck(fault)
    }
  }
}

// Leaves the wheels to run unwatched until the whistle, so going early dodges no faults.
pub fn Mill.clock_out(edit self) {
  claim @is_over() and @ticks == @seconds * ticks_a_second

  // The wheels end up just as they would if the player had stayed, and touched no brake.
  claim @stands == after_ticks(old @stands, @faults, old @ticks, @ticks, @seconds)
  claim identical(self, Mill { ..old self, stands: @stands, ticks: @ticks, log: @log })
  claim every index, was in old @stands { @stands[index].keeps_record(was) }

  // The log keeps what it had, and says that nobody saw the rest.
  claim @log.size >= old @log.size and @log[..old @log.size] == old @log
  claim every index in old @log.size..@log.size { @log[index].lamp is none }
  claim if not old @is_over() { @has_just_logged(none) }

  while not @is_over() { @advance(none) }
}

// This is none if a tick would panic or run out of memory.
spec fn after_ticks(
  stands: List<Stand>,
  faults: [Fault],
  from: Size,
  to: Size,
  seconds: u16,
) -> List<Stand>? {
  require stands.size <= Size.max_items()
  claim if result is some(after) { after.size == stands.size }

  if to <= from { return stands }
  before = try after_ticks(stands, faults, from, to - 1, seconds)
  if not (after_tick(before, faults, to - 1, seconds) returns _) { return none }
  after_tick(before, faults, to - 1, seconds)
}

fn Mill.advance(edit self, lamp: Lamp?) {
  proved require not @is_over()
  claim if @log.size > old @log.size { @has_just_logged(lamp) }

  @stands = after_tick(@stands, @faults, @ticks, @seconds)
  @ticks += 1
  if @ticks % ticks_an_entry == 0 { @log.push(entry_for(@stands, lamp)) }
}

fn after_tick(take stands: List<Stand>, faults: [Fault], ticks: Size, seconds: u16) -> List<Stand> {
  claim result.size == stands.size
  claim every index, stand in stands { result[index].keeps_record(stand) }

  // Time and faults move no brake, change no plate, and bring back no loose wheel.
  claim every index, stand in stands {
    (was, now) = (stand.wheel(), result[index].wheel())
    if not stand.is_empty() {
      (now.brake, now.posted_rpm, now.spokes) == (was.brake, was.posted_rpm, was.spokes)
        and (now.is_loose() or not was.is_loose())
        and result[index].stays.size == stand.stays.size
        and not result[index].is_empty()
    }
  }

  // Each wheel's shake follows its own speed, and a calm one lasts a minute whatever strikes it.
  claim every index, stand in stands {
    was = stand.wheel()
    growth = result[index].wheel().shake - was.shake
    if not stand.is_empty() {
      (growth > 0) == (not was.passes() and not was.is_loose())
        and growth * 60 * ticks_a_second <= breaking_shake
    }
  }

  // A fall is timed when it happens, and only then.
  claim every index, stand in stands {
    (was, now) = (stand.latest(), result[index].latest())
    if not stand.is_empty() {
      now.fell
        == if now.wheel.is_loose() and not was.wheel.is_loose() { ticks + 1 } else { was.fell }
    }
  }

  // A turning wheel's shake is read every twenty seconds, and the reading stands until the next.
  claim every index, stand in stands {
    (was, now) = (stand.latest(), result[index].latest())
    if not stand.is_empty() {
      now.shake_read == if (ticks + 1) % 400 == 0 { now.wheel.shake } else { was.shake_read }
    }
  }

  // No fault touches an empty stand. When its time is up, it gets its queue's next wheel as dealt.
  claim every index, stand in stands {
    if stand.latest().signing is some(signing) {
      if ticks + 1 == signing.tick + 60 and ticks + 1 < seconds * 20 {
        result[index].stays.size == stand.stays.size + 1
          and not result[index].is_empty()
          and result[index].latest().shake_read == 0
          and identical(result[index].wheel(), stand.queue[stand.stays.size - 1])
      } else {
        identical(result[index], stand)
      }
    }
  }

  for index, edit stand in stands {
    for fault in faults {
      if fault.stand == index and fault.tick() == ticks { stand.suffer(fault.cause, fault.rpm) }
    }

    stand.tick(ticks + 1)
    if ticks + 1 < Int(seconds) * ticks_a_second { stand.fill(ticks + 1) }
  }

  stands
}

fn entry_for(stands: [Stand], lamp: Lamp?) -> Entry {
  Entry { speeds: stands.map(stand => stand.wheel().speed), lamp }
}
