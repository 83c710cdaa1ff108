// The passing of time, a tick at a time, and the log that's kept of it.
part of mill

pub fn Mill.tick(edit self) {
  // Nothing changes after the whistle.
  claim if old @is_over() { identical(self, old self) }

  // The wheels go their way wherever the lamp is, and whatever its rate.
  claim if not old @is_over() {
    @stands == after_tick(old @stands, @faults, old @ticks, @seconds)
  }

  claim if not old @is_over() { @ticks == old @ticks + 1 }
  claim identical(self, Mill { ..old self, stands: @stands, ticks: @ticks, log: @log })

  // Nothing that happens later changes a signed wheel.
  claim every index, was in old @stands { @stands[index].keeps_record(was) }

  // The log is never rewritten, and a new entry tells the truth.
  claim @log.size >= old @log.size and @log[..old @log.size] == old @log
  claim if @log.size > old @log.size { @has_just_logged(@lamp) }

  if not @is_over() { @advance(@lamp) }
}

// Leaves the wheels to run unwatched until the whistle, so going early dodges no faults.
pub fn Mill.clock_out(edit self) {
  claim @is_over() and @ticks == @seconds * ticks_a_second

  // The wheels end up just as they would if the player had stayed, and touched no brake.
  claim @stands == after_ticks(old @stands, @faults, old @ticks, @ticks, @seconds)
  claim identical(self, Mill { ..old self, stands: @stands, ticks: @ticks, log: @log })
  claim every index, was in old @stands { @stands[index].keeps_record(was) }

  // The log keeps what it had, and says that nobody saw the rest.
  claim @log.size >= old @log.size and @log[..old @log.size] == old @log
  claim every index in old @log.size..@log.size { @log[index].lamp is none }
  claim if not old @is_over() { @has_just_logged(none) }

  while not @is_over() { @advance(none) }
}

fn Mill.advance(edit self, lamp: Lamp?) {
  proved require not @is_over()
  claim if @log.size > old @log.size { @has_just_logged(lamp) }

  @stands = after_tick(@stands, @faults, @ticks, @seconds)
  @ticks += 1
  if @ticks % ticks_an_entry == 0 { @log.push(entry_for(@stands, lamp)) }
}

fn after_tick(take stands: List<Stand>, faults: [Fault], ticks: Size, seconds: u16) -> List<Stand> {
  claim result.size == stands.size
  claim every index, stand in stands { result[index].keeps_record(stand) }

  // Time and faults move no brake, change no plate, and bring back no loose wheel.
  claim every index, stand in stands {
    (was, now) = (stand.wheel(), result[index].wheel())
    if not stand.is_empty() {
      (now.brake, now.posted_rpm, now.spokes) == (was.brake, was.posted_rpm, was.spokes)
        and (now.is_loose() or not was.is_loose())
        and result[index].stays.size == stand.stays.size
        and not result[index].is_empty()
    }
  }

  // Each wheel's shake follows its own speed, and a calm one lasts a minute whatever strikes it.
  claim every index, stand in stands {
    was = stand.wheel()
    growth = result[index].wheel().shake - was.shake
    if not stand.is_empty() {
      (growth > 0) == (not was.passes() and not was.is_loose())
        and growth * 60 * ticks_a_second <= breaking_shake
    }
  }

  // A fall is timed when it happens, and only then.
  claim every index, stand in stands {
    (was, now) = (stand.latest(), result[index].latest())
    if not stand.is_empty() {
      now.fell
        == if now.wheel.is_loose() and not was.wheel.is_loose() { ticks + 1 } else { was.fell }
    }
  }

  // A turning wheel's shake is read every twenty seconds, and the reading stands until the next.
  claim every index, stand in stands {
    (was, now) = (stand.latest(), result[index].latest())
    if not stand.is_empty() {
      now.shake_read == if (ticks + 1) % 400 == 0 { now.wheel.shake } else { was.shake_read }
    }
  }

  // No fault touches an empty stand. When its time is up, it gets its queue's next wheel as dealt.
  claim every index, stand in stands {
    if stand.latest().signing is some(signing) {
      if ticks + 1 == signing.tick + 60 and ticks + 1 < seconds * 20 {
        result[index].stays.size == stand.stays.size + 1
          and not result[index].is_empty()
          and result[index].latest().shake_read == 0
          and identical(result[index].wheel(), stand.queue[stand.stays.size - 1])
      } else {
        identical(result[index], stand)
      }
    }
  }

  for index, edit stand in stands {
    for fault in faults {
      if fault.stand == index and fault.tick() == ticks { stand.suffer(fault.cause, fault.rpm) }
    }

    stand.tick(ticks + 1)
    if ticks + 1 < Int(seconds) * ticks_a_second { stand.fill(ticks + 1) }
  }

  stands
}

fn entry_for(stands: [Stand], lamp: Lamp?) -> Entry {
  Entry { speeds: stands.map(stand => stand.wheel().speed), lamp }
}

// Whether the latest entry has this lamp, and each wheel's true speed.
spec fn Mill.has_just_logged(self, lamp: Lamp?) -> Bool {
  entry = @log[@log.size - 1]
  entry.lamp == lamp
    and every index, stand in @stands { entry.speeds[index] == stand.wheel().speed }
}

// The stands after each tick between two times. This is none if a tick would panic or run out of
// memory.
spec fn after_ticks(
  stands: List<Stand>,
  faults: [Fault],
  from: Size,
  to: Size,
  seconds: u16,
) -> List<Stand>? {
  require stands.size <= Size.max_items()
  claim if result is some(after) { after.size == stands.size }

  if to <= from { return stands }
  before = try after_ticks(stands, faults, from, to - 1, seconds)
  if not (after_tick(before, faults, to - 1, seconds) returns _) { return none }
  after_tick(before, faults, to - 1, seconds)
}
