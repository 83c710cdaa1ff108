// A finished shift, read back from its log: what the player saw, beside what was happening.
import ./mill { Fault, Lamp, Mill, entries_a_second, ticks_an_entry }
import ./motion { looks_right }
import ./stand { Stay }
import ./strobe { Rate, Sighting, Speed, Spokes, one_rpm }
import ./wheel { PostedRpm, Wheel, tolerance }

// One wheel at one moment. It has a rate only if the lamp was on it.
pub data Reading { posted_rpm: PostedRpm, spokes: Spokes, speed: Speed, rate: Rate? }

// How far a turning wheel is from its posted speed. One that has stopped has no drift to show.
pub fn Reading.error(self) -> Int {
  proved require not @is_loose()

  @speed - @posted_rpm * one_rpm
}

// No brake can stop a wheel, so one that has stopped is off its stand.
pub fn Reading.is_loose(self) -> Bool { @speed == 0 }

pub fn Reading.sighting(self) -> Sighting? {
  claim (result is none) == (@speed == 0 or @rate is none)
  claim if result is some(seen) {
    seen.speed == @speed and seen.spokes == @spokes and @rate == seen.rate
  }

  if @is_loose() { return none }
  Sighting { speed: @speed, spokes: @spokes, rate: try @rate }
}

// Whether the lamp would have held the wheel still at its posted speed.
pub fn Reading.is_tuned(self) -> Bool {
  rate = @rate else return false
  Sighting { speed: @posted_rpm * one_rpm, spokes: @spokes, rate }.stands_still()
}

// What the lamp was telling the player.
pub type Story = loose | unlit | false_standstill | mistuned | truthful | miscounted

pub fn Reading.story(self) -> Story {
  spec would_pass = (@posted_rpm - 3) * 1000 <= @speed <= (@posted_rpm + 3) * 1000
  spec stood_still = @rate is some(rate) and (@speed * @spokes) % (rate * 1000) == 0

  // A wheel that would have passed is never blamed for a false standstill.
  claim if would_pass { result != :false_standstill }

  // A failing wheel that was turning, and stood still under the lamp, always is.
  claim if not would_pass and @speed > 0 and stood_still { result == :false_standstill }

  // The player is told of one exactly when a failing wheel seemed within 3 rpm of still, and is
  // told that the lamp was right only when it showed the true error.
  spec seen = @sighting().map(it => it.apparent_speed())
  claim (result == :false_standstill)
    == (not would_pass and seen is some(speed) and speed.abs() <= 3000)
  claim if result == :truthful { seen is some(speed) and speed == @speed - @posted_rpm * 1000 }

  if @is_loose() { return :loose }
  sighting = @sighting() else return :unlit
  if looks_right(sighting) and @error().abs() > tolerance { return :false_standstill }
  if not @is_tuned() { return :mistuned }
  if sighting.apparent_speed() == @error() { :truthful } else { :miscounted }
}

// A run of readings, with both ends included.
pub data Span { first: Int, last: Int }

// One wheel's whole time on its stand. Its `stay` has the wheel as the inspector found it. There's
// a reading for each entry that was logged in that time, and then one for the instant of a signing.
pub data Trace {
  stand: Size,
  turn: Size,
  name: Text,
  stay: Stay,
  readings: List<Reading>,
  faults: List<Fault>,
}

pub fn traces_of(mill: Mill) -> List<Trace> {
  // Every wheel that reached a stand is here just once, by stand and then by turn.
  claim every trace in result {
    trace.stand < mill.stands.size
      and trace.turn < mill.stands[trace.stand].stays.size
      and identical(trace.stay, mill.stands[trace.stand].stays[trace.turn])
  }

  claim every stand in 0..mill.stands.size {
    every turn in 0..mill.stands[stand].stays.size {
      any trace in result { trace.stand == stand and trace.turn == turn }
    }
  }

  claim every later in 0..result.size {
    every earlier in 0..later {
      comes_before(result[earlier], result[later].stand, result[later].turn)
    }
  }

  var traces = List<Trace>()
  for stand in 0..mill.stands.size {
    for turn in 0..mill.stands[stand].stays.size { traces.push(trace_of(mill, stand, turn: turn)) }
  }

  traces
}

spec fn comes_before(trace: Trace, stand: Int, turn: Int) -> Bool {
  trace.stand < stand or (trace.stand == stand and trace.turn < turn)
}

fn first_entry(stay: Stay) -> Size { stay.arrived.ceil_div(ticks_an_entry) }

pub fn trace_of(mill: Mill, stand: Size, turn: Size = 0) -> Trace {
  require stand < mill.stands.size and turn < mill.stands[stand].stays.size
  claim (result.stand, result.turn) == (stand, turn)
  claim identical(result.stay, mill.stands[stand].stays[turn])

  // The readings cover just the entries from the wheel's arrival until it's signed.
  spec from = (result.stay.arrived + 4) / 5
  spec to = if result.stay.signing is some(signing) { signing.tick / 5 + 1 } else { mill.log.size }
  claim result.readings.size == to - from + if result.stay.is_signed() { 1 } else { 0 }

  // Each reading is of this wheel, and has the lamp's rate just when the lamp was at this stand.
  claim every index in from..to {
    (entry, reading) = (mill.log[index], result.readings[index - from])
    reading.speed == entry.speeds[stand]
      and (reading.posted_rpm, reading.spokes)
        == (result.stay.wheel.posted_rpm, result.stay.wheel.spokes)
      and every rate: Rate {
        (reading.rate == rate) == (entry.lamp == Lamp { stand, rate })
      }
  }

  // A signed wheel's last reading has the speed that it was judged on, and the rate just then.
  claim if result.stay.signing is some(signing) {
    judged = result.stay.wheel
    result.readings[to - from] == Reading {
      posted_rpm: judged.posted_rpm,
      spokes: judged.spokes,
      speed: judged.speed,
      rate: signing.rate,
    }
  }

  stay = mill.stands[stand].stays[turn]
  last_tick = stay.signing?.tick else mill.ticks
  var readings = mill.log[first_entry(stay)..last_tick / ticks_an_entry + 1].map(entry => {
    rate: Rate? = if entry.lamp is some(lamp) and lamp.stand == stand { lamp.rate } else { none }
    reading_of(stay.wheel, entry.speeds[stand], rate)
  })

  if stay.signing is some(signing) {
    readings.push(reading_of(stay.wheel, stay.wheel.speed, signing.rate))
  }

  last_turning = if stay.fell is some(tick) { tick - 1 } else { last_tick }
  faults = mill.faults.filter(it => it.stand == stand and stay.arrived <= it.tick() <= last_turning)
  Trace { stand, turn, name: mill.name_of(stand, turn), stay, readings, faults }
}

fn reading_of(wheel: Wheel, speed: Speed, rate: Rate?) -> Reading {
  Reading { posted_rpm: wheel.posted_rpm, spokes: wheel.spokes, speed, rate }
}

// When a reading was taken.
pub fn Trace.tick_of(self, index: Int) -> Int {
  logged = (first_entry(@stay) + index) * ticks_an_entry
  min(logged, @stay.signing?.tick else logged)
}

// Each entry stands for the time since the one before. So one that was logged just as the wheel
// arrived doesn't count, and nor does a signing, which takes no time.
fn Trace.timed_readings(self) -> [Reading] {
  first = if @stay.arrived % ticks_an_entry == 0 { 1 } else { 0 }
  @readings[first..@readings.size - if @stay.is_signed() { 1 } else { 0 }]
}

fn Trace.readings_watched(self) -> Int { @timed_readings().count(it => it.sighting() is not none) }

fn Trace.readings_fooled(self) -> Int {
  @timed_readings().count(it => it.story() == :false_standstill)
}

// A part of a second is rounded up, so add up the readings first.
fn seconds_in(readings: Int) -> Int { readings.ceil_div(entries_a_second) }

pub fn Trace.seconds_watched(self) -> Int { seconds_in(@readings_watched()) }

pub fn Trace.seconds_fooled(self) -> Int { seconds_in(@readings_fooled()) }

pub fn total_seconds_watched(traces: [Trace]) -> Int {
  seconds_in(traces.sum(it => it.readings_watched()))
}

pub fn total_seconds_fooled(traces: [Trace]) -> Int {
  seconds_in(traces.sum(it => it.readings_fooled()))
}

// Each unbroken run of the readings that meet a test.
pub fn Trace.spans_when(self, holds: fn(Reading) -> Bool) -> List<Span> {
  var spans = List<Span>()
  for index, reading in @readings {
    if not holds(reading) { continue }
    if spans.last()?.last == index - 1 {
      spans[spans.size - 1].last = index
    } else {
      spans.push(Span { first: index, last: index })
    }
  }

  spans
}

pub fn Trace.visits(self) -> List<Span> { @spans_when(it => it.sighting() is not none) }

pub fn Trace.false_standstills(self) -> List<Span> {
  @spans_when(it => it.story() == :false_standstill)
}

// The signing, or else the middle of the longest false standstill or of the longest visit, or else
// the whistle.
pub fn Trace.most_telling(self) -> Int {
  if @stay.is_signed() { return @readings.size - 1 }
  spans = if @false_standstills().is_empty() { @visits() } else { @false_standstills() }
  longest = spans.max_by(span => span.last - span.first) else return @readings.size - 1
  (longest.first + longest.last) / 2
}
