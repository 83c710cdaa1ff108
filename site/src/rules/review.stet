// A finished shift, read back from its log: what the player saw, beside what was happening.
import ./mill { Fault, Lamp, Mill, entries_a_second }
import ./motion { looks_right }
import ./stand { Stay }
import ./strobe { Rate, Sighting, Speed, Spokes, one_rpm }
import ./wheel { PostedRpm, tolerance }

// One wheel at one moment. It has a rate only if the lamp was on it.
pub data Reading { posted_rpm: PostedRpm, spokes: Spokes, speed: Speed, rate: Rate? }

// How far a turning wheel is from its posted speed. One that has stopped has no drift to show.
pub fn Reading.error(self) -> Int {
  proved require not @is_loose()

  @speed - @posted_rpm * one_rpm
}

// No brake can stop a wheel, so one that has stopped is off its stand.
pub fn Reading.is_loose(self) -> Bool { @speed == 0 }

pub fn Reading.sighting(self) -> Sighting? {
  claim (result is none) == (@speed == 0 or @rate is none)
  claim if result is some(seen) {
    seen.speed == @speed and seen.spokes == @spokes and @rate == seen.rate
  }

  if @is_loose() { return none }
  Sighting { speed: @speed, spokes: @spokes, rate: try @rate }
}

// Whether the lamp would have held the wheel still at its posted speed.
pub fn Reading.is_tuned(self) -> Bool {
  rate = @rate else return false
  Sighting { speed: @posted_rpm * one_rpm, spokes: @spokes, rate }.stands_still()
}

// What the lamp was telling the player.
pub type Story = loose | unlit | false_standstill | mistuned | truthful | miscounted

pub fn Reading.story(self) -> Story {
  spec would_pass = (@posted_rpm - 3) * 1000 <= @speed <= (@posted_rpm + 3) * 1000
  spec stood_still = @rate is some(rate) and (@speed * @spokes) % (rate * 1000) == 0

  // A wheel that would have passed is never blamed for a false standstill.
  claim if would_pass { result != :false_standstill }

  // A failing wheel that was turning, and stood still under the lamp, always is.
  claim if not would_pass and @speed > 0 and stood_still { result == :false_standstill }

  // The player is told of one exactly when a failing wheel seemed within 3 rpm of still, and is
  // told that the lamp was right only when it showed the true error.
  spec seen = @sighting().map(it => it.apparent_speed())
  claim (result == :false_standstill)
    == (not would_pass and seen is some(speed) and speed.abs() <= 3000)
  claim if result == :truthful { seen is some(speed) and speed == @speed - @posted_rpm * 1000 }

  if @is_loose() { return :loose }
  sighting = @sighting() else return :unlit
  if looks_right(sighting) and @error().abs() > tolerance { return :false_standstill }
  if not @is_tuned() { return :mistuned }
  if sighting.apparent_speed() == @error() { :truthful } else { :miscounted }
}

// A run of readings, with both ends included.
pub data Span { first: Int, last: Int }

// One wheel's whole shift. Its `stay` has the wheel as the inspector found it.
pub data Trace { stay: Stay, readings: List<Reading>, faults: List<Fault> }

pub fn trace_of(mill: Mill, stand: Size) -> Trace {
  require stand < mill.stands.size
  claim identical(result.stay, mill.stands[stand].latest())
    and result.readings.size == mill.log.size

  // Each reading is of this wheel, and has the lamp's rate just when the lamp was at this stand.
  claim every index, entry in mill.log {
    reading = result.readings[index]
    reading.speed == entry.speeds[stand]
      and (reading.posted_rpm, reading.spokes)
        == (result.stay.wheel.posted_rpm, result.stay.wheel.spokes)
      and every rate: Rate {
        (reading.rate == rate) == (entry.lamp == Lamp { stand, rate })
      }
  }

  wheel = mill.wheel(stand)
  readings = mill.log.map(entry => Reading {
    posted_rpm: wheel.posted_rpm,
    spokes: wheel.spokes,
    speed: entry.speeds[stand],
    rate: if entry.lamp is some(lamp) and lamp.stand == stand { lamp.rate } else { none },
  })

  turning = readings.count(reading => not reading.is_loose())
  faults = mill.faults.filter(it => it.stand == stand and it.second * entries_a_second < turning)
  Trace { stay: mill.stands[stand].latest(), readings, faults }
}

// Each reading stands for the time since the one before, so the first doesn't count.
fn Trace.readings_watched(self) -> Int { @readings[1..].count(it => it.sighting() is not none) }

fn Trace.readings_fooled(self) -> Int {
  @readings[1..].count(it => it.story() == :false_standstill)
}

// A part of a second is rounded up, so add up the readings first.
fn seconds_in(readings: Int) -> Int { readings.ceil_div(entries_a_second) }

pub fn Trace.seconds_watched(self) -> Int { seconds_in(@readings_watched()) }

pub fn Trace.seconds_fooled(self) -> Int { seconds_in(@readings_fooled()) }

pub fn total_seconds_watched(traces: [Trace]) -> Int {
  seconds_in(traces.sum(it => it.readings_watched()))
}

pub fn total_seconds_fooled(traces: [Trace]) -> Int {
  seconds_in(traces.sum(it => it.readings_fooled()))
}

// Each unbroken run of the readings that meet a test.
pub fn Trace.spans_when(self, holds: fn(Reading) -> Bool) -> List<Span> {
  var spans = List<Span>()
  for index, reading in @readings {
    if not holds(reading) { continue }
    if spans.last()?.last == index - 1 {
      spans[spans.size - 1].last = index
    } else {
      spans.push(Span { first: index, last: index })
    }
  }

  spans
}

pub fn Trace.visits(self) -> List<Span> { @spans_when(it => it.sighting() is not none) }

pub fn Trace.false_standstills(self) -> List<Span> {
  @spans_when(it => it.story() == :false_standstill)
}

// The middle of the longest false standstill, or else of the longest visit, or else the whistle.
pub fn Trace.most_telling(self) -> Int {
  spans = if @false_standstills().is_empty() { @visits() } else { @false_standstills() }
  longest = spans.max_by(span => span.last - span.first) else return @readings.size - 1
  (longest.first + longest.last) / 2
}
