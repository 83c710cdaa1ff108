// What a stand shows the player: its wheel's name, motion, shake and noise.
part of mill

const noise_seconds = 6

// The name on the plate of a stand's wheel. `turn` is how many came there before it.
pub fn Mill.name_of(self, stand: Size, turn: Size) -> Text {
  if @is_piecework { "{stand + 1}-{turn + 1}" } else { "{stand + 1}" }
}

pub fn Mill.name_at(self, stand: Size) -> Text { @name_of(stand, @stands[stand].stays.size - 1) }

// What the lamp shows of a wheel, at the rate that it's set to now. A signed wheel fades out as it
// was last seen, since another rate could show whether it passed.
pub fn Mill.sighting(self, stand: Size) -> Sighting {
  require stand < @stands.size

  stay = @stands[stand].latest()
  rate = stay.signing?.rate else @lamp.rate
  Sighting { speed: stay.wheel.speed, spokes: stay.wheel.spokes, rate }
}

// The shake that a stand's bar and its wheel's jiggle show.
pub fn Mill.shake_shown(self, stand: Size) -> Shake {
  require stand < @stands.size
  claim if not @is_piecework or @wheel(stand).is_loose() { result == @wheel(stand).shake }
  claim if @is_piecework and @stands[stand].is_turning() {
    result == @stands[stand].latest().shake_read
  }

  claim if @stands[stand].is_empty() { result == 0 }

  stay = @stands[stand].latest()
  if stay.is_signed() { return 0 }
  if @is_piecework and not stay.wheel.is_loose() { stay.shake_read } else { stay.wheel.shake }
}

// The fault that's making a noise at a stand, if any. It goes with the wheel that it struck.
pub fn Mill.noise_at(self, stand: Size) -> Cause? {
  require stand < @stands.size

  claim if @stands[stand].is_empty() { result is none }

  if not @stands[stand].is_turning() { return none }
  (now, arrived) = (@seconds_gone(), @stands[stand].latest().arrived)
  @faults.first_where(fault => {
    fault.stand == stand and fault.tick() >= arrived and 0 <= now - fault.second < noise_seconds
  })?.cause
}
