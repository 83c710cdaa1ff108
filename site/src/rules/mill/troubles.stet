// Running the mill until there's new trouble, so that a hurry never carries the player past any.
part of mill

// What the player hears: a wheel coming loose, or a fault's noise beginning.
pub type Trouble = fall | noise(Cause)

// Runs for so many ticks, but stops short at the whistle or at any new trouble, which it returns.
pub fn Mill.run(edit self, ticks: Size) -> List<Trouble> {
  // A run is just so many single ticks, so it makes no difference how a shift is cut into runs.
  claim old @ticks <= @ticks <= old @ticks + ticks
  claim identical(ticked(old self, @ticks - old @ticks), some(self))
  claim if result.is_empty() and not @is_over() { @ticks == old @ticks + ticks }

  // It never goes past a fall, or past a fault that strikes a turning wheel.
  claim every index, stand in @stands {
    if stand.wheel().is_loose() and not (old @stands)[index].wheel().is_loose() {
      stand.latest().fell == @ticks and result.has(:fall)
    }
  }

  claim every fault in @faults {
    if fault.tick() > old @ticks and @has_struck(fault) {
      fault.tick() == @ticks and not result.is_empty()
    }
  }

  // Nothing else is trouble.
  claim every trouble in result { @ticks > old @ticks and @is_news(trouble) }

  for _ in 0..ticks {
    invariant every index, stand in @stands {
      not stand.wheel().is_loose() or (old @stands)[index].wheel().is_loose()
    }

    invariant every fault in @faults { fault.tick() <= old @ticks or not @has_struck(fault) }

    if @is_over() { break }
    @tick()
    troubles = @new_troubles()
    if not troubles.is_empty() { return troubles }
  }

  []
}

fn Mill.new_troubles(self) -> List<Trouble> {
  claim every trouble in result { @is_news(trouble) }
  claim every stand in 0..@stands.size {
    if @new_trouble_at(stand) is some(trouble) { result.has(trouble) }
  }

  var troubles = List<Trouble>()
  for stand in 0..@stands.size {
    if @new_trouble_at(stand) is some(trouble) { troubles.push(trouble) }
  }

  troubles
}

// The trouble that has come to a stand at this very tick, if any.
fn Mill.new_trouble_at(self, stand: Size) -> Trouble? {
  require stand < @stands.size

  if @stands[stand].latest().fell == @ticks { return Trouble.fall }
  if not @stands[stand].is_turning() { return none }
  fault = try @faults.first_where(it => it.stand == stand and it.tick() == @ticks)
  Trouble.noise(fault.cause)
}

spec fn Mill.is_news(self, trouble: Trouble) -> Bool {
  match trouble {
    :fall => any stand in @stands { stand.latest().fell == @ticks }
    :noise(cause) => any fault in @faults {
      fault.cause == cause and fault.second * 20 == @ticks and @has_struck(fault)
    }
  }
}

// Whether a fault has come, and the wheel that's now on its stand was there and turning when it
// did.
spec fn Mill.has_struck(self, fault: Fault) -> Bool {
  if fault.stand >= @stands.size { return false }
  stay = @stands[fault.stand].latest()
  not stay.is_signed()
    and stay.arrived <= fault.second * 20 <= @ticks
    and if stay.fell is some(tick) { tick > fault.second * 20 }
}

// The mill after so many single ticks. This is none if one would panic or run out of memory.
spec fn ticked(mill: Mill, ticks: Int) -> Mill? {
  if ticks <= 0 { return mill }
  before = try ticked(mill, ticks - 1)
  if not (ticked_once(before) returns _) { return none }
  ticked_once(before)
}

// Only `ticked` calls this, but it can't be a spec function. `returns` asks whether real code comes
// back, and can't be asked of `tick` itself, since that edits its mill.
fn ticked_once(take mill: Mill) -> Mill {
  mill.tick()
  mill
}
