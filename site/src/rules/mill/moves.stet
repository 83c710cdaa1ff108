// The player's moves, none of which takes any time.
part of mill

pub fn Mill.carry_lamp(edit self, stand: Int) {
  claim identical(self, Mill { ..old self, lamp: @lamp }) and @lamp.rate == old @lamp.rate
  claim @lamp.stand == if 0 <= stand < @stands.size { stand } else { old @lamp.stand }

  if 0 <= stand < @stands.size { @lamp.stand = stand }
}

// The dial stops at either end.
pub fn Mill.set_rate(edit self, rate: Int) {
  claim identical(self, Mill { ..old self, lamp: @lamp }) and @lamp.stand == old @lamp.stand
  claim @lamp.rate == if rate < 300 { 300 } else { min(rate, @top_rate) }

  @lamp.rate = rate.clamp(lowest_rate, @top_rate)
}

// The player can reach only the brake that's beside the lamp.
pub fn Mill.set_brake(edit self, notches: Int) {
  claim if old @lit_stand().is_empty() {
    identical(self, old self)
  } else {
    @lit_wheel().brake == notch_reached(old @lit_wheel(), notches)
  }

  // Nothing else changes, so a brake takes time to act.
  claim identical(self, Mill { ..old self, stands: @stands }) and @stands.size == old @stands.size
  claim @lit_wheel().speed == old @lit_wheel().speed
  claim @lit_wheel().shake == old @lit_wheel().shake
  claim @lit_stand().latest().shake_read == old @lit_stand().latest().shake_read
  claim @lit_stand().keeps_record(old @lit_stand())
  claim every stand in 0..@stands.size {
    stand == @lamp.stand or identical(@stands[stand], old @stands[stand])
  }

  @stands[@lamp.stand].set_brake(notches)
}

pub fn Mill.can_sign(self) -> Bool {
  claim result
    == (@is_piecework
      and @ticks < @seconds * ticks_a_second
      and @lit_stand().latest().signing is none
      and @lit_wheel().speed > 0)

  @is_piecework and not @is_over() and @lit_stand().is_turning()
}

// Sends the lit wheel to the inspector.
pub fn Mill.sign_off(edit self) {
  claim if not old @can_sign() { identical(self, old self) }

  // The wheel is put on record as it is at this instant, and nothing else changes.
  claim if old @can_sign() {
    identical(@lit_wheel(), old @lit_wheel())
      and @lit_stand().latest().signing == Signing { tick: @ticks, rate: @lamp.rate }
  }

  claim @lit_stand().keeps_record(old @lit_stand())
  claim @lit_stand().stays.size == old @lit_stand().stays.size
  claim identical(self, Mill { ..old self, stands: @stands }) and @stands.size == old @stands.size
  claim every stand in 0..@stands.size {
    stand == @lamp.stand or identical(@stands[stand], old @stands[stand])
  }

  if @can_sign() {
    @stands[@lamp.stand].sign_off(Signing { tick: @ticks, rate: @lamp.rate })
  }
}
