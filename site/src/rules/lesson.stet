// What the foreman has to say to an apprentice. He can hear a wheel's true speed, and he goes by
// the state of the mill, so the apprentice may do things in any order.
import ./mill { Mill }
import ./review { Reading }
import ./wheel { neutral_brake }

pub type Advice =
  | tune(rate: Int)
  | follow_drift(is_fast: Bool)
  | doubt_standstill(is_fast: Bool)
  | ignore_drift(is_fast: Bool)
  | move_on(stand: Size)
  | clock_out

pub fn advice_for(mill: Mill) -> Advice {
  wheel = mill.lit_wheel()
  if wheel.passes() or wheel.is_loose() {
    next =
      mill.wheels().find_where(it => not it.passes() and not it.is_loose()) else return :clock_out
    return :move_on(next)
  }

  reading = Reading {
    posted_rpm: wheel.posted_rpm,
    spokes: wheel.spokes,
    speed: wheel.speed,
    rate: mill.lamp.rate,
  }

  if not reading.is_tuned() or not has_begun(mill) { return :tune(wheel.posted_rpm) }
  is_fast = wheel.error() > 0
  match reading.story() {
    :false_standstill => :doubt_standstill(is_fast)
    :truthful => :follow_drift(is_fast)
    else => :ignore_drift(is_fast)
  }
}

// Each lesson begins at the wheel's posted rate, which is where the last one springs its trap.
fn has_begun(mill: Mill) -> Bool {
  wheel = mill.lit_wheel()
  if wheel.brake != neutral_brake or mill.lamp.rate == wheel.posted_rpm { return true }
  mill.log.any(entry => {
    entry.lamp is some(lamp) and lamp.stand == mill.lamp.stand and lamp.rate == wheel.posted_rpm
  })
}
