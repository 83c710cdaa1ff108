// The first wheel runs 10 fast, and the second is sound until its belt slips.
pub fn small_mill() -> Mill {
  slip = Fault { second: 5, stand: 1, cause: :belt_slips, rpm: 50 }
  Mill([Wheel(720, 4, 10, 5), Wheel(600, 12, 0, 5)], [slip], 900, 20)
}

pub fn run_for(edit mill: Mill, seconds: Int) {
  for _ in 0..seconds * ticks_a_second { mill.tick() }
}

fn speeds(mill: Mill) -> List<Int> { mill.wheels().map(wheel => Int(wheel.speed)) }

test "a fault strikes its own wheel, once, at its own time" {
  var mill = small_mill()
  run_for(edit mill, 5)
  expect speeds(mill) == [730_000, 600_000]
  run_for(edit mill, 10)
  expect speeds(mill) == [730_000, 550_000]
}

test "a wheel at a false standstill fails, and a right one passes however it looks" {
  var mill = small_mill()
  mill.set_brake(130)
  mill.carry_lamp(1)
  mill.set_rate(600)
  run_for(edit mill, 20)
  expect mill.sighting(1).stands_still() and not mill.wheel(1).passes()
  expect mill.sighting(0).apparent_speed() == -30_000 and mill.wheel(0).passes()
  expect mill.passed() == 1
}

test "the lamp stays in the mill, and its rate stays on the dial" {
  var mill = small_mill()
  mill.carry_lamp(2)
  mill.carry_lamp(-1)
  mill.set_rate(901)
  expect mill.lamp == Lamp { stand: 0, rate: 900 }
  mill.set_rate(0)
  expect mill.lamp.rate == 300
}

test "clocking out dodges no faults, and the log says that nobody was watching" {
  var mill = small_mill()
  run_for(edit mill, 1)
  mill.clock_out()
  expect mill.passed() == 0
  expect mill.log.size == 81 and mill.log.count(entry => entry.lamp is not none) == 5
}

test "waving the lamp about changes no verdict" (moves: List<(Bool, Rate)>) {
  var watched = small_mill(), ignored = small_mill()
  for (is_second, rate) in moves {
    watched.carry_lamp(if is_second { 1 } else { 0 })
    watched.set_rate(rate)
    run_for(edit watched, 1)
  }

  watched.clock_out()
  ignored.clock_out()
  expect watched.wheels() == ignored.wheels()
}

test "a fault makes a noise at its own stand for six seconds" {
  var mill = small_mill()
  for second in 0..15 {
    expect mill.noise_at(0) is none
    expect (mill.noise_at(1) == Cause.belt_slips) == (5 <= second <= 10)
    run_for(edit mill, 1)
  }
}
