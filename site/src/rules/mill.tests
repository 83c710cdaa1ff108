import ./helpers { drag_at_stand_4, piecework, run_for, run_until, sign, sound }
import ./inspection
import ./review { traces_of }
import ./shifts { Shift }
import ./wheel { shake_percent }

// The first wheel runs 10 fast, and the second is sound until its belt slips.
fn small_mill() -> Mill {
  slip = Fault { second: 5, stand: 1, cause: :belt_slips, rpm: 50 }
  Mill([Wheel(720, 4, 10, 5), Wheel(600, 12, 0, 5)], [slip], 900, 20)
}

fn speeds(mill: Mill) -> List<Int> { mill.wheels().map(wheel => Int(wheel.speed)) }

test "a fault strikes its own wheel, once, at its own time" {
  var mill = small_mill()
  run_for(edit mill, 5)
  expect speeds(mill) == [730_000, 600_000]
  run_for(edit mill, 10)
  expect speeds(mill) == [730_000, 550_000]
}

test "a wheel at a false standstill fails, and a right one passes however it looks" {
  var mill = small_mill()
  mill.set_brake(130)
  mill.carry_lamp(1)
  mill.set_rate(600)
  run_for(edit mill, 20)
  expect mill.sighting(1).stands_still() and not mill.wheel(1).passes()
  expect mill.sighting(0).apparent_speed() == -30_000 and mill.wheel(0).passes()
  expect mill.passed() == 1
}

test "the lamp stays in the mill, and its rate stays on the dial" {
  var mill = small_mill()
  mill.carry_lamp(2)
  mill.carry_lamp(-1)
  mill.set_rate(901)
  expect mill.lamp == Lamp { stand: 0, rate: 900 }
  mill.set_rate(0)
  expect mill.lamp.rate == 300
}

test "clocking out dodges no faults, and the log says that nobody was watching" {
  var mill = small_mill()
  run_for(edit mill, 1)
  mill.clock_out()
  expect mill.passed() == 0
  expect mill.log.size == 81 and mill.log.count(entry => entry.lamp is not none) == 5
}

test "waving the lamp about changes no verdict" (moves: List<(Bool, Rate)>) {
  var watched = small_mill(), ignored = small_mill()
  for (is_second, rate) in moves {
    watched.carry_lamp(if is_second { 1 } else { 0 })
    watched.set_rate(rate)
    run_for(edit watched, 1)
  }

  watched.clock_out()
  ignored.clock_out()
  expect watched.wheels() == ignored.wheels()
}

test "a fault makes a noise at its own stand for six seconds" {
  var mill = small_mill()
  for second in 0..15 {
    expect mill.noise_at(0) is none
    expect (mill.noise_at(1) == Cause.belt_slips) == (5 <= second <= 10)
    run_for(edit mill, 1)
  }
}

test "a run stops as a bearing begins to groan, and next as a wheel falls" {
  wheels = List.filled_by(6, stand => if stand == 1 { Wheel(900, 10, 80, 3) } else { sound() })
  var mill = Mill(wheels, [drag_at_stand_4], 1200, 180)
  expect mill.run(9999) == [Trouble.noise(:bearing_drags)] and mill.ticks == 30 * ticks_a_second
  expect mill.run(4).is_empty() and mill.noise_at(3) == Cause.bearing_drags
  expect mill.run(9999) == [Trouble.fall] and mill.wheel(1).is_loose()
  expect mill.seconds_gone() == 119 and inspection.sheet(traces_of(mill))[1].fell == 119
  expect mill.run(9999).is_empty() and mill.is_over()
}

test "a reading of the shake doesn't stop a run" {
  var mill = piecework([sound(), Wheel(900, 10, 80, 3)])
  for (real_seconds, percent) in [(4, 0), (2, 16), (5, 33)] {
    expect mill.run(4 * real_seconds * ticks_a_second).is_empty()
    expect shake_percent(mill.shake_shown(1)) == percent
  }
}

test "a fault stops a run just if there's a turning wheel for it to strike" {
  // The next wheel comes at 0:30 exactly, or a tick too late to be struck.
  (late, troubles) = each((0, 1), (1, 0))
  var mill = piecework([], faults: [drag_at_stand_4])
  run_until(edit mill, 27, ticks: late)
  sign(edit mill, 3)
  expect mill.run(200).size == troubles

  var fallen = piecework([Wheel(900, 10, 100, 5)], faults: [
    Fault { second: 70, stand: 0, cause: :belt_slips, rpm: 40 },
  ])
  expect fallen.run(2000) == [Trouble.fall] and fallen.run(2000).is_empty()
}

test "troubles that come together are heard once each, even at the whistle" {
  doomed = Wheel(900, 10, 100, 4)
  var mill = Mill([doomed, sound(), doomed], [], 900, 100)
  expect mill.run(9999) == [Trouble.fall, Trouble.fall] and mill.run(1).is_empty()

  var last = Mill([sound()], [Fault { second: 5, stand: 0, cause: :belt_grips, rpm: 9 }], 900, 5)
  expect last.run(9999).size == 1 and last.is_over() and last.run(9999).is_empty()
}

type Move = carry(u8) | tune(Rate) | brake(u8) | sign_off

fn make(edit mill: Mill, move: Move) {
  match move {
    :carry(stand) => mill.carry_lamp(Int(stand) % mill.stands.size)
    :tune(rate) => mill.set_rate(rate)
    :brake(notches) => mill.set_brake(notches)
    :sign_off => mill.sign_off()
  }
}

// Ticks once, and counts the stands that now show a fall or a noise which they didn't before.
fn tick_and_watch(edit mill: Mill) -> Int {
  before = List.filled_by(mill.stands.size, it => (mill.wheel(it).is_loose(), mill.noise_at(it)))
  mill.tick()
  var news = 0
  for stand, (was_loose, noise) in before {
    has_fallen = mill.wheel(stand).is_loose() and not was_loose
    if has_fallen or (noise is none and mill.noise_at(stand) is not none) { news += 1 }
  }

  news
}

test "the same moves at the same times give the same shift, whether it's run or ticked" (
  shift: Shift,
  seed: u16,
  moves: List<(u8, Move)>,
) {
  set_time_limit(2m)
  var hurried = shift.deal(seed), steady = shift.deal(seed)
  for (pause, move) in moves {
    due = steady.ticks + 4 * Int(pause)
    while hurried.ticks < due and not hurried.is_over() {
      troubles = hurried.run(min(due - hurried.ticks, 4))
      while steady.ticks < hurried.ticks - 1 { expect tick_and_watch(edit steady) == 0 }
      expect tick_and_watch(edit steady) == troubles.size
    }

    make(edit hurried, move)
    make(edit steady, move)
  }

  expect hurried == steady
}
