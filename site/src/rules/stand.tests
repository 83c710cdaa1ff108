import ./helpers { drag_at_stand_4, piecework, run_until, sign, sound }
import ./mill { Mill }
import ./strobe { Sighting }
import ./wheel { shake_percent }

test "a signed stand is empty for three seconds, and then has a fresh wheel" {
  var mill = piecework([])
  mill.set_rate(777)
  mill.set_brake(60)
  run_until(edit mill, 10)
  mill.sign_off()
  signed = copy mill.lit_stand()
  run_until(edit mill, 12, ticks: 19)
  mill.set_brake(70)
  mill.sign_off()
  expect mill.lit_stand() == signed and signed.is_empty() and signed.wheel().shake > 0
  mill.tick()
  expect mill.lit_stand().stays.size == 2 and mill.lit_stand().stays[0] == signed.latest()
  expect mill.lit_wheel() == sound() and mill.lamp.rate == 777
}

test "a wheel that's signed at 4:57 or later has no successor" {
  var mill = piecework([])
  run_until(edit mill, 296, ticks: 19)
  sign(edit mill, 0)
  mill.tick()
  sign(edit mill, 1)
  run_until(edit mill, 300)
  sign(edit mill, 2)
  expect mill.stands.map(stand => Int(stand.stays.size)) == [2, 1, 1, 1, 1, 1]
  expect mill.stands.map(stand => stand.is_empty()) == [false, true, false, false, false, false]
}

test "a loose wheel can't be signed, and is never replaced" {
  var mill = piecework([Wheel(720, 12, 80, 3)])
  run_until(edit mill, 120)
  mill.sign_off()
  mill.clock_out()
  expect mill.lit_stand().stays.size == 1 and not mill.lit_stand().is_empty()
  expect mill.lit_stand().latest().pay() == -2
}

test "without queues, there's no signing" {
  var mill = Mill([sound()], [], 1000, 300)
  mill.sign_off()
  expect not mill.lit_stand().is_empty()
}

test "a fault and its noise go with the wheel that it struck, and miss an empty stand" {
  (signed_at, groans, pay) = each((29, 0, 1), (32, 40, -2))
  var mill = piecework([], faults: [drag_at_stand_4]), noisy_ticks = 0
  while not mill.is_over() {
    if mill.ticks == signed_at * ticks_a_second { sign(edit mill, 3) }
    if mill.noise_at(3) is not none { noisy_ticks += 1 }
    mill.tick()
  }

  [first, second] = mill.lit_stand().stays else panic("two wheels came")
  expect noisy_ticks == groans and first.pay() == pay
  expect second.arrived == (signed_at + 3) * ticks_a_second and second.wheel == sound()
}

test "a fault strikes a wheel that arrives at the same instant" {
  var mill = piecework([], faults: [drag_at_stand_4])
  run_until(edit mill, 27)
  sign(edit mill, 3)
  run_until(edit mill, 30)
  expect mill.noise_at(3) == Cause.bearing_drags
  run_until(edit mill, 45)
  expect mill.lit_wheel().speed == 860_000
}

test "another mark can't expose a false standstill once it's signed" {
  var mill = piecework([Wheel(720, 12, 80, 3)])
  mill.set_rate(960)
  mill.sign_off()
  mill.set_rate(864)
  expect mill.sighting(0).stands_still() and mill.lamp.rate == 864
  run_until(edit mill, 3)
  expect mill.sighting(0) == Sighting { speed: 900_000, spokes: 10, rate: 864 }
}

fn bar_at(edit mill: Mill, second: Int) -> Int {
  run_until(edit mill, second)
  shake_percent(mill.shake_shown(0))
}

test "in Piecework the shake is read every twenty seconds, and in other shifts all the time" {
  fast = Wheel(720, 12, 80, 3)
  var late = piecework([fast]), prompt = Mill([fast], [], 1200, 180)
  for (second, read_late, read_promptly) in [
    (19, 0, 15), (20, 16, 16), (21, 16, 17), (39, 16, 32), (41, 33, 34), (118, 84, 99),
  ] {
    expect (bar_at(edit late, second), bar_at(edit prompt, second)) == (read_late, read_promptly)
  }

  // The fall doesn't wait for the reading at 2:00.
  run_until(edit late, 119, ticks: 1)
  expect shake_percent(late.shake_shown(0)) == 100 and late.lit_wheel().is_loose()
}

test "no reading shows at an empty stand, and a new wheel shows none until the next" {
  var mill = piecework([Wheel(720, 12, 80, 3)])
  expect bar_at(edit mill, 38) == 16
  mill.sign_off()
  expect bar_at(edit mill, 38) == 0 and bar_at(edit mill, 41) == 0
  mill.set_brake(40)
  expect bar_at(edit mill, 59) == 0 and bar_at(edit mill, 60) == 15
}
