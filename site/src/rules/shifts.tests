import ./strobe { Sighting, one_rpm }
import ./wheel { neutral_brake, ticks_a_second, tolerance }

fn seen(rpm: Int, spokes: Spokes, rate: Rate) -> Int {
  Sighting { speed: rpm * one_rpm, spokes, rate }.apparent_speed()
}

test "no failing speed that a wheel can settle at looks right at all of its chalk marks" {
  top_rate = each(Shift.all).top_rate
  reach = most_drift_rpm + neutral_brake
  for posted_rpm in posted_speeds {
    for spokes in spoke_counts {
      marks = chalk.marks(posted_rpm, spokes, top_rate)
      for error in -reach..=reach {
        looks_right = marks.all(rate => seen(posted_rpm + error, spokes, rate).abs() <= tolerance)
        expect looks_right == (error.abs() <= 3)
      }
    }
  }
}

test "at the nearest false standstill, the next mark down shows which way to brake" {
  top_rate = each(Shift.all).top_rate
  for posted_rpm in posted_speeds {
    for spokes in spoke_counts {
      marks = chalk.marks(posted_rpm, spokes, top_rate)
      for index in 1..marks.size {
        error = marks[index] / spokes
        if error > most_drift_rpm { continue }
        expect seen(posted_rpm + error, spokes, marks[index - 1]) > 0
        expect seen(posted_rpm - error, spokes, marks[index - 1]) < 0
      }
    }
  }
}

test "a third of a shift's wheels start sound, and at least a third at a false standstill" {
  shift = each(Shift.morning, Shift.dozen, Shift.old_lamp, Shift.night)
  mill = shift.deal(each(0..20))
  traps = mill.wheels().count(wheel => {
    marks = chalk.marks(wheel.posted_rpm, wheel.spokes, mill.top_rate)
    not wheel.passes() and marks.any(rate => seen(wheel.speed / one_rpm, wheel.spokes, rate) == 0)
  })

  expect mill.stands.size == shift.wheels
  expect 3 * mill.passed() == shift.wheels and 3 * traps >= shift.wheels
}

test "a wheel's spokes don't give away whether it starts sound" {
  spokes = each(spoke_counts)
  dealt = List.filled_by(40, seed => seed).flat_map(seed => Shift.dozen.deal(seed).wheels())
  alike = dealt.filter(wheel => wheel.spokes == spokes)
  expect alike.any(wheel => wheel.passes()) and alike.any(wheel => not wheel.passes())
}

fn spend(edit mill: Mill, seconds: Int) {
  for _ in 0..seconds * ticks_a_second { mill.tick() }
}

// Finds the error that best explains what the lamp shows at each chalk mark.
fn judge_error(edit mill: Mill) -> Int {
  (posted_rpm, spokes) = (mill.lit_wheel().posted_rpm, mill.lit_wheel().spokes)
  var readings = List<(Rate, Int)>()
  for rate in chalk.marks(posted_rpm, spokes, mill.top_rate) {
    mill.set_rate(rate)
    readings.push((rate, mill.sighting(mill.lamp.stand).apparent_speed()))
  }

  guesses = List.filled_by(241, index => index - 120)
  guesses.min_by(error => {
    readings.sum(((rate, reading)) => (seen(posted_rpm + error, spokes, rate) - reading).abs())
  }) else panic("there are guesses")
}

test "a player who goes by the shake and the lamp, at ten seconds a wheel, saves them all" {
  shift = each(Shift.all)
  var mill = shift.deal(each(0..12))
  while not mill.is_over() {
    before = mill.wheels().map(wheel => wheel.shake)
    spend(edit mill, 1)
    stands = List.filled_by(shift.wheels, stand => stand)
    worsening = stands.filter(stand => mill.wheel(stand).shake > before[stand])
    worst = worsening.max_by(stand => mill.wheel(stand).shake) else continue
    mill.carry_lamp(worst)
    spend(edit mill, 8)
    error = judge_error(edit mill)
    mill.set_brake(mill.lit_wheel().brake + error)
    spend(edit mill, 1)
  }

  expect mill.passed() == shift.wheels
}
