import ./helpers { run_for, seen }
import ./strobe { one_rpm }
import ./wheel { neutral_brake, tolerance }

test "no failing speed that a wheel can settle at looks right at all of its chalk marks" {
  top_rate = each(Shift.all).top_rate
  reach = most_drift_rpm + neutral_brake
  for posted_rpm in posted_speeds {
    for spokes in spoke_counts {
      marks = chalk.marks(posted_rpm, spokes, top_rate)
      for error in -reach..=reach {
        looks_right = marks.all(rate => seen(posted_rpm + error, spokes, rate).abs() <= tolerance)
        expect looks_right == (error.abs() <= 3)
      }
    }
  }
}

test "at the nearest false standstill, the next mark down shows which way to brake" {
  top_rate = each(Shift.all).top_rate
  for posted_rpm in posted_speeds {
    for spokes in spoke_counts {
      marks = chalk.marks(posted_rpm, spokes, top_rate)
      for index in 1..marks.size {
        error = marks[index] / spokes
        if error > most_drift_rpm { continue }
        expect seen(posted_rpm + error, spokes, marks[index - 1]) > 0
        expect seen(posted_rpm - error, spokes, marks[index - 1]) < 0
      }
    }
  }
}

test "a third of a shift's wheels start sound, and at least a third at a false standstill" {
  shift = each(Shift.morning, Shift.dozen, Shift.old_lamp, Shift.night)
  mill = shift.deal(each(0..20))
  traps = mill.wheels().count(wheel => {
    marks = chalk.marks(wheel.posted_rpm, wheel.spokes, mill.top_rate)
    not wheel.passes() and marks.any(rate => seen(wheel.speed / one_rpm, wheel.spokes, rate) == 0)
  })

  expect mill.stands.size == shift.wheels
  expect 3 * mill.passed() == shift.wheels and 3 * traps >= shift.wheels
}

test "a wheel's spokes don't give away whether it starts sound" {
  spokes = each(spoke_counts)
  dealt = List.filled_by(40, seed => seed).flat_map(seed => Shift.dozen.deal(seed).wheels())
  alike = dealt.filter(wheel => wheel.spokes == spokes)
  expect alike.any(wheel => wheel.passes()) and alike.any(wheel => not wheel.passes())
}

// Finds the error that best explains what the lamp shows at each chalk mark.
fn judge_error(edit mill: Mill) -> Int {
  (posted_rpm, spokes) = (mill.lit_wheel().posted_rpm, mill.lit_wheel().spokes)
  var readings = List<(Rate, Int)>()
  for rate in chalk.marks(posted_rpm, spokes, mill.top_rate) {
    mill.set_rate(rate)
    readings.push((rate, mill.sighting(mill.lamp.stand).apparent_speed()))
  }

  guesses = List.filled_by(241, index => index - 120)
  guesses.min_by(error => {
    readings.sum(((rate, reading)) => (seen(posted_rpm + error, spokes, rate) - reading).abs())
  }) else panic("there are guesses")
}

test "a player who goes by the shake and the lamp, at ten seconds a wheel, saves them all" {
  shift = each(Shift.all)
  var mill = shift.deal(each(0..12))
  while not mill.is_over() {
    before = mill.wheels().map(wheel => wheel.shake)
    run_for(edit mill, 1)
    stands = List.filled_by(shift.wheels, stand => stand)
    worsening = stands.filter(stand => mill.wheel(stand).shake > before[stand])
    worst = worsening.max_by(stand => mill.wheel(stand).shake) else continue
    mill.carry_lamp(worst)
    run_for(edit mill, 8)
    error = judge_error(edit mill)
    mill.set_brake(mill.lit_wheel().brake + error)
    run_for(edit mill, 1)
  }

  expect mill.passed() == shift.wheels
}

test "in Piecework, a third arrive sound, a little off or at a false standstill, in no order" {
  mill = Shift.piecework.deal(each(0..5))
  kinds = mill.stands.flat_map(stand => stand.queue).map(wheel => {
    marks = chalk.marks(wheel.posted_rpm, wheel.spokes, 1000)
    if wheel.error() == 0 { return 0 }
    if 8 * one_rpm <= wheel.error().abs() <= 30 * one_rpm { return 1 }
    expect marks.any(rate => seen(wheel.speed / one_rpm, wheel.spokes, rate) == 0)
    2
  })

  // Each kind follows each about as often.
  pairs = List.filled_by(599, at => (kinds[at], kinds[at + 1]))
  for kind in 0..3 {
    expect 160 <= kinds.count(it => it == kind) <= 240
    for next in 0..3 { expect 40 <= pairs.count(pair => pair == (kind, next)) <= 95 }
  }

  expect mill.faults.size == 5 and Set.of(mill.faults.map(fault => fault.stand)).size == 5
  expect (mill.stands.size, mill.seconds, mill.top_rate) == (6, 300, 1000)
}

test "in Piecework, no plate gives away how its wheel is running" {
  dealt = List
    .filled_by(10, seed => Shift.piecework.deal(seed).stands)
    .flat_map(stands => { stands.flat_map(stand => stand.queue) })

  for plate in Set.of(dealt.map(wheel => (wheel.posted_rpm, wheel.spokes))) {
    alike = dealt.filter(wheel => (wheel.posted_rpm, wheel.spokes) == plate)
    expect alike.any(it => it.passes()) and alike.any(it => it.error().abs() > 30 * one_rpm)
  }
}

// Signs at these stands in turn, and gives each stand's wheels as they arrived.
fn arrivals(take mill: Mill, stands: [Int]) -> List<List<Wheel>> {
  var arrived = mill.wheels().map(wheel => List.filled(1, wheel))
  for stand in stands {
    mill.carry_lamp(stand)
    mill.sign_off()
    run_for(edit mill, 3)
    arrived[stand].push(mill.lit_wheel())
  }

  arrived
}

test "a seed gives each stand the same queue, however it's played" (seed: u16) {
  var late = Shift.piecework.deal(seed)
  run_for(edit late, 10)
  (first, second) =
    (arrivals(Shift.piecework.deal(seed), [0, 0, 0, 1, 1]), arrivals(late, [1, 1, 0, 0, 0]))

  // The first wheels have been shaking for longer, so this compares only plates and speeds.
  for stand in 0..2 {
    expect first[stand].map(it => (it.posted_rpm, it.spokes, it.speed))
      == second[stand].map(it => (it.posted_rpm, it.spokes, it.speed))
  }
}

test "the five older shifts are dealt as they were before Piecework" {
  sums = Shift.all[..5].map(shift => {
    mill = shift.deal(11)
    mill.wheels().sum(it => it.speed / one_rpm * it.spokes + it.posted_rpm)
      + mill.faults.sum(it => it.second * (it.stand + 1) + it.rpm * (Int(it.cause) + 1))
  })

  expect sums == [18210, 70755, 183183, 183762, 187043]
}
