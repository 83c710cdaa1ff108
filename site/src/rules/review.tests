import ./helpers { piecework, run_for, run_until, sign }
import ./wheel { ticks_a_second }

fn story_at(rpm: Int, rate: Rate?) -> Story {
  Reading { posted_rpm: 600, spokes: 12, speed: rpm * one_rpm, rate }.story()
}

test "each moment gets the right story" {
  expect story_at(0, 600) == :loose
  expect story_at(650, none) == :unlit
  expect story_at(650, 600) == :false_standstill and story_at(653, 600) == :false_standstill
  expect story_at(610, 610) == :false_standstill
  expect story_at(600, 610) == :mistuned
  expect story_at(603, 600) == :truthful and story_at(580, 600) == :truthful
  expect story_at(640, 600) == :miscounted and story_at(654, 600) == :miscounted
}

// Carries the lamp to a stand, sets its rate, and stays there.
fn pay_visit(edit mill: Mill, stand: Int, rate: Int, seconds: Int) {
  mill.carry_lamp(stand)
  mill.set_rate(rate)
  run_for(edit mill, seconds)
}

test "a trace has each visit and each false standstill of its own wheel" {
  var mill = Mill([Wheel(720, 4, 0, 1), Wheel(600, 12, 50, 1), Wheel(900, 6, 0, 1)], [], 900, 30)
  pay_visit(edit mill, 0, 720, 2)
  pay_visit(edit mill, 1, 600, 1)
  pay_visit(edit mill, 1, 900, 2)
  pay_visit(edit mill, 0, 720, 5)
  pay_visit(edit mill, 1, 600, 4)
  mill.clock_out()

  trace = trace_of(mill, 1)
  expect trace.visits() == [Span { first: 9, last: 20 }, Span { first: 41, last: 56 }]
  expect trace.false_standstills() == [Span { first: 9, last: 12 }, Span { first: 41, last: 56 }]
  expect trace.seconds_watched() == 7 and trace.seconds_fooled() == 5
  expect [0, 1, 2].map(stand => trace_of(mill, stand).most_telling()) == [30, 48, 120]
  expect trace_of(mill, 0).seconds_watched() == 7 and trace_of(mill, 0).seconds_fooled() == 0
}

test "a wheel that has fallen fools nobody, and suffers no more faults" {
  late = Fault { second: 110, stand: 0, cause: :belt_slips, rpm: 20 }
  var mill = Mill([Wheel(720, 18, 40, 5)], [late], 900, 120)
  pay_visit(edit mill, 0, 720, 120)
  trace = trace_of(mill, 0)
  expect trace.seconds_fooled() == 100 and trace.faults.is_empty()
}

test "the totals go by the clock, however the time is shared out" (visits: List<(u8, u8)>) {
  // At 600 flashes a minute, the first wheel is at a true standstill and the others at false ones.
  var mill = Mill([Wheel(600, 4, 0, 1), Wheel(600, 12, 50, 1), Wheel(600, 6, 100, 1)], [], 900, 60)
  mill.set_rate(600)
  var quarters_fooled = 0
  for (stand, quarters) in visits {
    mill.carry_lamp(stand % 3)
    arrival = mill.ticks
    for _ in 0..5 * (quarters % 8) { mill.tick() }
    if mill.lamp.stand > 0 { quarters_fooled += (mill.ticks - arrival) / 5 }
  }

  seconds_played = Int(mill.ticks).ceil_div(ticks_a_second)
  mill.clock_out()
  traces = [0, 1, 2].map(stand => trace_of(mill, stand))
  expect total_seconds_watched(traces) == seconds_played
  expect total_seconds_fooled(traces) == quarters_fooled.ceil_div(4)
}

test "a trace covers just its own wheel's time, and no time at an empty stand is watched" {
  var mill = piecework([Wheel(720, 12, 80, 3)])
  mill.set_rate(960)
  run_until(edit mill, 2, ticks: 2)
  mill.sign_off()
  run_until(edit mill, 5, ticks: 2)
  mill.sign_off()
  run_until(edit mill, 9)
  mill.clock_out()

  // Each has its first and last ticks, its number of readings, and the seconds watched and fooled.
  spans = traces_of(mill)[..3].map(it => {
    size = it.readings.size
    [it.tick_of(0), it.tick_of(size - 1), size, it.seconds_watched(), it.seconds_fooled()]
  })

  expect spans == [[0, 42, 10, 2, 2], [102, 102, 1, 0, 0], [165, 6000, 1168, 1, 0]]
  expect total_seconds_watched(traces_of(mill)) == 3
}

test "however wheels are signed, each has a chart of its own speeds" (moves: List<(u8, u8)>) {
  // Nothing brakes these, so a wheel's speed tells which one it is.
  queue = List.filled_by(10, turn => Wheel(600 + 100 * turn, 6, 0, 3))
  first = Wheel(2000, 8, 0, 3)
  var mill = Mill([first, first], [], 1000, 30, queues: [queue, queue]), quarters = 0
  for (stand, ticks) in moves {
    sign(edit mill, stand % 2)
    for _ in 0..ticks % 70 {
      if mill.is_over() { break }
      mill.tick()
      if mill.ticks % 5 == 0 and mill.lit_stand().is_turning() {
        if mill.lit_stand().latest().arrived < mill.ticks { quarters += 1 }
      }
    }
  }

  mill.clock_out()
  expect total_seconds_watched(traces_of(mill)) == quarters.ceil_div(4)
  for trace in traces_of(mill) {
    expect trace.readings.all(it => it.speed == 1000 * it.posted_rpm)
    expect 0 <= trace.tick_of(0) - trace.stay.arrived < 5
    expect trace.tick_of(trace.readings.size - 1) == (trace.stay.signing?.tick else 600)
  }
}
