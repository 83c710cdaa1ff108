import ../words
import ./helpers { drag_at_stand_4, piecework, run_until, sign }
import ./mill { Mill }
import ./review { trace_of, traces_of }

// The figure and the verdict of a wheel that the whistle catches a second after it was braked.
fn caught_settling(off_by_rpm: Int, notches: Int) -> Text {
  var mill = Mill([Wheel(720, 4, off_by_rpm, 1)], [], 900, 1)
  mill.set_brake(notches)
  mill.clock_out()
  row = sheet([trace_of(mill, 0)])[0]
  "{words.rpm(row.speed)} {row.verdict.label}"
}

test "a wheel that fails by a hair isn't shown at a passing speed" {
  expect caught_settling(10, 127) == "723.1 Too fast"
  expect caught_settling(-10, 113) == "716.9 Too slow"
}

test "a wheel that passes by a hair isn't shown at a failing speed" {
  expect caught_settling(0, 117) == "723 Passed" and caught_settling(0, 123) == "717 Passed"
}

test "a loose wheel's row has the second in which it fell, though the log catches it in the next" {
  // The first falls at 1:59.05, and the last at 1:59.95.
  var mill = Mill([Wheel(720, 6, 80, 3), Wheel(720, 6, 0, 3), Wheel(720, 6, 79, 3)], [], 900, 180)
  mill.clock_out()
  expect sheet(traces_of(mill)).map(row => row.fell) == [119, none, 119]
}

// The sheet's rows, once the player has clocked out.
fn rows_of(take mill: Mill) -> List<Text> {
  mill.clock_out()
  sheet(traces_of(mill)).map(row => {
    speed = if row.fell is some(second) { words.clock(second) } else { words.rpm(row.speed) }
    "{row.name} {speed} {row.verdict.label} {row.signed.map(words.clock) else "-"} {row.pay}"
  })
}

test "a true standstill earns a shilling, a false one costs two, and the unsigned pay nothing" {
  var mill = piecework([Wheel(720, 8, 12, 3), Wheel(720, 12, 80, 3)])
  run_until(edit mill, 2)
  mill.set_brake(132)
  run_until(edit mill, 5)
  mill.sign_off()
  run_until(edit mill, 10)
  mill.set_rate(960)
  sign(edit mill, 1)
  expect rows_of(mill) == [
    "1-1 720 Passed 0:05 1", "1-2 900 Passed - 0", "2-1 800 Too fast 0:10 -2", "2-2 900 Passed - 0",
    "3-1 900 Passed - 0", "4-1 900 Passed - 0", "5-1 900 Passed - 0", "6-1 900 Passed - 0",
  ]

  mill.clock_out()
  expect tally(sheet(traces_of(mill))) == Tally { pay: -1, signed: 2, passed: 1 }
  trace = trace_of(mill, 1)
  opening = trace.readings[trace.most_telling()]
  expect opening.story() == :false_standstill and opening.spokes == 12 and opening.speed == 800_000
}

test "a wheel is judged on its true speed at the instant that it's signed" {
  (notches, second, row) = each(
    (150, 0, "1-1 750 Too fast 0:00 -2"),
    (150, 1, "1-1 720.1 Passed 0:01 1"),
    (147, 5, "1-1 723 Passed 0:05 1"),
    (146, 5, "1-1 724 Too fast 0:05 -2"),
  )

  var mill = piecework([Wheel(720, 8, 30, 3)])
  mill.set_brake(notches)
  run_until(edit mill, second)
  mill.sign_off()
  expect rows_of(mill)[0] == row
}

test "a wheel that's left to fall costs two, and one that's only off speed at the whistle nothing" {
  var mill = piecework([Wheel(720, 12, 80, 3)])
  run_until(edit mill, 290)
  mill.carry_lamp(1)
  mill.set_brake(130)
  rows = rows_of(mill)
  expect rows.size == 6 and rows[..2] == ["1-1 1:59 Loose - -2", "2-1 890 Too slow - 0"]
  mill.clock_out()
  expect tally(sheet(traces_of(mill))) == Tally { pay: -2, signed: 0, passed: 0 }
}

test "a fault is on the row and the chart of the wheel that it struck, and no other" {
  (second, row, flags) =
    each((29, "4-1 900 Passed 0:29 1", 0), (32, "4-1 890.7 Too slow 0:32 -2", 1))
  var mill = piecework([], faults: [drag_at_stand_4])
  run_until(edit mill, second)
  sign(edit mill, 3)
  expect rows_of(mill)[3..5] == [row, "4-2 900 Passed - 0"]
  mill.clock_out()
  expect trace_of(mill, 3).faults.size == flags and trace_of(mill, 3, turn: 1).faults.is_empty()
}

test "signing every wheel as it arrives empties no queue, and fills the sheet in order" {
  var mill = piecework([])
  while not mill.is_over() {
    for stand in 0..6 { sign(edit mill, stand) }
    mill.tick()
  }

  rows = sheet(traces_of(mill))
  expect tally(rows) == Tally { pay: 600, signed: 600, passed: 600 }
  expect rows.map(row => row.name) == List.filled_by(600, at => "{at / 100 + 1}-{at % 100 + 1}")
}
