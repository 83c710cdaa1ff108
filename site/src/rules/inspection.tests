import ../words
import ./mill { Mill }
import ./review { trace_of }

// The figure and the verdict of a wheel that the whistle catches a second after it was braked.
fn caught_settling(off_by_rpm: Int, notches: Int) -> Text {
  var mill = Mill([Wheel(720, 4, off_by_rpm, 1)], [], 900, 1)
  mill.set_brake(notches)
  mill.clock_out()
  row = sheet([trace_of(mill, 0)])[0]
  "{words.rpm(row.speed)} {row.verdict.label}"
}

test "a wheel that fails by a hair isn't shown at a passing speed" {
  expect caught_settling(10, 127) == "723.1 Too fast"
  expect caught_settling(-10, 113) == "716.9 Too slow"
}

test "a wheel that passes by a hair isn't shown at a failing speed" {
  expect caught_settling(0, 117) == "723 Passed" and caught_settling(0, 123) == "717 Passed"
}

test "a loose wheel's row has the second in which it fell, though the log catches it in the next" {
  // The first falls at 1:59.05, and the last at 1:59.95.
  var mill = Mill([Wheel(720, 6, 80, 3), Wheel(720, 6, 0, 3), Wheel(720, 6, 79, 3)], [], 900, 180)
  mill.clock_out()
  expect sheet([0, 1, 2].map(stand => trace_of(mill, stand))).map(row => row.fell)
    == [119, none, 119]
}
