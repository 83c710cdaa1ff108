fn running(off_by_rpm: DriftRpm) -> Wheel { Wheel(720, 6, off_by_rpm, 5) }

fn Wheel.run(edit self, seconds: Int) {
  for _ in 0..seconds * ticks_a_second { @tick() }
}

test "inspection allows three turns a minute either way" {
  expect running(3).passes() and running(-3).passes()
  expect not running(4).passes() and not running(-4).passes()
}

test "each notch of the brake takes off one turn a minute, after a moment" {
  var wheel = running(20)
  wheel.set_brake(135)
  expect wheel.speed == 740_000
  wheel.run(2)
  expect wheel.speed == 725_000
}

test "a brake stops at the ends of its travel" {
  var wheel = running(0)
  wheel.set_brake(-1)
  expect wheel.brake == 0
  wheel.set_brake(241)
  expect wheel.brake == 240
}

test "a belt slips at once, and a bearing drags little by little" {
  var belted = running(0), dragged = running(0)
  belted.suffer(:belt_slips, 50)
  dragged.suffer(:bearing_drags, 50)
  belted.run(3)
  dragged.run(3)
  expect belted.speed == 670_000
  expect 705_000 <= dragged.speed <= 706_000
  dragged.run(9)
  expect dragged.speed == 670_000
}

test "a wheel that's left off speed shakes loose, and no brake brings it back" {
  var wheel = running(40)
  wheel.run(99)
  expect shake_percent(wheel.shake) == 99 and not wheel.is_loose()
  wheel.run(1)
  expect wheel.is_loose()
  wheel.set_brake(160)
  wheel.run(5)
  expect wheel.speed == 0 and wheel.brake == 120
}

test "the shake dies away once the speed is mended" {
  var wheel = running(40)
  wheel.run(50)
  wheel.set_brake(160)
  wheel.run(14)
  expect wheel.shake == 0
}

test "the brake mends any run of faults" (faults: List<(Cause, FaultRpm)>) {
  var wheel = running(0)
  for (cause, rpm) in faults { wheel.suffer(cause, rpm) }
  wheel.run(25)
  wheel.set_brake(wheel.brake + wheel.error() / one_rpm)
  wheel.run(3)
  expect wheel.speed == 720_000
}
