// The light is steady, and nothing blinks. These read every canvas in every frame.
import test_tabs { BrowserTab, becomes_true, css, wait }
import ../pixels { Circle, brightness, filling, film, on_the_floor, wall_color, widest_swing }
import ../playing { clock_out, fooled_by_wheel_3, shake_of, start_long_shift, start_shift, text_of }

with test_tabs

test "the light is the same in every frame, whatever the lamp's rate" {
  set_time_limit(3m)
  tab = start_shift("The apprentice")
  wait(600ms)
  steady = wall_color(tab, 1)
  expect steady.r > wall_color(tab, 3).r + 30
  for rate in [300, 437, 900] {
    tab.type("Lamp rate", "{rate}")
    for _ in 0..12 {
      wait(40ms)
      expect wall_color(tab, 1) == steady
    }
  }
}

// A place on a canvas.
data Pixel { canvas: Text, x: F64, y: F64 }

// Points that spread evenly over a unit square. Rows and columns could all miss one part of a
// stand.
fn scattered(index: Int) -> (F64, F64) {
  ((0.5 + 0.754878 * F64(index)).floor_mod(1.0), (0.5 + 0.569840 * F64(index)).floor_mod(1.0))
}

fn scatter(tab: BrowserTab, selector: Str, count: Size) -> List<Pixel> {
  box = tab.bounding_box(css(selector))
  List.filled_by(count, index => {
    (across, down) = scattered(index)
    Pixel { canvas: css(selector), x: (box.width - 1.0) * across, y: (box.height - 1.0) * down }
  })
}

fn Pixel.level(self, tab: BrowserTab) -> F64 { brightness(tab.color_at(@canvas, @x, @y)) }

// The average brightness round a wheel, which doesn't depend on how far its spokes have turned.
fn average(tab: BrowserTab, circle: Circle) -> F64 { circle.colors(tab, 61).sum(brightness) / 61.0 }

fn swing_in_a_second(tab: BrowserTab, pixels: [Pixel]) -> F64 {
  widest_swing(film(25, () => pixels.map(pixel => pixel.level(tab))))
}

// A blur's streaks and a belt's flapping edge may change a pixel by this much, out of 255.
const shimmer = 20.0

test "all over the floor, nothing but the lit wheel's spokes does more than shimmer" {
  set_time_limit(5m)
  tab = start_shift("The full dozen")
  tab.click("Wheel 6")
  if each(false, true) {
    tab.click("Hurry")
    tab.set_reduced_motion(true)  // There's then time for some wheels to begin jiggling.
  }

  wait(600ms)
  lit = on_the_floor(tab, 6)
  pixels = scatter(tab, "#shop", 240)
  clear_of_spokes = pixels.filter(it => (it.x - lit.x).hypot(it.y - lit.y) > 1.6 * lit.radius)
  expect swing_in_a_second(tab, clear_of_spokes) <= shimmer
  expect swing_in_a_second(tab, pixels.filter(it => not clear_of_spokes.has(it))) > shimmer
}

test "between its streaks, each unlit wheel's blur is steady" {
  set_time_limit(2m)
  tab = start_shift("The full dozen")
  wait(600ms)
  pixels = List.filled_by(11, index => {
    wheel = on_the_floor(tab, index + 2)
    Pixel { canvas: wheel.canvas, x: wheel.x - wheel.radius * 30.5 / 40.0, y: wheel.y }
  })

  expect pixels.all(pixel => pixel.level(tab) > 70.0)
  expect swing_in_a_second(tab, pixels) <= 2.0
}

test "a wheel that stands still is the same in every frame, in the close-up and in the replay" {
  set_time_limit(3m)
  tab = start_shift("The apprentice")
  tab.click("Wheel 3")
  tab.click("Chalk mark 600")
  wait(600ms)
  expect swing_in_a_second(tab, scatter(tab, "#close-up", 40)) == 0.0
  clock_out(tab)
  wait(600ms)
  expect swing_in_a_second(tab, scatter(tab, ".seen canvas", 40)) == 0.0
}

test "a wheel whose spokes are moving is as bright in one frame as in the next" {
  set_time_limit(5m)
  tab = start_shift("The apprentice")

  // Wheel 1 creeps backward at the lamp's lowest rate, and runs forward at this high one.
  tab.type("Lamp rate", each("300", "837"))
  wait(600ms)
  circles = [on_the_floor(tab, 1), filling(tab, "#close-up")]
  expect widest_swing(film(9, () => circles.map(circle => average(tab, circle)))) <= 5.0
  clock_out(tab)
  wait(600ms)
  replayed = filling(tab, ".seen canvas")
  expect widest_swing(film(9, () => [average(tab, replayed)])) <= 5.0
}

test "in the report, the chart, the gauge and a replayed blur are steady" {
  set_time_limit(3m)
  tab = fooled_by_wheel_3()
  wait(600ms)
  expect swing_in_a_second(tab, scatter(tab, "#chart", 40)) == 0.0
  gauge = filling(tab, ".truth canvas")
  expect widest_swing(film(9, () => [average(tab, gauge)])) <= 5.0
  tab.click("Chart wheel 2")
  wait(600ms)
  expect swing_in_a_second(tab, scatter(tab, ".seen canvas", 20)) <= shimmer
}

// The average brightness of a square. Its middle and side are in a stand's units, from the axle.
fn patch(tab: BrowserTab, wheel: Circle, middle: (F64, F64), side: F64) -> F64 {
  unit = wheel.radius / 40.0
  levels = List.filled_by(60, index => {
    (across, down) = scattered(index)
    x = wheel.x + unit * (middle.0 + side * (across - 0.5))
    y = wheel.y + unit * (middle.1 + side * (down - 0.5))
    brightness(tab.color_at(wheel.canvas, x, y))
  })

  levels.sum() / 60.0
}

test "neither a fault's dust nor a wheel that's about to come loose blinks" {
  set_time_limit(5m)
  tab = start_long_shift("Morning shift")
  tab.type("Brake notches", "240")
  tab.click("Wheel 4")
  expect becomes_true(50s, () => tab.count(css(".noise")) == 1)
  tab.resize(1280, 800)
  wait(80ms)
  dusty =
    on_the_floor(tab, text_of(tab, ".noise + .plate b").to_int() else panic("it has a number"))
  cloud = if text_of(tab, ".noise") == "The belt squeals" { (16.0, -86.0) } else { (0.0, -24.0) }
  for _ in 0..2 {
    expect widest_swing(film(12, () => [patch(tab, dusty, cloud, 30.0)])) <= 10.0
    tab.click("Hurry")
  }

  tab.resize(320, 480)
  expect becomes_true(100s, () => shake_of(tab, 1) == "Shake 95%")
  tab.resize(1280, 800)
  wait(80ms)
  shaking = on_the_floor(tab, 1)
  expect widest_swing(film(25, () => [patch(tab, shaking, (0.0, 0.0), 160.0)])) <= 10.0
  tab.click("Hurry")
  expect widest_swing(film(12, () => [patch(tab, shaking, (0.0, 0.0), 160.0)])) <= 10.0
}
