// These read the canvases' pixels, since no claim can say what's drawn.
import math { tau }
import test_tabs { BrowserTab, TestColor, css, wait }
import ./playing { fooled_by_wheel_3, start_shift }

with test_tabs

// A circle on a canvas that crosses each of a wheel's spokes.
data Circle { canvas: Text, x: F64, y: F64, radius: F64 }

fn filling(tab: BrowserTab, selector: Str) -> Circle {
  size = tab.bounding_box(css(selector)).width
  Circle { canvas: css(selector), x: size / 2.0, y: size / 2.0, radius: size * 0.3 }
}

// One of the apprentice's three wheels.
fn on_the_floor(tab: BrowserTab, wheel: Int) -> Circle {
  shop = tab.bounding_box(css("#shop"))
  scale = shop.width / 3.0 / 226.0
  (x, y) = (shop.width * (F64(wheel) - 0.5) / 3.0, shop.height - 46.0 - 84.0 * scale)
  Circle { canvas: css("#shop"), x, y, radius: 40.0 * scale }
}

// The angle at which each spoke begins, in degrees clockwise, to within three.
fn spoke_angles(tab: BrowserTab, circle: Circle) -> List<Int> {
  is_bright = List.filled_by(120, step => {
    angle = tau * F64(step) / 120.0
    (x, y) = (circle.x + circle.radius * angle.cos(), circle.y + circle.radius * angle.sin())
    tab.color_at(circle.canvas, x, y).g > 160
  })

  steps = List.filled_by(120, step => step)
  steps.filter(step => is_bright[step] and not is_bright[(step + 119) % 120]).map(step => 3 * step)
}

// Counts the spokes, and measures how far they turn in a fifth of a second.
fn expect_motion(tab: BrowserTab, circle: Circle, spokes: Int, degrees: Int) {
  wait(600ms)
  before = spoke_angles(tab, circle)
  wait(200ms)
  after = spoke_angles(tab, circle)
  expect before.size == spokes and after.size == spokes
  if degrees == 0 { expect after == before }
  gap = 360 / spokes
  expect ((after[0] - before[0] - degrees + gap / 2).floor_mod(gap) - gap / 2).abs() <= 4
}

test "the spokes are drawn with the apparent motion, on the floor and in the close-up" {
  // Each rpm is 1.2 degrees in a fifth of a second.
  (wheel, mark, spokes, degrees) = each((1, 720, 4, 14), (3, 600, 12, 0), (3, 720, 12, -12))
  tab = start_shift("The apprentice")
  tab.click("Wheel {wheel}")
  tab.click("Chalk mark {mark}")
  expect_motion(tab, on_the_floor(tab, wheel), spokes, degrees)
  expect_motion(tab, filling(tab, "#close-up"), spokes, degrees)
  expect spoke_angles(tab, on_the_floor(tab, 2)).is_empty()
}

test "in the replay, the wheel stands still while the gauge shows its true drift" {
  tab = fooled_by_wheel_3()
  expect_motion(tab, filling(tab, ".seen canvas"), 12, 0)
  expect_motion(tab, filling(tab, ".truth canvas"), 1, 60)
}

// The wall that's above and to the left of a wheel.
fn wall_color(tab: BrowserTab, wheel: Int) -> TestColor {
  circle = on_the_floor(tab, wheel)
  tab.color_at(circle.canvas, circle.x - 1.6 * circle.radius, circle.y - 1.6 * circle.radius)
}

test "the light is the same in every frame, whatever the lamp's rate" {
  tab = start_shift("The apprentice")
  wait(600ms)
  steady = wall_color(tab, 1)
  expect steady.r > wall_color(tab, 3).r + 30
  for rate in [300, 437, 900] {
    tab.type("Lamp rate", "{rate}")
    for _ in 0..12 {
      wait(40ms)
      expect wall_color(tab, 1) == steady
    }
  }
}

test "hurrying the lamp back and forth doesn't make the light jump" {
  tab = start_shift("The apprentice")
  wait(600ms)
  for key in ["right", "left", "right", "right", "left", "left"] {
    before = wall_color(tab, 1)
    tab.press(key)
    wait(40ms)
    expect (wall_color(tab, 1).r - before.r).abs() < 15
  }
}
