// Ways to find a wheel on a canvas and read its pixels, which the tests of the pictures share.
import math { tau }
import test_tabs { BrowserTab, TestColor, css, wait }

// A circle on a canvas that crosses each of a wheel's spokes. `scale` is how many pixels there are
// to each of the wheel's own units, in which its spokes show from 14 out to 59.
pub data Circle { canvas: Text, x: F64, y: F64, radius: F64, scale: F64 }

pub fn Circle.at(self, units: F64) -> Circle { Circle { ..self, radius: units * @scale } }

pub fn filling(tab: BrowserTab, selector: Str) -> Circle {
  size = tab.bounding_box(css(selector)).width
  Circle {
    canvas: css(selector),
    x: size / 2.0,
    y: size / 2.0,
    radius: size * 0.3,
    scale: size / 144.0,
  }
}

// The wheel that's drawn behind the button with that number.
pub fn on_the_floor(tab: BrowserTab, wheel: Int) -> Circle {
  (shop, bay) = (tab.bounding_box(css("#shop")), tab.bounding_box(css("#stand-{wheel - 1}")))
  scale = min(bay.width / 226.0, (bay.height - 46.0) / 188.0)
  (x, y) = (bay.x - shop.x + bay.width / 2.0, bay.y - shop.y + bay.height - 46.0 - 84.0 * scale)
  Circle { canvas: css("#shop"), x, y, radius: 40.0 * scale, scale }
}

// The color at an angle, which is in turns, clockwise from three o'clock.
pub fn Circle.color(self, tab: BrowserTab, turns: F64) -> TestColor {
  tab.color_at(@canvas, @x + @radius * (tau * turns).cos(), @y + @radius * (tau * turns).sin())
}

// The colors at even steps all the way round.
pub fn Circle.colors(self, tab: BrowserTab, steps: Size) -> List<TestColor> {
  List.filled_by(steps, step => @color(tab, F64(step) / F64(steps)))
}

// Where a canvas is clear, its dark panel shows through.
fn over_panel(level: F64, opacity: Int) -> F64 {
  (level * F64(opacity) + 27.0 * F64(255 - opacity)) / 255.0
}

// How bright a pixel looks, from 0 to 255.
pub fn brightness(color: TestColor) -> F64 {
  over_panel(0.21 * F64(color.r) + 0.72 * F64(color.g) + 0.07 * F64(color.b), color.a)
}

// A pixel's relative luminance, from 0 to 1, which is what a flash is measured in.
pub fn luminance(color: TestColor) -> F64 {
  [(0.2126, color.r), (0.7152, color.g), (0.0722, color.b)].sum(((weight, own)) => {
    level = over_panel(F64(own), color.a) / 255.0
    weight * if level <= 0.04045 { level / 12.92 } else { ((level + 0.055) / 1.055).pow(2.4) }
  })
}

expect luminance(TestColor { r: 0xf2, g: 0xc8, b: 0x79, a: 255 }).is_near(0.616, 0.001)

// Some levels of light, in each of a run of frames.
pub type Film = List<List<F64>>

pub fn sit_still(_frame: Int) {}

// Reads the levels now, and again after each of so many frames. `act` runs before each frame.
pub fn film(
  frames: Int,
  read_levels: fn() -> List<F64>,
  frame_ms: Int = 40,
  act: fn(Int) = sit_still,
) -> Film {
  var taken: Film = [read_levels()]
  for frame in 0..frames {
    act(frame)
    wait(1ms * frame_ms)
    taken.push(read_levels())
  }

  taken
}

// The luminance at so many even steps round each circle.
pub fn luminances(tab: BrowserTab, circles: [Circle], steps: Size) -> List<F64> {
  circles.flat_map(circle => circle.colors(tab, steps).map(luminance))
}

// How far the highest level is above the lowest.
pub fn spread(levels: [F64]) -> F64 {
  var low = levels[0], high = levels[0]
  for level in levels {
    low = min(low, level)
    high = max(high, level)
  }

  high - low
}

// The most that any one point changes.
pub fn widest_swing(frames: Film) -> F64 {
  var widest = 0.0
  for point in 0..frames[0].size { widest = max(widest, spread(frames.map(it => it[point]))) }
  widest
}

// How strongly so many spokes show, and how far they are through a gap.
pub data Pattern { strength: F64, phase: F64 }

// The levels are at even steps all the way round a wheel, and each of them is weighed.
pub fn pattern_in(levels: [F64], spokes: Int) -> Pattern {
  var x = 0.0, y = 0.0
  for step, level in levels {
    angle = tau * F64(step * spokes) / F64(levels.size)
    x += level * angle.cos()
    y += level * angle.sin()
  }

  Pattern { strength: x.hypot(y), phase: y.atan2(x) / tau }
}

// How many gaps the spokes have gone, by the shortest way. Backward is negative.
pub fn Pattern.gaps_since(self, was: Pattern) -> F64 {
  (@phase - was.phase + 0.5).floor_mod(1.0) - 0.5
}

// How fast the spokes in a film of one circle go round.
pub fn rpm_shown(frames: Film, spokes: Int, frame_ms: Int) -> F64 {
  var gaps = 0.0
  for frame in 2..frames.size {
    (was, now) = (change_in(frames, frame - 1), change_in(frames, frame))
    gaps += pattern_in(now, spokes).gaps_since(pattern_in(was, spokes))
  }

  60_000.0 * gaps / F64((frames.size - 2) * frame_ms * spokes)
}

// What changed in one frame, which leaves out the stand and the lamp's beam.
pub fn change_in(frames: Film, frame: Int) -> List<F64> {
  List.filled_by(frames[frame].size, point => frames[frame][point] - frames[frame - 1][point])
}

// The wall that's above and to the left of a wheel.
pub fn wall_color(tab: BrowserTab, wheel: Int) -> TestColor {
  circle = on_the_floor(tab, wheel)
  tab.color_at(circle.canvas, circle.x - 1.6 * circle.radius, circle.y - 1.6 * circle.radius)
}
