// Ways to find a wheel on a canvas and read its pixels, which the tests of the pictures share.
import math { tau }
import test_tabs { BrowserTab, TestColor, css }

// A circle on a canvas that crosses each of a wheel's spokes.
pub data Circle { canvas: Text, x: F64, y: F64, radius: F64 }

pub fn filling(tab: BrowserTab, selector: Str) -> Circle {
  size = tab.bounding_box(css(selector)).width
  Circle { canvas: css(selector), x: size / 2.0, y: size / 2.0, radius: size * 0.3 }
}

// The wheel that's drawn behind the button with that number.
pub fn on_the_floor(tab: BrowserTab, wheel: Int) -> Circle {
  (shop, bay) = (tab.bounding_box(css("#shop")), tab.bounding_box(css("#stand-{wheel - 1}")))
  scale = min(bay.width / 226.0, (bay.height - 46.0) / 188.0)
  (x, y) = (bay.x - shop.x + bay.width / 2.0, bay.y - shop.y + bay.height - 46.0 - 84.0 * scale)
  Circle { canvas: css("#shop"), x, y, radius: 40.0 * scale }
}

// The color at an angle, which is in turns, clockwise from three o'clock.
pub fn Circle.color(self, tab: BrowserTab, turns: F64) -> TestColor {
  tab.color_at(@canvas, @x + @radius * (tau * turns).cos(), @y + @radius * (tau * turns).sin())
}

// The colors at even steps all the way round.
pub fn Circle.colors(self, tab: BrowserTab, steps: Size) -> List<TestColor> {
  List.filled_by(steps, step => @color(tab, F64(step) / F64(steps)))
}

// How bright a pixel looks, from 0 to 255. Where a canvas is clear, its dark panel shows through.
pub fn brightness(color: TestColor) -> F64 {
  own = 0.21 * F64(color.r) + 0.72 * F64(color.g) + 0.07 * F64(color.b)
  (own * F64(color.a) + 27.0 * F64(255 - color.a)) / 255.0
}

// How much light a pixel gives, from 0 to 1, which is what a flash is measured in.
pub fn luminance(color: TestColor) -> F64 { (brightness(color) / 255.0).pow(2.2) }
