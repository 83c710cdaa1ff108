import test_tabs { BrowserTab, TestColor, becomes_true, css, wait }
import ./playing { clock_out, fooled_by_wheel_3, start_long_shift, start_shift, text_of }

with test_tabs

const true_color = TestColor { r: 0x6f, g: 0xd3, b: 0xc7, a: 255 }
const seen_color = TestColor { r: 0xf2, g: 0xc8, b: 0x79, a: 255 }

// Where a second falls on a chart that shows the first ten.
fn x_of(tab: BrowserTab, second: F64) -> F64 {
  50.0 + (tab.bounding_box(css("#chart")).width - 66.0) * second / 10.0
}

// The color at a second and a speed, on a chart that reaches 60 rpm either way.
fn plotted(tab: BrowserTab, second: F64, rpm: F64) -> TestColor {
  height = tab.bounding_box(css("#chart")).height
  tab.color_at(css("#chart"), x_of(tab, second), height / 2.0 - (height - 52.0) * rpm / 120.0)
}

test "the chart plots the true drift and the seen one, and marks the false standstill" {
  set_time_limit(2m)
  tab = fooled_by_wheel_3()
  expect tab.is_visible("Wheel 3: what you saw, and what was true")
  expect text_of(tab, ".zooms [aria-pressed=true]") == "Visit at 0:00"
  wait(100ms)
  for second in [1.0, 6.0, 9.0] { expect plotted(tab, second, 50.0) == true_color }
  expect plotted(tab, 1.0, 0.0) == seen_color and plotted(tab, 6.0, -10.0) == seen_color
  expect plotted(tab, 6.0, 0.0) != seen_color and plotted(tab, 9.0, -10.0).a == 0

  (fooled, lit) = (plotted(tab, 1.0, -45.0), plotted(tab, 6.0, -45.0))
  expect fooled.r - fooled.g > 100 and 0 < lit.r - lit.g < 60
  expect text_of(tab, ".legend .visit") == "Visit: the lamp was on it"
}

test "the cursor follows the pointer, and stays on the chart" {
  set_time_limit(2m)
  tab = fooled_by_wheel_3()
  expect text_of(tab, ".scrubber b") == "0:02"
  tab.click("Whole shift")
  tab.type("Moment", "400")
  expect text_of(tab, ".scrubber b") == "1:40"
  tab.click("Visit at 0:00")
  expect text_of(tab, ".scrubber b") == "0:04"
  tab.point_at(css("#chart"), x_of(tab, 7.0), 100.0)
  expect tab.value("Moment") == "28"
  tab.pointer_down()
  tab.point_at(css("#chart"), 1100.0, 100.0)
  tab.pointer_up()
  expect text_of(tab, ".scrubber b") == "0:10"
}

test "a wheel that was never lit has a chart too, with no visits" {
  set_time_limit(2m)
  tab = fooled_by_wheel_3()
  tab.click("Visit at 0:00")
  tab.click("Chart wheel 2")
  expect tab.is_visible("Wheel 2: what you saw, and what was true")
  expect text_of(tab, ".zooms button") == "Whole shift" and text_of(tab, ".scrubber b") == "4:00"
}

test "the chart opens on the wheel that fooled the player longest" {
  tab = start_shift("The apprentice")
  for (wheel, rate, time) in [(1, 732, 1s), (1, 720, 2s), (2, 877, 2s)] {
    tab.click("Wheel {wheel}")
    tab.type("Lamp rate", "{rate}")
    wait(time)
  }

  clock_out(tab)
  expect tab.is_visible("Wheel 2: what you saw, and what was true")
}

test "a fault is flagged on its wheel's chart at the time that it was heard" {
  set_time_limit(3m)
  tab = start_long_shift("Morning shift")
  expect becomes_true(50s, () => tab.count(css(".noise")) == 1)
  wheel = text_of(tab, ".noise + .plate b")
  left = text_of(tab, "[role=timer]").strip_prefix("2:")?.to_int() else panic("it's too late")
  clock_out(tab)
  tab.resize(1280, 800)
  tab.click("Chart wheel {wheel}")
  tab.click("Whole shift")
  wait(100ms)
  expect tab.name_of(css("#chart")).ends_with(" at 0:{60 - left}.")

  // The flag's pole rises above the plot, and its label is to the right.
  x = 50.0 + (tab.bounding_box(css("#chart")).width - 66.0) * F64(60 - left) / 180.0
  expect tab.color_at(css("#chart"), x, 7.0).a > 0
  expect tab.color_at(css("#chart"), x - 3.0, 7.0).a == 0
}

test "a signed wheel's chart covers only its own time, marks the signing and opens there" {
  set_time_limit(3m)
  tab = start_long_shift("Piecework")
  wait(1040ms)
  tab.press("g")
  wait(3s)
  tab.type("Lamp rate", "777")
  wait(2920ms)
  tab.type("Lamp rate", "555")
  tab.press("g")
  clock_out(tab)
  tab.resize(1280, 800)
  tab.click("Chart wheel 1-2")
  wait(100ms)
  expect tab.is_visible("Wheel 1-2: what you saw, and what was true")
  expect tab.name_of(css("#chart")) == "A chart of apparent and true drift. Signed at 0:06."
  expect text_of(tab, ".scrubber b") == "0:06" and tab.has_text(css(".replay p"), "At 555 flashes")

  // The ring at the signing reaches past the end of the plot.
  box = tab.bounding_box(css("#chart"))
  margin = List.filled_by(
    80,
    at => tab.color_at(css("#chart"), box.width - 11.0, box.height * F64(at) / 80.0),
  )
  expect margin.has(true_color)

  tab.point_at(css("#chart"), 10.0, 100.0)
  expect text_of(tab, ".scrubber b") == "0:04"
  tab.point_at(css("#chart"), box.width / 2.0, 100.0)
  expect text_of(tab, ".scrubber b") == "0:05" and tab.has_text(css(".replay p"), "At 777 flashes")
  tab.point_at(css("#chart"), box.width - 5.0, 100.0)
  expect tab.has_text(css(".replay p"), "At 555 flashes")

  // The next wheel came after the player had gone home.
  tab.click("Chart wheel 1-3")
  expect text_of(tab, ".zooms button") == "Whole stay" and text_of(tab, ".scrubber b") == "5:00"
  tab.type("Moment", "0")
  expect text_of(tab, ".scrubber b") == "0:10" and text_of(tab, ".seen b") == "a blur"
}

test "a wheel that was signed the instant that it arrived has a chart too" {
  set_time_limit(2m)
  tab = start_shift("Piecework")
  tab.press("g")
  clock_out(tab)
  tab.click("Chart wheel 1-1")
  wait(100ms)
  box = tab.bounding_box(css("#chart"))
  beside_cursor = List.filled_by(80, at => {
    tab.color_at(css("#chart"), 50.0 + (box.width - 66.0) / 2.0 + 5.0, box.height * F64(at) / 80.0)
  })

  expect beside_cursor.has(true_color)
  on_cursor = List.filled_by(box.height.to_int_clamped(0, 520) / 2, at => {
    tab.color_at(css("#chart"), 50.0 + (box.width - 66.0) / 2.0, 2.0 * F64(at))
  })

  expect on_cursor.has(seen_color)
  for x in [10.0, box.width - 5.0] {
    tab.point_at(css("#chart"), x, 100.0)
    expect text_of(tab, ".scrubber b") == "0:00"
      and tab.has_text(css(".replay p"), "At 437 flashes")
  }
}
