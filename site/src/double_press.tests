// The dial and the brake move only when the player reaches for them.
import test_tabs { BoundingBox, BrowserTab, css, open_blank_tab, wait }
import ./playing { abandoning, settings, start_shift, text_of }

with test_tabs

fn open_on(width: Int, height: Int, is_touch: Bool) -> BrowserTab {
  tab = open_blank_tab()
  if is_touch { tab.add_touch_screen() }
  tab.resize(width, height)
  tab.set_frame_rate(5)
  tab.visit("/")
  tab
}

// A place in the window.
data Spot { x: F64, y: F64 }

// The spot that's so far along a control, and halfway down it.
fn spot_on(tab: BrowserTab, target: Str, along: F64 = 0.5) -> Spot {
  box = tab.bounding_box(target)
  Spot { x: box.x + along * box.width, y: box.y + box.height / 2.0 }
}

// Presses whatever is at a spot, and slips sideways by so many pixels before letting go.
fn press(tab: BrowserTab, spot: Spot, is_touch: Bool, held: Duration = 40ms, slip: F64 = 0.0) {
  top = css(if tab.count(css("dialog")) > 0 { "dialog" } else { "main" })
  box = tab.bounding_box(top)
  (x, y) = (spot.x - box.x, spot.y - box.y)
  if is_touch {
    tab.finger_down(top, x, y)
    wait(held)
    if slip != 0.0 { tab.finger_move(top, x + slip, y) }
    tab.finger_up()
  } else {
    tab.point_at(top, x, y)
    tab.pointer_down()
    wait(held)
    if slip != 0.0 { tab.point_at(top, x + slip, y) }
    tab.pointer_up()
  }
}

const untouched: List<Text> = ["Wheel 1", "437", "437", "120", "120"]

test "a double tap on Back to work leaves the brake alone, and a later tap moves it" {
  set_time_limit(2m)
  tab = open_on(390, 664, true)
  for button in ["The full dozen", "Pause & help"] { tab.click(button) }
  spot = spot_on(tab, "Back to work")
  for _ in 0..2 {
    press(tab, spot, true)
    wait(160ms)
  }

  wait(840ms)
  expect tab.count(css("dialog")) == 0 and settings(tab) == untouched
  press(tab, spot, true)
  expect settings(tab) == ["Wheel 1", "437", "437", "152", "152"]
}

test "a double click on a shift leaves the dial and the brake alone, and a later click doesn't" {
  set_time_limit(2m)
  (width, height, title, along) =
    each((1366, 650, "Night shift", 0.2), (1280, 800, "The old lamp", 0.5))
  tab = open_on(width, height, false)
  spot = spot_on(tab, title, along: along)
  for _ in 0..2 {
    press(tab, spot, false)
    wait(160ms)
  }

  wait(200ms)
  expect tab.is_visible(title) and settings(tab) == untouched
  press(tab, spot, false)
  expect settings(tab) != untouched
}

test "once a shift is under way, both halves of a double click count" {
  tab = start_shift("The apprentice")
  wait(1s)
  tab.double_click("Tighten 10")
  expect text_of(tab, ".notches") == "140"
}

// The middle of the part that two boxes share.
fn shared_spot(a: BoundingBox, b: BoundingBox) -> Spot? {
  (left, right) = (max(a.x, b.x), min(a.x + a.width, b.x + b.width))
  (top, bottom) = (max(a.y, b.y), min(a.y + a.height, b.y + b.height))
  if right - left < 6.0 or bottom - top < 6.0 { return none }
  Spot { x: (left + right) / 2.0, y: (top + bottom) / 2.0 }
}

// The buttons that lead from a shift to each way of beginning or resuming one, and then that way.
const ways_in: List<List<Text>> = [
  ["Pause & help", "Back to work"],
  ["Clock out", "Keep working"],
  abandoning + ["The old lamp"],
  abandoning + ["Night shift"],
  ["Clock out", "Go to inspection", "Same wheels again"],
]

test "whichever control is under a way into a shift, a double press moves nothing, and keys work" {
  set_time_limit(15m)
  (width, height, is_touch) =
    each((360, 660, true), (844, 390, true), (620, 640, false), (1280, 720, false))
  tab = open_on(width, height, is_touch)
  tab.click("The old lamp")
  var tried = 0
  for way in ways_in {
    (steps, entry) = (way[..way.size - 1], way[way.size - 1])
    for button in steps { tab.click(button) }
    entry_box = tab.bounding_box(entry)
    tab.click(entry)
    controls = tab.bounding_boxes(css(".controls :is(input, button)"))
    for spot in controls.filter_map(control => shared_spot(control, entry_box)) {
      // The second press may slip, or come late and be held until the half second is over.
      for (gap, held, slip) in [(100ms, 40ms, 0.0), (440ms, 200ms, 0.0), (100ms, 40ms, -20.0)] {
        for button in steps { tab.click(button) }
        wait(600ms)
        press(tab, spot, is_touch)
        wait(gap)
        press(tab, spot, is_touch, held: held, slip: slip)
        expect settings(tab) == untouched
        tab.press("d")
        expect settings(tab) == ["Wheel 1", "437", "437", "121", "121"]
        tab.press("a")
        tried += 1
      }
    }
  }

  expect tried > 0
}

test "a double press beside the pause screen moves nothing, on any control" {
  set_time_limit(5m)
  is_touch = each(false, true)
  tab = open_on(1280, 800, is_touch)
  tab.click("The old lamp")
  for control in tab.bounding_boxes(css(".controls :is(input, button)")) {
    tab.press("p")
    wait(600ms)
    spot = Spot { x: control.x + 0.3 * control.width, y: control.y + control.height / 2.0 }
    for _ in 0..2 { press(tab, spot, is_touch) }
    expect tab.count(css("dialog")) == 0 and settings(tab) == untouched
  }
}
