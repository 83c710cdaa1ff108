// The dial and the brake move only when the player reaches for them.
import test_tabs { BrowserTab, css, open_blank_tab, wait }
import ./playing { text_of }

with test_tabs

fn open_on(width: Int, height: Int, is_touch: Bool) -> BrowserTab {
  tab = open_blank_tab()
  if is_touch { tab.add_touch_screen() }
  tab.resize(width, height)
  tab.set_frame_rate(5)
  tab.visit("/")
  tab
}

// A place in the window.
data Spot { x: F64, y: F64 }

// The spot that's so far along a control, and halfway down it.
fn spot_on(tab: BrowserTab, target: Str, along: F64 = 0.5) -> Spot {
  box = tab.bounding_box(target)
  Spot { x: box.x + along * box.width, y: box.y + box.height / 2.0 }
}

// Presses whatever is at a spot.
fn press(tab: BrowserTab, spot: Spot, is_touch: Bool, held: Duration = 40ms) {
  top = css(if tab.count(css("dialog")) > 0 { "dialog" } else { "main" })
  box = tab.bounding_box(top)
  (x, y) = (spot.x - box.x, spot.y - box.y)
  if is_touch {
    tab.finger_down(top, x, y)
    wait(held)
    tab.finger_up()
  } else {
    tab.point_at(top, x, y)
    tab.pointer_down()
    wait(held)
    tab.pointer_up()
  }
}

// What the lamp's box and slider show, and then the brake's figure and slider.
fn settings(tab: BrowserTab) -> List<Text> {
  rates = ["Flashes a minute", "Lamp rate"].map(label => tab.value(label))
  rates + [text_of(tab, ".notches"), tab.value("Brake notches")]
}

const untouched: List<Text> = ["437", "437", "120", "120"]

test "a double tap on Back to work leaves the brake alone, and a later tap moves it" {
  set_time_limit(2m)
  tab = open_on(390, 664, true)
  for button in ["The full dozen", "Pause & help"] { tab.click(button) }
  spot = spot_on(tab, "Back to work")
  for _ in 0..2 {
    press(tab, spot, true)
    wait(160ms)
  }

  wait(840ms)
  expect tab.count(css("dialog")) == 0 and settings(tab) == untouched
  press(tab, spot, true)
  expect settings(tab) == ["437", "437", "152", "152"]
}

test "a double click on a shift leaves the dial and the brake alone, and a later click doesn't" {
  set_time_limit(2m)
  (width, height, title, along) =
    each((1366, 650, "Night shift", 0.2), (1280, 800, "The old lamp", 0.5))
  tab = open_on(width, height, false)
  spot = spot_on(tab, title, along: along)
  for _ in 0..2 {
    press(tab, spot, false)
    wait(160ms)
  }

  wait(200ms)
  expect tab.is_visible(title) and settings(tab) == untouched
  press(tab, spot, false)
  expect settings(tab) != untouched
}
