// Hurrying through a quiet spell, from the controls. Waits are in real time.
import test_tabs { BrowserTab, css, open_blank_tab, open_tab, role, wait }
import ./playing { clock_out, is_hurried, start_long_shift, text_of, time_left }

with test_tabs

// The apprentice's shift, with the lamp on a wheel that stands falsely still.
fn at_wheel_3() -> BrowserTab {
  tab = start_long_shift("The apprentice")
  tab.click("Wheel 3")
  tab.click("Chalk mark 600")
  tab
}

test "one press runs the clock four times as fast, another stops that, and the report keeps shift time" {
  set_time_limit(5m)
  tab = at_wheel_3()
  for (is_on, left) in [(true, "3:20"), (false, "3:10")] {
    tab.click("Hurry")
    wait(10s)
    expect is_hurried(tab) == is_on and time_left(tab) == left
    expect text_of(tab, ".seems") == "Seems to stand still"
  }

  clock_out(tab)
  expect tab.texts(css("tbody tr:has(.badge)"))[2] == "3 600 650 50 s Too fast"
}

test "a held H is one press, a pause or a question leaves Hurry as it was, and a new shift doesn't" {
  set_time_limit(5m)
  tab = at_wheel_3()
  tab.key_down("h")
  for _ in 0..5 {
    wait(1s)
    tab.key_repeat("h")
    expect is_hurried(tab)
  }

  tab.key_up("h")
  expect time_left(tab) == "3:40"
  for (question, answer) in [("Pause & help", "Back to work"), ("Clock out", "Keep working")] {
    tab.click(question)
    tab.press("h")
    wait(10s)
    tab.click(answer)
    expect is_hurried(tab) and time_left(tab) == "3:40"
  }

  for button in ["Pause & help", "Abandon shift", "Abandon it", "The full dozen"] {
    tab.click(button)
  }

  wait(1100ms)
  expect not is_hurried(tab) and time_left(tab) == "3:59"
}

test "H turns nothing on during a pause, and a held Enter is one press too" {
  set_time_limit(2m)
  tab = at_wheel_3()
  for key in ["p", "h", "p"] { tab.press(key) }
  expect not is_hurried(tab)
  tab.focus("Hurry")
  tab.key_down("enter")
  tab.key_repeat("enter")
  tab.key_up("enter")
  expect is_hurried(tab)
  tab.press("h")
  expect not is_hurried(tab)
}

test "the first screen and the report have no Hurry" {
  set_time_limit(2m)
  tab = open_tab("/")
  tab.press("h")
  expect not tab.is_visible("Hurry")
  tab.click("Night shift")
  expect tab.is_visible("Hurry") and not is_hurried(tab)
  clock_out(tab)
  expect not tab.is_visible("Hurry")
}

test "the clock and its buttons are in view, in one row and apart, on a phone or a desk" {
  set_time_limit(5m)
  tab = open_blank_tab()
  if each(false, true) { tab.add_touch_screen() }
  tab.visit("/")
  title = each("The full dozen", "Piecework")
  tab.click(title)
  tab.click("Hurry")
  for (width, height) in [
    (360, 660), (844, 390), (1280, 800), (320, 480), (620, 700), (641, 360), (667, 375), (760, 700),
  ] {
    tab.resize(width, height)
    boxes =
      [role(:timer), "Hurry", "Pause & help", "Clock out", "Mute"].map(it => tab.bounding_box(it))
    expect not tab.overflows_horizontally(css("html, .masthead"))
    for index, box in boxes {
      expect box.x >= 0.0 and box.x + box.width <= F64(width)
      expect box.y >= 0.0 and box.y + box.height <= 56.0
      expect not boxes[..index].any(other => other.overlaps(box))
    }

    if title == "Piecework" and (width, height) is (360, 660) | (844, 390) | (1280, 800) {
      sign_off = tab.bounding_box("Sign off")
      expect sign_off.y + sign_off.height <= F64(height)
    }
  }
}
