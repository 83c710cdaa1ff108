import test_tabs { css, role, wait }
import ./playing { abandon_shift, clock_out, start_shift, text_of }

with test_tabs

test "the arrows carry the lamp, which stops at the walls" {
  tab = start_shift("Morning shift")
  for (key, wheel) in [
    ("up", 1), ("down", 4), ("left", 4), ("down", 4), ("right", 5), ("up", 2), ("right", 3),
    ("right", 3),
  ] {
    tab.press(key)
    expect text_of(tab, ".close-up h2") == "Wheel {wheel}"
  }
}

test "letters and digits work the dial and the brake" {
  tab = start_shift("The apprentice")
  for key in ["2", "shift+w", "shift+w", "shift+s", "w", "w", "s"] { tab.press(key) }
  for key in ["shift+a", "shift+a", "shift+d", "d", "d", "a"] { tab.press(key) }
  expect tab.value("Lamp rate") == "491" and tab.value("Brake notches") == "111"
}

test "at night the digits do nothing, until R opens the rate for typing" {
  tab = start_shift("Night shift")
  tab.press("4")
  expect tab.value("Lamp rate") == "437"
  for key in ["r", "8", "4", "0", "enter", "w"] { tab.press(key) }
  expect tab.value("Lamp rate") == "841"
}

test "a focused slider keeps the arrows" {
  tab = start_shift("The apprentice")
  tab.press_in("Brake notches", "right")
  expect text_of(tab, ".notches") == "121" and text_of(tab, ".close-up h2") == "Wheel 1"
}

test "a pause stops the clock and the keys, and the shift can be resumed or abandoned" {
  tab = start_shift("The apprentice")
  for key in ["p", "d"] { tab.press(key) }
  wait(2s)
  tab.press(each("p", "escape", "enter"))
  wait(1500ms)
  expect tab.texts(role(:timer)) == ["3:59"] and text_of(tab, ".notches") == "120"
  abandon_shift(tab)
  expect tab.count(css(".shift")) == 6
}

test "the keys do nothing once the shift is over" {
  tab = start_shift("The apprentice")
  clock_out(tab)
  tab.press("p")
  expect tab.is_visible("0 of 3 wheels passed") and tab.count(role(:dialog)) == 0
}

test "P pauses or resumes just once, however long it's held" {
  tab = start_shift("The apprentice")
  for dialogs in [1, 0] {
    tab.key_down("p")
    for _ in 0..3 {
      expect tab.count(role(:dialog)) == dialogs
      tab.key_repeat("p")
    }

    tab.key_up("p")
  }
}

test "a key resumes just if it would pause, with Caps Lock on or with Ctrl held" {
  tab = start_shift("The apprentice")
  for dialogs in [1, 0] {
    tab.key_down("P")  // `press` would add Shift.
    tab.key_up("P")
    expect tab.count(role(:dialog)) == dialogs
  }

  for (key, dialogs) in [("ctrl+p", 0), ("p", 1), ("ctrl+p", 1)] {
    tab.press(key)
    expect tab.count(role(:dialog)) == dialogs
  }
}
