// What fits a window. test/words_fit.py does the same for the longest words and a larger font. A
// few screens take minutes to reach, so notices.tests and pay.tests measure those while they're
// there.
import test_tabs { css, open_blank_tab, open_tab, role }
import ./playing { clock_out, doom_wheel_1, sheet_rows, start_long_shift, start_shift }
import ./rules/shifts { Shift }

with test_tabs

test "on a phone, every wheel and the brake fit on one screen, and no screen is too wide" {
  tab = open_tab("/")
  (width, height) = each((360, 660), (844, 390))
  tab.resize(width, height)
  expect not tab.overflows_horizontally(css("html"))
  tab.click(each("The apprentice", "The old lamp"))
  brake = tab.bounding_box("Tighten 10")
  expect tab.bounding_box(role(:timer)).y >= 0.0 and brake.y + brake.height <= F64(height)
  expect not tab.overflows_horizontally(css("html"))
  clock_out(tab)
  expect not tab.overflows_horizontally(css("html, .findings"))
}

test "at any width from 320 pixels, each shake bar stays on its plate" {
  set_time_limit(3m)
  tab = start_long_shift("The full dozen")
  height = each(375, 800)
  for width in 320..=1280 by 16 {
    tab.resize(width, height)
    for stand in 0..12 {
      plate = tab.bounding_box(css("#plate-{stand}"))
      bar = tab.bounding_box(css("#plate-{stand} .shake"))
      expect bar.y + bar.height < plate.y + plate.height
    }
  }
}

test "the clock and its buttons are in view, in one row and apart, on a phone or a desk" {
  set_time_limit(5m)
  tab = open_blank_tab()
  if each(false, true) { tab.add_touch_screen() }
  tab.visit("/")
  title = each("The full dozen", "Piecework")
  tab.click(title)
  tab.click("Hurry")
  for (width, height) in [
    (360, 660), (844, 390), (1280, 800), (320, 480), (620, 700), (641, 360), (667, 375), (760, 700),
  ] {
    tab.resize(width, height)
    boxes =
      [role(:timer), "Hurry", "Pause & help", "Clock out", "Mute"].map(it => tab.bounding_box(it))
    expect not tab.overflows_horizontally(css("html, .masthead"))
    for index, box in boxes {
      expect box.x >= 0.0 and box.x + box.width <= F64(width)
      expect box.y >= 0.0 and box.y + box.height <= 56.0
      expect not boxes[..index].any(other => other.overlaps(box))
    }

    if title == "Piecework" and (width, height) is (360, 660) | (844, 390) | (1280, 800) {
      sign_off = tab.bounding_box("Sign off")
      expect sign_off.y + sign_off.height <= F64(height)
    }
  }
}

test "Piecework's controls fit a phone, upright or on its side, and a small laptop" {
  set_time_limit(2m)
  tab = start_shift("Piecework")
  for (width, height) in [
    (360, 660), (390, 844), (844, 390), (740, 360), (1280, 720), (1280, 800),
  ] {
    tab.resize(width, height)
    (button, panel) = (tab.bounding_box("Sign off"), tab.bounding_box(css(".controls")))
    expect tab.bounding_box(role(:timer)).y >= 0.0 and not tab.overflows_horizontally(css("html"))
    expect button.y + button.height <= min(F64(height), panel.y + panel.height)
  }
}

test "on a phone, every shift's help opens at its top, with its buttons in view" {
  set_time_limit(3m)
  tab = start_shift(Shift.all[each(0..Shift.all.size)].title)
  tab.resize(360, 660)
  tab.click("Pause & help")
  expect tab.bounding_box(css(".handbook h2")).y > 0.0
  expect tab.bounding_box("Back to work").y < 620.0
}

test "a dozen wheels' sheet fits a desk" {
  set_time_limit(2m)
  tab = start_shift("The old lamp")
  tab.click("Tighten 10")
  clock_out(tab)
  expect not tab.overflows_horizontally(css(".findings"))
}

test "a loose wheel's row fits a desk and a phone" {
  set_time_limit(2m)
  tab = start_shift("Morning shift")
  _ = doom_wheel_1(tab)
  clock_out(tab)
  expect sheet_rows(tab)[0].contains("Fell at 1:44")
  for width in [1280, 360] {
    tab.resize(width, 800)
    expect not tab.overflows_horizontally(css("html, .findings"))
  }
}
