// Fast spokes are too faint to make any point flash, and can still be seen going the right way.
import test_tabs { BrowserTab, open_tab, wait }
import ../pixels {
  Circle, Film, change_in, filling, film, luminances, on_the_floor, pattern_in, rpm_shown, spread,
  widest_swing,
}
import ../playing {
  Dealt, abandon_shift, clock_out, peek_at_deal, spokes_a_minute, start_shift, watching,
}
import ../rules/chalk
import ../rules/shifts { Shift }

with test_tabs

fn spokes_shown(frames: Film) -> Int? {
  counts = List.filled_by(frames[0].size / 2, index => index + 1)
  counts.max_by(
    spokes => (1000.0 * pattern_in(change_in(frames, 1), spokes).strength).to_int_clamped()
  )
}

fn expect_faint(tab: BrowserTab, wheel: Circle, spokes: Int, rpm: F64, frame_rate: Size = 25) {
  frame_ms = 1000 / frame_rate

  // That's a little longer than the slowest fast spoke takes to go by.
  frames = 350.ceil_div(frame_ms)
  hub_to_rim = [15.0, 20.0, 28.0, 42.0, 50.0, 58.0].map(units => wheel.at(units))
  expect widest_swing(film(frames, () => luminances(tab, hub_to_rim, 7), frame_ms: frame_ms)) < 0.1

  halfway = film(frames, () => luminances(tab, [wheel.at(35.0)], 61), frame_ms: frame_ms)
  expect 0.04 <= widest_swing(halfway) < 0.1
  expect halfway.all(frame => spread(frame) >= 0.04)
  expect spokes_shown(halfway) == spokes
  expect rpm_shown(halfway, spokes, frame_ms).is_near(rpm, 0.02 * rpm.abs())
}

fn floor_or_close_up(tab: BrowserTab, wheel: Int) -> Circle {
  if each(true, false) { on_the_floor(tab, wheel) } else { filling(tab, "#close-up") }
}

test "five spokes a second are faint, on the floor, in the close-up and in the replay" {
  set_time_limit(3m)
  tab = watching(3, 900)
  expect_faint(tab, floor_or_close_up(tab, 3), 12, -25.0)
  clock_out(tab)
  wait(480ms)
  expect_faint(tab, filling(tab, ".seen canvas"), 12, -25.0)
}

test "just over three spokes a second are faint" {
  set_time_limit(3m)
  tab = watching(3, 761)
  expect_faint(tab, floor_or_close_up(tab, 3), 12, 15.8)
}

test "four spokes that race backward are faint, at any frame rate" {
  set_time_limit(3m)
  frame_rate = each(25, 60)
  tab = watching(1, 836, frame_rate: frame_rate)
  expect_faint(tab, floor_or_close_up(tab, 1), 4, -104.0, frame_rate: frame_rate)
}

test "spokes that a hurry makes fast are faint, and never seem to go the wrong way" {
  set_time_limit(10m)

  // At 900, four times the pace would be four fifths of a gap in each of 25 frames a second.
  (rate, frame_rate, rpm) = each((720, 25, -40.0), (900, 50, -100.0), (900, 25, -50.0))
  tab = watching(3, rate, frame_rate: frame_rate)
  tab.click("Hurry")
  wait(480ms)
  expect_faint(tab, floor_or_close_up(tab, 3), 12, rpm, frame_rate: frame_rate)
}

fn rpm_due(dealt: Dealt, rate: Int) -> F64 { F64(spokes_a_minute(dealt, rate)) / F64(dealt.spokes) }

test "any number of fast spokes are faint, wherever they're drawn, on a desk or on a phone" {
  set_time_limit(30m)
  tab = start_shift("Night shift")
  tab.set_reduced_motion(true)  // A shaking wheel's jiggle doesn't count.

  // The paces go from just over three spokes a second to ten, which is the most that there can be.
  paces = [190, -600, 400, -190, 600]
  for stand, dealt in peek_at_deal(tab) {
    tab.resize(if stand % 2 == 0 { 1280 } else { 360 }, 800)
    rates = List.filled_by(901, index => 300 + index)
    fast = rates.filter(rate => spokes_a_minute(dealt, rate).abs() > 180)
    rate = fast.min_by(it => (spokes_a_minute(dealt, it) - paces[stand % 5]).abs())
      else panic("some rate suits")
    tab.click("Wheel {stand + 1}")
    tab.type("Lamp rate", "{rate}")
    wait(480ms)
    expect_faint(tab, on_the_floor(tab, stand + 1), dealt.spokes, rpm_due(dealt, rate))
    expect_faint(tab, filling(tab, "#close-up"), dealt.spokes, rpm_due(dealt, rate))
    clock_out(tab)
    wait(480ms)
    expect_faint(tab, filling(tab, ".seen canvas"), dealt.spokes, rpm_due(dealt, rate))
    tab.click("Same wheels again")
  }
}

test "fast spokes are faint on the first screen" {
  set_time_limit(3m)
  tab = open_tab("/")
  tab.set_frame_rate(25)
  if each(false, true) {
    for button in ["The apprentice", "Hurry"] { tab.click(button) }
    abandon_shift(tab)
  }

  // It shows this deal, and tunes the lamp to each wheel's highest mark.
  shown = Shift.dozen.deal(7)
  var fast_wheels = 0
  for stand, wheel in shown.wheels() {
    dealt = Dealt { posted: wheel.posted_rpm, rpm: wheel.speed / 1000, spokes: wheel.spokes }
    rate =
      chalk.marks(wheel.posted_rpm, wheel.spokes, shown.top_rate).max() else panic("it has marks")
    if spokes_a_minute(dealt, rate).abs() <= 180 { continue }
    fast_wheels += 1
    tab.click("Wheel {stand + 1}")
    wait(480ms)
    expect_faint(tab, on_the_floor(tab, stand + 1), dealt.spokes, rpm_due(dealt, rate))
  }

  expect fast_wheels > 0
}
