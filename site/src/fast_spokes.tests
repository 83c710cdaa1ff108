// Passing spokes never make a point flash more than three times a second, and can still be seen.
import test_tabs { BrowserTab, css, open_tab, wait }
import ./pixels {
  Circle, Film, change_in, filling, film, luminance, luminances, on_the_floor, pattern_in,
  rpm_shown, spread, widest_swing,
}
import ./playing {
  Dealt, abandon_shift, about_to_collapse, clock_out, fooled_by_wheel_3, peek_at_deal,
  spokes_a_minute, start_shift,
}
import ./rules/chalk
import ./rules/helpers { flashes }
import ./rules/shifts { Shift }

with test_tabs

fn spokes_shown(frames: Film) -> Int? {
  counts = List.filled_by(frames[0].size / 2, index => index + 1)
  counts.max_by(
    spokes => (1000.0 * pattern_in(change_in(frames, 1), spokes).strength).to_int_clamped()
  )
}

fn expect_faint(tab: BrowserTab, wheel: Circle, spokes: Int, rpm: F64, frame_rate: Size = 25) {
  frame_ms = 1000 / frame_rate

  // That's a little longer than the slowest fast spoke takes to go by.
  frames = 350.ceil_div(frame_ms)
  hub_to_rim = [15.0, 20.0, 28.0, 42.0, 50.0, 58.0].map(units => wheel.at(units))
  expect widest_swing(film(frames, () => luminances(tab, hub_to_rim, 7), frame_ms: frame_ms)) < 0.1

  halfway = film(frames, () => luminances(tab, [wheel.at(35.0)], 61), frame_ms: frame_ms)
  expect 0.04 <= widest_swing(halfway) < 0.1
  expect halfway.all(frame => spread(frame) >= 0.04)
  expect spokes_shown(halfway) == spokes
  expect rpm_shown(halfway, spokes, frame_ms).is_near(rpm, 0.02 * rpm.abs())
}

// The apprentice's shift, just under half a second after the lamp was set.
fn watching(wheel: Int, rate: Int, frame_rate: Size = 25) -> BrowserTab {
  tab = start_shift("The apprentice")
  tab.set_frame_rate(frame_rate)
  tab.click("Wheel {wheel}")
  tab.type("Lamp rate", "{rate}")
  wait(480ms)
  tab
}

fn floor_or_close_up(tab: BrowserTab, wheel: Int) -> Circle {
  if each(true, false) { on_the_floor(tab, wheel) } else { filling(tab, "#close-up") }
}

test "five spokes a second are faint, on the floor, in the close-up and in the replay" {
  set_time_limit(3m)
  tab = watching(3, 900)
  expect_faint(tab, floor_or_close_up(tab, 3), 12, -25.0)
  clock_out(tab)
  wait(480ms)
  expect_faint(tab, filling(tab, ".seen canvas"), 12, -25.0)
}

test "just over three spokes a second are faint" {
  set_time_limit(3m)
  tab = watching(3, 761)
  expect_faint(tab, floor_or_close_up(tab, 3), 12, 15.8)
}

test "four spokes that race backward are faint, at any frame rate" {
  set_time_limit(3m)
  frame_rate = each(25, 60)
  tab = watching(1, 836, frame_rate: frame_rate)
  expect_faint(tab, floor_or_close_up(tab, 1), 4, -104.0, frame_rate: frame_rate)
}

test "spokes that a hurry makes fast are faint, and never seem to go the wrong way" {
  set_time_limit(10m)

  // At 900, four times the pace would be four fifths of a gap in each of 25 frames a second.
  (rate, frame_rate, rpm) = each((720, 25, -40.0), (900, 50, -100.0), (900, 25, -50.0))
  tab = watching(3, rate, frame_rate: frame_rate)
  tab.click("Hurry")
  wait(480ms)
  expect_faint(tab, floor_or_close_up(tab, 3), 12, rpm, frame_rate: frame_rate)
}

test "two spokes a second or fewer are bright and sharp, even just after fast ones" {
  set_time_limit(3m)

  // The last figure is the average light. A smear takes a little of it from spokes that creep.
  (mark, contrast, light) = each((600, 0.787, 0.179), (720, 0.685, 0.153))
  tab = watching(3, 900)
  tab.click("Chalk mark {mark}")
  wait(480ms)
  for wheel in [on_the_floor(tab, 3), filling(tab, "#close-up")] {
    levels = wheel.at(35.0).colors(tab, 199).map(luminance)
    expect spread(levels).is_near(contrast, 0.01) and (levels.sum() / 199.0).is_near(light, 0.005)
    expect levels.count(level => level > 0.45) >= 45 and levels.count(level => level < 0.03) >= 105
  }

  clock_out(tab)
  expect tab.has_text(css("tr", showing: "650"), "Too fast")
}

fn rpm_due(dealt: Dealt, rate: Int) -> F64 { F64(spokes_a_minute(dealt, rate)) / F64(dealt.spokes) }

test "any number of fast spokes are faint, wherever they're drawn, on a desk or on a phone" {
  set_time_limit(30m)
  tab = start_shift("Night shift")
  tab.set_reduced_motion(true)  // A shaking wheel's jiggle doesn't count.

  // The paces go from just over three spokes a second to ten, which is the most that there can be.
  paces = [190, -600, 400, -190, 600]
  for stand, dealt in peek_at_deal(tab) {
    tab.resize(if stand % 2 == 0 { 1280 } else { 360 }, 800)
    rates = List.filled_by(901, index => 300 + index)
    fast = rates.filter(rate => spokes_a_minute(dealt, rate).abs() > 180)
    rate = fast.min_by(it => (spokes_a_minute(dealt, it) - paces[stand % 5]).abs())
      else panic("some rate suits")
    tab.click("Wheel {stand + 1}")
    tab.type("Lamp rate", "{rate}")
    wait(480ms)
    expect_faint(tab, on_the_floor(tab, stand + 1), dealt.spokes, rpm_due(dealt, rate))
    expect_faint(tab, filling(tab, "#close-up"), dealt.spokes, rpm_due(dealt, rate))
    clock_out(tab)
    wait(480ms)
    expect_faint(tab, filling(tab, ".seen canvas"), dealt.spokes, rpm_due(dealt, rate))
    tab.click("Same wheels again")
  }
}

test "fast spokes are faint on the first screen" {
  set_time_limit(3m)
  tab = open_tab("/")
  tab.set_frame_rate(25)
  if each(false, true) {
    for button in ["The apprentice", "Hurry"] { tab.click(button) }
    abandon_shift(tab)
  }

  // It shows this deal, and tunes the lamp to each wheel's highest mark.
  shown = Shift.dozen.deal(7)
  var fast_wheels = 0
  for stand, wheel in shown.wheels() {
    dealt = Dealt { posted: wheel.posted_rpm, rpm: wheel.speed / 1000, spokes: wheel.spokes }
    rate =
      chalk.marks(wheel.posted_rpm, wheel.spokes, shown.top_rate).max() else panic("it has marks")
    if spokes_a_minute(dealt, rate).abs() <= 180 { continue }
    fast_wheels += 1
    tab.click("Wheel {stand + 1}")
    wait(480ms)
    expect_faint(tab, on_the_floor(tab, stand + 1), dealt.spokes, rpm_due(dealt, rate))
  }

  expect fast_wheels > 0
}

test "sharp spokes don't flash as a hurry takes hold, or as the dial jumps during one" {
  set_time_limit(10m)
  is_dial = each(false, true)
  tab = watching(3, if is_dial { 600 } else { 720 }, frame_rate: 50)
  if is_dial { tab.press("h") }
  circles = [filling(tab, "#close-up").at(35.0)]
  frames = film(72, () => luminances(tab, circles, 7), frame_ms: 20, act: frame => {
    if frame == 36 {
      if is_dial { tab.click("Chalk mark 900") } else { tab.press("h") }
    }
  })

  expect widest_swing(frames) > 0.1
  for point in 0..7 {
    levels = frames.map(it => it[point])
    if not is_dial { expect flashes(levels) > 0 }
    for start in 0..=levels.size - 50 { expect flashes(levels[start..start + 50]) <= 3 }
  }
}

// Whether the close-up's spokes have their full contrast. A smear takes a little of it.
fn is_sharp(tab: BrowserTab) -> Bool {
  spread(filling(tab, "#close-up").at(35.0).colors(tab, 61).map(luminance)) > 0.45
}

test "a second and a half after a sweep, spokes are sharp, and stay so at the next mark" {
  set_time_limit(3m)
  tab = watching(3, 300, frame_rate: 50)
  for _ in 0..50 {
    tab.press("shift+w")
    wait(40ms)
  }

  tab.click("Chalk mark 600")
  wait(1500ms)
  halfway = [filling(tab, "#close-up").at(35.0)]
  expect is_sharp(tab) and widest_swing(film(9, () => luminances(tab, halfway, 7))) == 0.0
  tab.click("Chalk mark 720")
  for _ in 0..6 {
    wait(200ms)
    expect is_sharp(tab)
  }

  wait(20ms)
  frames = film(17, () => luminances(tab, halfway, 61), frame_ms: 20)
  expect rpm_shown(frames, 12, 20).is_near(-10.0, 0.5)
}

test "a slow wheel's spokes stay sharp while it's trimmed to a stand" {
  set_time_limit(3m)
  tab = watching(1, 720, frame_rate: 50)
  wait(1520ms)
  for press in 0..16 {
    if press < 12 { tab.press("d") }
    wait(250ms)
    expect spread(filling(tab, "#close-up").at(20.0).colors(tab, 61).map(luminance)) > 0.45
  }

  expect tab.is_visible("Seems to stand still")
}

test "spokes don't blink as the replay goes to and fro over the end of a visit" {
  set_time_limit(3m)
  tab = fooled_by_wheel_3()
  wait(600ms)
  halfway = [filling(tab, ".seen canvas").at(35.0)]
  frames = film(25, () => luminances(tab, halfway, 31), act: frame => {
    tab.type("Moment", if frame % 4 < 2 { "38" } else { "4" })
  })

  expect widest_swing(frames) > 0.1
  for point in 0..31 { expect flashes(frames.map(it => it[point])) <= 3 }
}

type Clarity = sharp | soft | between

// How spokes look by the contrast round a circle that's two fifths of the way out.
fn clarity(tab: BrowserTab, wheel: Circle) -> Clarity {
  contrast = spread(wheel.at(28.0).colors(tab, 61).map(luminance))
  if contrast >= 0.45 { :sharp } else if contrast < 0.1 { :soft } else { :between }
}

test "when the lamp goes from one moving wheel to another, only the close-up is soft for a while" {
  set_time_limit(3m)
  tab = start_shift("The apprentice")
  for button in ["Wheel 3", "Chalk mark 720"] { tab.click(button) }
  wait(3s)
  tab.click("Wheel 1")
  for (time, close_up) in [(600ms, Clarity.soft), (1s, Clarity.sharp)] {
    wait(time)
    expect clarity(tab, on_the_floor(tab, 1)) == :sharp
    expect clarity(tab, filling(tab, "#close-up")) == close_up
  }
}

test "the replay's spokes are soft for a while if it comes straight back to a visit" {
  set_time_limit(3m)
  (away, at_first) = each((200ms, Clarity.soft), (2s, Clarity.sharp))
  tab = start_shift("The apprentice")
  for button in ["Wheel 3", "Chalk mark 600"] { tab.click(button) }
  wait(4s)
  clock_out(tab)
  for (moment, time) in [(4, 2s), (22, away), (4, 600ms)] {
    tab.type("Moment", "{moment}")
    wait(time)
  }

  expect clarity(tab, filling(tab, ".seen canvas")) == at_first
  wait(1s)
  expect clarity(tab, filling(tab, ".seen canvas")) == :sharp
}

test "a falling wheel's spokes don't flash as they sweep by" {
  set_time_limit(20m)
  tab = about_to_collapse()
  while tab.count(css(".lost")) < 3 { wait(40ms) }
  falling =
    List.filled_by(12, stand => stand).filter(it => tab.count(css("#stand-{it} .lost")) == 1)
  circles =
    falling.flat_map(stand => [25.0, 32.0, 39.0].map(it => on_the_floor(tab, stand + 1).at(it)))

  // For two thirds of a second, only spokes cross the points on either side of the axle.
  frames = film(16, () => luminances(tab, circles, 2))
  for point in 0..frames[0].size { expect flashes(frames.map(it => it[point])) < 2 }
}
