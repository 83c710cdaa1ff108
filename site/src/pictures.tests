// These read the canvases' pixels, since no claim can say what's drawn.
import test_tabs { BrowserTab, css, wait }
import ./pixels { Circle, Pattern, brightness, filling, on_the_floor, pattern_in }
import ./playing {
  Dealt, clock_out, fooled_by_wheel_3, peek_at_deal, peek_at_queue, spokes_a_minute, start_shift,
  text_of,
}

with test_tabs

// The angle at which each spoke begins, in degrees clockwise, to within three.
fn spoke_angles(tab: BrowserTab, circle: Circle) -> List<Int> {
  is_bright = circle.colors(tab, 120).map(color => color.g > 160)
  steps = List.filled_by(120, step => step)
  steps.filter(step => is_bright[step] and not is_bright[(step + 119) % 120]).map(step => 3 * step)
}

// Counts the spokes, and measures how far they turn in a fifth of a second.
fn expect_motion(tab: BrowserTab, circle: Circle, spokes: Int, degrees: Int) {
  wait(600ms)
  before = spoke_angles(tab, circle)
  wait(200ms)
  after = spoke_angles(tab, circle)
  expect before.size == spokes and after.size == spokes
  if degrees == 0 { expect after == before }
  gap = 360 / spokes
  expect ((after[0] - before[0] - degrees + gap / 2).floor_mod(gap) - gap / 2).abs() <= 4
}

test "the spokes are drawn with the apparent motion, on the floor and in the close-up" {
  set_time_limit(3m)

  // Each rpm is 1.2 degrees in a fifth of a second.
  (wheel, mark, spokes, degrees) = each((1, 720, 4, 14), (3, 600, 12, 0), (3, 720, 12, -12))
  tab = start_shift("The apprentice")
  tab.click("Wheel {wheel}")
  tab.click("Chalk mark {mark}")
  expect_motion(tab, on_the_floor(tab, wheel), spokes, degrees)
  expect_motion(tab, filling(tab, "#close-up"), spokes, degrees)
  expect spoke_angles(tab, on_the_floor(tab, 2)).is_empty()
}

// This weighs every pixel, so it's finer than `spoke_angles`.
fn drawn_pattern(tab: BrowserTab, circle: Circle, spokes: Int) -> Pattern {
  pattern_in(circle.colors(tab, 61).map(color => F64(color.g)), spokes)
}

// The lowest rate at which one to two spokes go by in a second, forward if `way` is 1.
fn rate_for_slow_spokes(dealt: Dealt, way: Int) -> Int {
  rates = List.filled_by(701, index => 300 + index)
  rates.first_where(it => 60 <= way * spokes_a_minute(dealt, it) <= 120)
    else panic("some rate suits")
}

test "each of a dozen stands shows its own wheel's spokes and motion, and so does the close-up" {
  set_time_limit(15m)
  tab = start_shift("The full dozen")
  tab.set_reduced_motion(true)  // A wobble would move the wheel off the circle that's read.
  for stand, dealt in peek_at_deal(tab) {
    // Neighbors go opposite ways.
    rate = rate_for_slow_spokes(dealt, if stand % 2 == 0 { 1 } else { -1 })
    tab.click("Wheel {stand + 1}")
    tab.type("Lamp rate", "{rate}")
    wait(1500ms)
    for circle in [on_the_floor(tab, stand + 1), filling(tab, "#close-up")] {
      expect spoke_angles(tab, circle).size == dealt.spokes
      before = drawn_pattern(tab, circle, dealt.spokes)
      wait(200ms)
      gaps = drawn_pattern(tab, circle, dealt.spokes).gaps_since(before)
      expect gaps.is_near(F64(spokes_a_minute(dealt, rate)) / 300.0, 0.03)
    }
  }
}

// How many degrees four spokes turn in five seconds. It looks often enough to miss no gap.
fn turn_in_five_seconds(tab: BrowserTab, circle: Circle) -> F64 {
  var was = drawn_pattern(tab, circle, 4), gaps = 0.0
  for _ in 0..25 {
    wait(200ms)
    now = drawn_pattern(tab, circle, 4)
    gaps += now.gaps_since(was)
    was = now
  }

  90.0 * gaps
}

test "a hurried creep goes four times as far, while its words and the lamp's rate stay the same" {
  set_time_limit(10m)
  tab = start_shift("The apprentice")
  tab.click("Chalk mark 720")
  tab.type("Brake notches", "130")
  wait(5s)
  circle = if each(true, false) { on_the_floor(tab, 1) } else { filling(tab, "#close-up") }
  for degrees in [60.0, 240.0] {
    expect turn_in_five_seconds(tab, circle).is_near(degrees, 3.0)
    expect text_of(tab, ".seems") == "Seems to barely creep forward"
    expect tab.value("Flashes a minute") == "720"
    tab.press("h")
  }
}

test "after a hurried shift, the replay keeps its pace" {
  set_time_limit(3m)
  tab = start_shift("The apprentice")
  for button in ["Chalk mark 720", "Hurry"] { tab.click(button) }
  wait(1s)
  clock_out(tab)
  expect_motion(tab, filling(tab, ".seen canvas"), 4, 14)
}

test "each wheel in a queue shows its own spokes and motion, and keeps them as it fades out" {
  set_time_limit(10m)
  tab = start_shift("Piecework")
  tab.resize(900, 600)
  for turn, dealt in peek_at_queue(tab, 2) {
    // One goes forward and the next backward.
    rate = rate_for_slow_spokes(dealt, if turn == 0 { 1 } else { -1 })
    tab.type("Lamp rate", "{rate}")
    wait(840ms)
    circles = [on_the_floor(tab, 1), filling(tab, "#close-up")]
    expect circles.all(circle => spoke_angles(tab, circle).size == dealt.spokes)
    for is_signed in [false, true] {
      before = circles.map(circle => drawn_pattern(tab, circle, dealt.spokes))
      if is_signed {
        tab.press("g")
        tab.press("4")
      }

      wait(120ms)
      for at, circle in circles {
        gaps = drawn_pattern(tab, circle, dealt.spokes).gaps_since(before[at])
        expect gaps.is_near(F64(spokes_a_minute(dealt, rate)) / 500.0, 0.03)
      }
    }

    wait(3s)
  }
}

// The brightness at every third degree.
fn profile(tab: BrowserTab, circle: Circle) -> List<F64> { circle.colors(tab, 120).map(brightness) }

fn brightest_step(levels: [F64]) -> Int {
  levels.find_where(level => levels.all(other => other <= level)) else panic("there are levels")
}

test "a spoke's smear lies where it has just been, and not where it's going" {
  set_time_limit(2m)

  // Wheel 1's spokes are sharp when it seems to make 30 turns a minute, and soft at 52.
  (rpm, time, contrast, taper) = each((30, 80ms, 15.0, 10.0), (52, 40ms, 8.0, 5.0))
  way = each(1, -1)
  tab = start_shift("The apprentice")
  tab.type("Lamp rate", "{732 - way * rpm}")
  wait(600ms)
  for circle in [on_the_floor(tab, 1), filling(tab, "#close-up")] {
    was = brightest_step(profile(tab, circle))
    wait(time)
    levels = profile(tab, circle)
    spoke = brightest_step(levels)

    // That's about twelve degrees, or four steps, give or take the spoke's width.
    expect 2 <= (way * (spoke - was)).floor_mod(30) <= 6
    ahead = levels[(spoke + 4 * way).floor_mod(120)]
    behind = levels[(spoke - 4 * way).floor_mod(120)]
    far_behind = levels[(spoke - 10 * way).floor_mod(120)]
    expect behind > ahead + contrast and behind > far_behind + taper
  }
}

// How bright wheel 1's spokes are at a rate. Each of the four covers two steps of a profile.
fn spoke_brightness(tab: BrowserTab, circle: Circle, rate: Int) -> F64 {
  tab.type("Lamp rate", "{rate}")
  wait(1500ms)
  F64(profile(tab, circle).map(level => level.to_int_clamped()).sorted()[112..].sum()) / 8.0
}

test "the faster the spokes go by, the dimmer they are, though they can still be seen" {
  set_time_limit(2m)
  tab = start_shift("The apprentice")
  wait(600ms)
  for circle in [on_the_floor(tab, 1), filling(tab, "#close-up")] {
    // Two and a half spokes go by each second at 694, and seven at 836 and 837, in opposite ways.
    still = spoke_brightness(tab, circle, 732)
    middling = spoke_brightness(tab, circle, 694)
    for rate in [836, 837] {
      fast = spoke_brightness(tab, circle, rate)
      expect fast < middling < still and 0.4 * still < fast < 0.55 * still
    }
  }
}

test "in the replay, the wheel stands still while the gauge shows its true drift" {
  set_time_limit(3m)
  tab = fooled_by_wheel_3()
  expect_motion(tab, filling(tab, ".seen canvas"), 12, 0)
  expect_motion(tab, filling(tab, ".truth canvas"), 1, 60)
}

test "in the replay, the gauge of a wheel that has stopped doesn't turn" {
  tab = start_shift("Morning shift")
  tab.type("Brake notches", "240")
  clock_out(tab)
  tab.click("Chart wheel 1")
  tab.type("Moment", "720")
  expect text_of(tab, ".truth b") == "stopped"
  gauge = filling(tab, ".truth canvas")
  wait(200ms)
  before = spoke_angles(tab, gauge)
  wait(40ms)  // In any longer, a racing hand could come round to where it was.
  expect before.size == 1 and spoke_angles(tab, gauge) == before
}
