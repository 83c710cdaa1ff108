// These count the flashes that spokes make at a few points of a canvas, as their motion changes.
import test_tabs { css, wait }
import ../pixels { filling, film, luminances, on_the_floor, widest_swing }
import ../playing { about_to_collapse, fooled_by_wheel_3, watching }
import ../rules/helpers { flashes }

with test_tabs

test "sharp spokes don't flash as a hurry takes hold, or as the dial jumps during one" {
  set_time_limit(10m)
  is_dial = each(false, true)
  tab = watching(3, if is_dial { 600 } else { 720 }, frame_rate: 50)
  if is_dial { tab.press("h") }
  circles = [filling(tab, "#close-up").at(35.0)]
  frames = film(72, () => luminances(tab, circles, 7), frame_ms: 20, act: frame => {
    if frame == 36 {
      if is_dial { tab.click("Chalk mark 900") } else { tab.press("h") }
    }
  })

  expect widest_swing(frames) > 0.1
  for point in 0..7 {
    levels = frames.map(it => it[point])
    if not is_dial { expect flashes(levels) > 0 }
    for start in 0..=levels.size - 50 { expect flashes(levels[start..start + 50]) <= 3 }
  }
}

test "spokes don't blink as the replay goes to and fro over the end of a visit" {
  set_time_limit(3m)
  tab = fooled_by_wheel_3()
  wait(600ms)
  halfway = [filling(tab, ".seen canvas").at(35.0)]
  frames = film(25, () => luminances(tab, halfway, 31), act: frame => {
    tab.type("Moment", if frame % 4 < 2 { "38" } else { "4" })
  })

  expect widest_swing(frames) > 0.1
  for point in 0..31 { expect flashes(frames.map(it => it[point])) <= 3 }
}

test "a falling wheel's spokes don't flash as they sweep by" {
  set_time_limit(20m)
  tab = about_to_collapse()
  while tab.count(css(".lost")) < 3 { wait(40ms) }
  falling =
    List.filled_by(12, stand => stand).filter(it => tab.count(css("#stand-{it} .lost")) == 1)
  circles =
    falling.flat_map(stand => [25.0, 32.0, 39.0].map(it => on_the_floor(tab, stand + 1).at(it)))

  // For two thirds of a second, only spokes cross the points on either side of the axle.
  frames = film(16, () => luminances(tab, circles, 2))
  for point in 0..frames[0].size { expect flashes(frames.map(it => it[point])) < 2 }
}
