// Slow, steady spokes have their full contrast, and get it back soon after they've had to soften.
import test_tabs { BrowserTab, css, wait }
import ../pixels {
  Circle, filling, film, luminance, luminances, on_the_floor, rpm_shown, spread, widest_swing,
}
import ../playing { clock_out, start_shift, watching }

with test_tabs

test "two spokes a second or fewer are bright and sharp, even just after fast ones" {
  set_time_limit(3m)

  // The last figure is the average light. A smear takes a little of it from spokes that creep.
  (mark, contrast, light) = each((600, 0.787, 0.179), (720, 0.685, 0.153))
  tab = watching(3, 900)
  tab.click("Chalk mark {mark}")
  wait(480ms)
  for wheel in [on_the_floor(tab, 3), filling(tab, "#close-up")] {
    levels = wheel.at(35.0).colors(tab, 199).map(luminance)
    expect spread(levels).is_near(contrast, 0.01) and (levels.sum() / 199.0).is_near(light, 0.005)
    expect levels.count(level => level > 0.45) >= 45 and levels.count(level => level < 0.03) >= 105
  }

  clock_out(tab)
  expect tab.has_text(css("tr", showing: "650"), "Too fast")
}

// Whether the close-up's spokes have their full contrast. A smear takes a little of it.
fn is_sharp(tab: BrowserTab) -> Bool {
  spread(filling(tab, "#close-up").at(35.0).colors(tab, 61).map(luminance)) > 0.45
}

test "a second and a half after a sweep, spokes are sharp, and stay so at the next mark" {
  set_time_limit(3m)
  tab = watching(3, 300, frame_rate: 50)
  for _ in 0..50 {
    tab.press("shift+w")
    wait(40ms)
  }

  tab.click("Chalk mark 600")
  wait(1500ms)
  halfway = [filling(tab, "#close-up").at(35.0)]
  expect is_sharp(tab) and widest_swing(film(9, () => luminances(tab, halfway, 7))) == 0.0
  tab.click("Chalk mark 720")
  for _ in 0..6 {
    wait(200ms)
    expect is_sharp(tab)
  }

  wait(20ms)
  frames = film(17, () => luminances(tab, halfway, 61), frame_ms: 20)
  expect rpm_shown(frames, 12, 20).is_near(-10.0, 0.5)
}

test "a slow wheel's spokes stay sharp while it's trimmed to a stand" {
  set_time_limit(3m)
  tab = watching(1, 720, frame_rate: 50)
  wait(1520ms)
  for press in 0..16 {
    if press < 12 { tab.press("d") }
    wait(250ms)
    expect spread(filling(tab, "#close-up").at(20.0).colors(tab, 61).map(luminance)) > 0.45
  }

  expect tab.is_visible("Seems to stand still")
}

type Clarity = sharp | soft | between

// How spokes look by the contrast round a circle that's two fifths of the way out.
fn clarity(tab: BrowserTab, wheel: Circle) -> Clarity {
  contrast = spread(wheel.at(28.0).colors(tab, 61).map(luminance))
  if contrast >= 0.45 { :sharp } else if contrast < 0.1 { :soft } else { :between }
}

test "when the lamp goes from one moving wheel to another, only the close-up is soft for a while" {
  set_time_limit(3m)
  tab = start_shift("The apprentice")
  for button in ["Wheel 3", "Chalk mark 720"] { tab.click(button) }
  wait(3s)
  tab.click("Wheel 1")
  for (time, close_up) in [(600ms, Clarity.soft), (1s, Clarity.sharp)] {
    wait(time)
    expect clarity(tab, on_the_floor(tab, 1)) == :sharp
    expect clarity(tab, filling(tab, "#close-up")) == close_up
  }
}

test "the replay's spokes are soft for a while if it comes straight back to a visit" {
  set_time_limit(3m)
  (away, at_first) = each((200ms, Clarity.soft), (2s, Clarity.sharp))
  tab = start_shift("The apprentice")
  for button in ["Wheel 3", "Chalk mark 600"] { tab.click(button) }
  wait(4s)
  clock_out(tab)
  for (moment, time) in [(4, 2s), (22, away), (4, 600ms)] {
    tab.type("Moment", "{moment}")
    wait(time)
  }

  expect clarity(tab, filling(tab, ".seen canvas")) == at_first
  wait(1s)
  expect clarity(tab, filling(tab, ".seen canvas")) == :sharp
}
