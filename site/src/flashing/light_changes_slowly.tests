// Whatever the player does or a wheel suffers, the light changes too slowly to flash.
import random
import test_tabs { BrowserTab, becomes_true, css, wait }
import ../pixels {
  Circle, Film, brightness, filling, film, luminance, on_the_floor, wall_color, widest_swing,
}
import ../playing { fooled_by_wheel_3, shake_of, start_long_shift, start_shift, text_of }

with test_tabs

// The usual limit is three flashes a second, each of them 0.1 up in luminance and 0.1 down. This
// is that pace, for one of a second's 25 frames.
const gentle_step = 3.0 * 0.2 / 25.0

// Acts before each frame, and gives the average luminance round each wheel in every one.
fn average_lights(tab: BrowserTab, circles: [Circle], frames: Int, act: fn(Int)) -> Film {
  film(frames, () => circles.map(it => it.colors(tab, 61).sum(luminance) / 61.0), act: act)
}

// The most that any wheel's light changes between two frames that are so many `apart`.
fn steepest(lights: Film, apart: Int = 1) -> F64 {
  var most = 0.0
  for frame in apart..lights.size {
    for wheel, light in lights[frame] {
      most = max(most, (light - lights[frame - apart][wheel]).abs())
    }
  }

  most
}

test "whisking the lamp back and forth doesn't make the light jump" {
  tab = start_shift("The apprentice")
  wait(600ms)
  for key in ["right", "left", "right", "right", "left", "left"] {
    before = wall_color(tab, 1)
    tab.press(key)
    wait(40ms)
    expect (wall_color(tab, 1).r - before.r).abs() < 15
  }
}

test "dragging the dial doesn't make the wheel flicker" {
  set_time_limit(3m)
  tab = start_shift("The apprentice")
  tab.click("Wheel 3")
  wait(600ms)
  circles = [on_the_floor(tab, 3), filling(tab, "#close-up")]
  lights = average_lights(tab, circles, 6, frame => tab.type("Lamp rate", "{700 + 40 * frame}"))
  expect 0.0 < steepest(lights) <= gentle_step
}

test "whisking the lamp between few spokes and many doesn't make the close-up flicker" {
  set_time_limit(3m)
  tab = start_shift("The apprentice")
  wait(600ms)
  circles = [filling(tab, "#close-up")]
  lights = average_lights(tab, circles, 6, frame => tab.click("Wheel {3 - frame % 2 * 2}"))
  expect 0.0 < steepest(lights) <= gentle_step
}

test "no run of moves with the lamp, the dial and the brake makes a wheel flicker" {
  set_time_limit(5m)
  tab = start_shift("The full dozen")
  wait(600ms)
  var rng = random.new(1)
  circles = [on_the_floor(tab, 1), filling(tab, "#close-up")]
  lights = average_lights(tab, circles, 40, _ => match rng.below(5) {
    0 => tab.click("Wheel {rng.between(1, 12)}")
    1 => tab.type("Lamp rate", "{rng.between(300, 1000)}")
    2 => tab.type("Brake notches", "{rng.between(0, 240)}")
    3 => tab.press("{rng.between(1, 4)}")
    else => tab.click("Wheel 1")
  })

  // A fade and a dimming can add up in one frame, but not for the four that half a flash takes.
  expect 0.0 < steepest(lights) <= 2.0 * gentle_step
  expect steepest(lights, apart: 4) <= 4.0 * gentle_step
}

test "no run of moments makes the replay flicker" {
  set_time_limit(3m)
  tab = fooled_by_wheel_3()
  wait(600ms)
  var rng = random.new(1)
  circles = [filling(tab, ".seen canvas")]
  lights = average_lights(tab, circles, 15, _ => tab.type("Moment", "{rng.below(40)}"))
  expect 0.0 < steepest(lights) <= gentle_step
}

// A wheel's two fades can add up in one frame, but not for the four that half a flash takes.
fn is_gentle(lights: Film) -> Bool {
  0.0 < steepest(lights) <= 2.0 * gentle_step and steepest(lights, apart: 4) <= 4.0 * gentle_step
}

// Nothing else in the shop is as green as a wheel's rim.
fn has_rim(tab: BrowserTab, wheel: Circle) -> Bool {
  wheel.at(62.0).colors(tab, 8).any(color => color.g > color.r + 20)
}

test "a signed wheel fades right out, and the next fades in, on the floor and in the close-up" {
  set_time_limit(5m)
  tab = start_shift("Piecework")
  tab.click("Wheel 2-1")
  wait(600ms)
  circles = [on_the_floor(tab, 2), filling(tab, "#close-up")]
  expect is_gentle(average_lights(tab, circles, 21, frame => if frame == 0 { tab.press("g") }))
  expect not circles.any(circle => has_rim(tab, circle))
  wait(2s)
  expect is_gentle(average_lights(tab, circles, 26, _ => {}))
  expect circles.all(circle => has_rim(tab, circle))
}

test "however fast wheels are signed, neither the floor nor the close-up flickers" {
  set_time_limit(10m)
  tab = start_shift("Piecework")
  wait(600ms)
  circles = [on_the_floor(tab, 2), filling(tab, "#close-up")]

  // The lamp goes round the stands, signing at each. It does so again as the next wheels arrive.
  frames_a_stand = each(1, 4)
  for _ in 0..2 {
    expect is_gentle(average_lights(tab, circles, 24, frame => {
      if frame % frames_a_stand == 0 {
        tab.press("g")
        tab.click(css("#stand-{(frame / frames_a_stand + 1) % 6}"))
      }
    }))

    wait(2200ms)
  }

  expect tab.is_visible("Wheel 1-3")
}

test "whisking the lamp between an empty stand and a wheel makes no flicker" {
  set_time_limit(5m)
  tab = start_shift("Piecework")
  for key in ["g", "right"] { tab.press(key) }
  wait(800ms)
  circles = [on_the_floor(tab, 1), filling(tab, "#close-up")]
  expect is_gentle(
    average_lights(tab, circles, 24, frame => tab.click(css("#stand-{frame / 4 % 2}")))
  )
}

test "in a hurry, neither signing wheels as they come nor pressing H over and over makes a flicker" {
  set_time_limit(10m)
  tab = start_shift("Piecework")
  wait(600ms)
  circles = [on_the_floor(tab, 1), filling(tab, "#close-up")]
  tab.press("h")
  (key, frames_apart) = each(("g", 1), ("g", 32), ("h", 1), ("h", 4))
  expect is_gentle(average_lights(tab, circles, 40, frame => if frame % frames_apart == 0 {
    tab.press(key)
  }))
}

// Presses a key, and gives the close-up's opacity in percent after each of the next frames.
fn close_up_after(tab: BrowserTab, key: Str, frames: Size) -> List<Int> {
  hub = filling(tab, "#close-up")
  tab.press(key)
  List.filled_by(frames, _ => {
    wait(40ms)
    (100 * tab.color_at(hub.canvas, hub.x, hub.y).a + 127) / 255
  })
}

test "a loose wheel's light comes up gently, and its close-up fades both down and up" {
  set_time_limit(5m)
  tab = start_long_shift("Morning shift")
  tab.type("Brake notches", "240")
  tab.click("Wheel 4")
  expect becomes_true(150s, () => shake_of(tab, 1) == "Shake 99%")
  tab.resize(1280, 800)
  expect tab.count(css(".lost")) == 0
  while tab.count(css("#stand-0 .lost")) == 0 { wait(40ms) }

  // It was a blur in the dark, so its spokes mustn't shine out at once.
  wait(40ms)
  falling = on_the_floor(tab, 1)
  expect falling.colors(tab, 120).all(color => brightness(color) < 140.0)
  wait(1300ms)  // They sharpen once it has landed.
  fallen = Circle { ..falling, y: falling.y + falling.radius * 1.6, radius: falling.radius / 4.0 }
  expect fallen.colors(tab, 120).any(color => brightness(color) > 180.0)

  // Wheel 4, which is below it, is still turning.
  expect close_up_after(tab, "up", 11) == [92, 84, 76, 68, 60, 52, 44, 36, 28, 20, 20]
  expect text_of(tab, ".seems") == "Shaken loose"
  expect close_up_after(tab, "down", 2) + close_up_after(tab, "up", 2) == [28, 36, 28, 20]
  expect close_up_after(tab, "down", 11) == [28, 36, 44, 52, 60, 68, 76, 84, 92, 100, 100]

  // Once it has come to rest, it lies in a steady light.
  expect widest_swing(film(25, () => fallen.colors(tab, 12).map(brightness))) == 0.0
}
