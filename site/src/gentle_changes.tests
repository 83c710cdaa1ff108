// The screen never flashes, even while the player is busy. These act between every two frames.
import random
import test_tabs { BrowserTab, wait }
import ./pixels { Circle, filling, luminance, on_the_floor }
import ./playing { fooled_by_wheel_3, start_shift }

with test_tabs

// The usual limit is three flashes a second, each of them 0.1 up in luminance and 0.1 down. This
// is that pace, for one of a second's 25 frames.
const gentle_step = 3.0 * 0.2 / 25.0

// Acts before each frame, and gives the light round each wheel in every one.
fn film(tab: BrowserTab, circles: [Circle], frames: Int, act: fn(Int)) -> List<List<F64>> {
  var lights: List<List<F64>> = [circles.map(circle => light_round(tab, circle))]
  for frame in 0..frames {
    act(frame)
    wait(40ms)
    lights.push(circles.map(circle => light_round(tab, circle)))
  }

  lights
}

// The most that any wheel's light changes between two frames that are so many `apart`.
fn steepest(lights: [List<F64>], apart: Int = 1) -> F64 {
  var most = 0.0
  for frame in apart..lights.size {
    for wheel, light in lights[frame] {
      most = max(most, (light - lights[frame - apart][wheel]).abs())
    }
  }

  most
}

fn light_round(tab: BrowserTab, circle: Circle) -> F64 {
  circle.colors(tab, 61).sum(luminance) / 61.0
}

test "dragging the dial doesn't make the wheel flicker" {
  set_time_limit(3m)
  tab = start_shift("The apprentice")
  tab.click("Wheel 3")
  wait(600ms)
  circles = [on_the_floor(tab, 3), filling(tab, "#close-up")]
  lights = film(tab, circles, 6, frame => tab.type("Lamp rate", "{700 + 40 * frame}"))
  expect 0.0 < steepest(lights) <= gentle_step
}

test "hurrying the lamp between few spokes and many doesn't make the close-up flicker" {
  set_time_limit(3m)
  tab = start_shift("The apprentice")
  wait(600ms)
  circles = [filling(tab, "#close-up")]
  lights = film(tab, circles, 6, frame => tab.click("Wheel {3 - frame % 2 * 2}"))
  expect 0.0 < steepest(lights) <= gentle_step
}

test "no run of moves with the lamp, the dial and the brake makes a wheel flicker" {
  set_time_limit(5m)
  tab = start_shift("The full dozen")
  wait(600ms)
  var rng = random.new(1)
  circles = [on_the_floor(tab, 1), filling(tab, "#close-up")]
  lights = film(tab, circles, 40, _ => match rng.below(5) {
    0 => tab.click("Wheel {rng.between(1, 12)}")
    1 => tab.type("Lamp rate", "{rng.between(300, 1000)}")
    2 => tab.type("Brake notches", "{rng.between(0, 240)}")
    3 => tab.press("{rng.between(1, 4)}")
    else => tab.click("Wheel 1")
  })

  // A fade and a dimming can add up in one frame, but not for the four that half a flash takes.
  expect 0.0 < steepest(lights) <= 2.0 * gentle_step
  expect steepest(lights, apart: 4) <= 4.0 * gentle_step
}

test "no run of moments makes the replay flicker" {
  set_time_limit(3m)
  tab = fooled_by_wheel_3()
  wait(600ms)
  var rng = random.new(1)
  circles = [filling(tab, ".seen canvas")]
  lights = film(tab, circles, 15, _ => tab.type("Moment", "{rng.below(40)}"))
  expect 0.0 < steepest(lights) <= gentle_step
}
