import test_tabs { becomes_true, css, wait }
import ./playing { shake_of, start_long_shift, text_of }

with test_tabs

test "the shake builds at a false standstill, and not at a true one" {
  tab = start_long_shift("The apprentice")
  tab.type("Brake notches", "132")
  tab.click("Wheel 3")
  tab.click("Chalk mark 600")
  wait(10s)
  expect text_of(tab, ".seems") == "Seems to stand still"
  expect [1, 2, 3].map(wheel => shake_of(tab, wheel)) == ["Shake 0%", "Shake 1%", "Shake 2%"]
  track = tab.bounding_box(css("#plate-2 .shake"))
  expect tab.bounding_box(css("#plate-2 .shake span")).width.is_near(0.02 * track.width, 0.1)
}

test "belts squeal and bearings groan" {
  expect complaint(each(Cause.belt_slips, Cause.belt_grips)) == "The belt squeals"
  expect complaint(each(Cause.bearing_drags, Cause.bearing_frees)) == "The bearing groans"
}

test "in a neglected shop, faults make a noise and then a wheel shakes loose" {
  set_time_limit(5m)
  tab = start_long_shift("Morning shift")
  expect tab.count(css(".noise")) == 0
  expect becomes_true(50s, () => tab.count(css(".noise")) == 1)
  expect text_of(tab, ".noise") is "The belt squeals" | "The bearing groans"
  expect becomes_true(150s, () => tab.count(css(".lost")) > 0)
  wheel = tab.name_of(css(".stand:has(.lost)"))
  expect tab.is_visible("{wheel} has shaken loose.")
  tab.press_in(wheel, "enter")
  expect text_of(tab, ".seems") == "Shaken loose" and tab.is_disabled("Tighten 1")
  wait(5100ms)
  expect not tab.is_visible("{wheel} has shaken loose.")
}
