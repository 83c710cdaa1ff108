import test_tabs { css, wait }
import ./playing { start_shift, text_of }

with test_tabs

test "a fast wheel creeps forward at its chalk mark, until the brake holds it" {
  tab = start_shift("The apprentice")
  expect text_of(tab, ".chalk button") == "360 | 480 | 576 | 720"
  tab.click("Chalk mark 720")
  expect tab.value("Flashes a minute") == "720" and tab.value("Lamp rate") == "720"
  expect text_of(tab, ".seems") == "Seems to creep forward"

  for (button, seems) in [
    ("Tighten 10", "barely creep forward"),
    ("Tighten 1", "barely creep forward"),
    ("Tighten 1", "stand still"),
    ("Tighten 10", "creep backward"),
    ("Ease 10", "stand still"),
  ] {
    tab.click(button)
    wait(700ms)
    expect text_of(tab, ".seems") == "Seems to {seems}"
  }

  expect text_of(tab, ".notches") == "132"
}

test "a second chalk mark exposes a false standstill" {
  tab = start_shift("The apprentice")
  tab.click("Wheel 3")
  expect text_of(tab, ".close-up hgroup p") == "Posted 600 ± 3 rpm · 12 spokes"
  tab.click("Chalk mark 600")
  expect text_of(tab, ".seems") == "Seems to stand still"
  tab.click("Chalk mark 900")
  expect text_of(tab, ".seems") == "Seems to run backward"
}

test "each wheel keeps its own brake, and the lamp keeps its rate" {
  tab = start_shift("The apprentice")
  tab.type("Brake notches", "150")
  tab.type("Lamp rate", "500")
  tab.click("Quicken the lamp")
  tab.click("Wheel 2")
  expect tab.value("Brake notches") == "120" and tab.value("Lamp rate") == "501"
  tab.click("Wheel 1")
  expect tab.value("Brake notches") == "150"
}

test "a typed rate is held to the dial, and nonsense leaves it alone" {
  tab = start_shift("The apprentice")
  for (typed, rate) in [("5000", "900"), ("901", "900"), ("-4", "300"), ("640", "640")] {
    tab.type("Flashes a minute", typed)
    tab.press("enter")
    expect tab.value("Flashes a minute") == rate
  }

  for typed in ["fast", ""] {
    tab.type("Flashes a minute", typed)
    tab.press("enter")
    expect tab.value("Lamp rate") == "640"
  }
}

test "the night shift has no chalk marks" {
  tab = start_shift("Night shift")
  expect tab.count(css(".chalk button")) == 0
}
