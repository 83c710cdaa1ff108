import test_tabs { BrowserTab, css, wait }
import ./playing { settings, start_shift, text_of }

with test_tabs

test "a fast wheel creeps forward at its chalk mark, until the brake holds it" {
  tab = start_shift("The apprentice")
  expect text_of(tab, ".chalk button") == "360 | 480 | 576 | 720"
  tab.click("Chalk mark 720")
  expect tab.value("Flashes a minute") == "720" and tab.value("Lamp rate") == "720"
  expect text_of(tab, ".seems") == "Seems to creep forward"

  for (button, seems) in [
    ("Tighten 10", "barely creep forward"),
    ("Tighten 1", "barely creep forward"),
    ("Tighten 1", "stand still"),
    ("Tighten 10", "creep backward"),
    ("Ease 10", "stand still"),
  ] {
    tab.click(button)
    wait(700ms)
    expect text_of(tab, ".seems") == "Seems to {seems}"
  }

  expect text_of(tab, ".notches") == "132"
}

test "a second chalk mark exposes a false standstill" {
  tab = start_shift("The apprentice")
  tab.click("Wheel 3")
  expect text_of(tab, ".close-up hgroup p") == "Posted 600 ± 3 rpm · 12 spokes"
  tab.click("Chalk mark 600")
  expect text_of(tab, ".seems") == "Seems to stand still"
  tab.click("Chalk mark 900")
  expect text_of(tab, ".seems") == "Seems to run backward"
}

test "each wheel keeps its own brake, and the lamp keeps its rate" {
  tab = start_shift("The apprentice")
  tab.type("Brake notches", "150")
  tab.type("Lamp rate", "500")
  tab.click("Quicken the lamp")
  tab.click("Wheel 2")
  expect tab.value("Brake notches") == "120" and tab.value("Lamp rate") == "501"
  tab.click("Wheel 1")
  expect tab.value("Brake notches") == "150"
}

test "a typed rate is held to the dial, and nonsense leaves it alone" {
  tab = start_shift("The apprentice")
  for (typed, rate) in [("5000", "900"), ("901", "900"), ("-4", "300"), ("640", "640")] {
    tab.type("Flashes a minute", typed)
    tab.press("enter")
    expect tab.value("Flashes a minute") == rate
  }

  for typed in ["fast", ""] {
    tab.type("Flashes a minute", typed)
    tab.press("enter")
    expect tab.value("Lamp rate") == "640"
  }
}

test "the night shift has no chalk marks" {
  tab = start_shift("Night shift")
  expect tab.count(css(".chalk button")) == 0
}

test "a rate that's left half typed doesn't outlast a click on a chalk mark" {
  tab = start_shift("The apprentice")
  tab.type("Flashes a minute", "7")
  wait(1s)
  expect tab.value("Flashes a minute") == "7"
  tab.click("Chalk mark 576")
  expect tab.value("Flashes a minute") == "576" and tab.value("Lamp rate") == "576"
}

test "carrying the lamp off in the middle of a drag leaves the next brake alone" {
  tab = start_shift("The apprentice")
  tab.point_at("Brake notches", 40.0, 8.0)
  tab.pointer_down()
  expect text_of(tab, ".notches") != "120"
  tab.press_in("Wheel 2", "enter")
  tab.point_at("Brake notches", 20.0, 8.0)
  tab.pointer_up()
  expect text_of(tab, ".close-up h2") == "Wheel 2" and text_of(tab, ".notches") == "120"
}

test "a rate with a fraction isn't left in the box as if the lamp had taken it" {
  tab = start_shift("Night shift")
  tab.type("Flashes a minute", "720.5")
  tab.press("enter")
  expect tab.value("Lamp rate") == "437" and tab.value("Flashes a minute") == "437"
}

test "whatever is typed, and however the box is left, it then gives the lamp's rate" {
  set_time_limit(2m)
  tab = start_shift("Night shift")
  way_out = each("enter", "tab", "click")
  for typed in [
    "640", "fast", "", " 0500", "6e2", "1,000", "99999999999999999999", "5000", "5001",
  ] {
    tab.type("Flashes a minute", typed)
    if way_out == "click" { tab.click("Wheel 2") } else { tab.press(way_out) }
    wait(40ms)
    shown = tab.value("Flashes a minute").replace(",", "").trim().to_int()
    expect shown == tab.value("Lamp rate").to_int()
    expect tab.is_focused(match way_out {
      "enter" => "Wheel 1"
      "tab" => "Slow the lamp"
      else => "Wheel 2"
    })
  }

  expect tab.value("Lamp rate") == "1200"
}

test "a press or a drag that began before a pause moves nothing during it" {
  set_time_limit(3m)
  tab = start_shift("The apprentice")
  for control in [
    "Brake notches", "Lamp rate", "Wheel 2", "Slow the lamp", "Chalk mark 720", "Tighten 10",
  ] {
    tab.point_at(control, 20.0, 8.0)
    tab.pointer_down()
    held = settings(tab)
    tab.press("p")
    tab.point_at(css("dialog"), 150.0, 8.0)
    tab.pointer_up()
    tab.click("Back to work")
    expect settings(tab) == held
  }
}
