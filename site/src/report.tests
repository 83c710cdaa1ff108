import test_tabs { css, role, wait }
import ./playing {
  clock_out, doom_wheel_1, shake_of, sheet_rows, start_long_shift, start_shift, text_of,
}

with test_tabs

test "the inspector goes by true speeds, whatever the lamp showed" {
  set_time_limit(2m)
  tab = start_shift("The apprentice")
  tab.type("Brake notches", "130")
  tab.click("Wheel 3")
  tab.click("Chalk mark 600")
  wait(3s)
  expect text_of(tab, ".seems") == "Seems to stand still"
  clock_out(tab)
  expect tab.is_visible("1 of 3 wheels passed")
  expect tab.is_visible("The apprentice. You watched for 3 s, and saw a false standstill for 3 s.")
  expect sheet_rows(tab)
    == ["1 720 722 0 s Passed", "2 900 877 0 s Too slow", "3 600 650 3 s Too fast"]
}

test "a wheel that's mended at the last moment passes, and a calm one that's spoiled then fails" {
  set_time_limit(20m)
  tab = start_long_shift("The apprentice")
  tab.type("Brake notches", "132")
  tab.click("Wheel 3")
  tab.type("Brake notches", "0")
  wait(238s)
  tab.type("Brake notches", "170")
  tab.click("Wheel 1")
  tab.type("Brake notches", "136")
  wait(1800ms)
  expect [1, 3].map(wheel => shake_of(tab, wheel)) == ["Shake 0%", "Shake 72%"]
  wait(400ms)
  tab.resize(1280, 800)
  expect tab.is_visible("1 of 3 wheels passed")

  // On its way up to 770 rpm, wheel 3 went through a false standstill at 765.
  expect text_of(tab, "tr:has(.success)") == "3 600 600 1 s Passed"
  expect text_of(tab, "tr:has(.danger)") == "1 720 716 0 s Too slow | 2 900 877 0 s Too slow"
  tab.click("All shifts")
  expect text_of(tab, ".best") == "Best: 1 of 3"
}

test "the whistle ends a shift by itself" {
  set_time_limit(20m)
  tab = start_long_shift("Morning shift")
  wait(179s)
  expect tab.is_visible(role(:timer))
  wait(2s)
  passed = tab.count(css(".badge", text: "Passed"))
  expect tab.is_visible("{passed} of 6 wheels passed")
  expect tab.count(css(".badge", text: "Loose")) > 0
}

test "the clock waits while the player thinks about clocking out, and they can stay" {
  set_time_limit(2m)
  tab = start_shift("The apprentice")
  tab.click("Clock out")
  wait(2s)
  tab.click("Keep working")
  wait(1500ms)
  expect tab.texts(role(:timer)) == ["3:59"]
}

test "a shift can be tried again, followed by the next, or left for the lobby" {
  set_time_limit(2m)
  tab = start_shift("The old lamp")
  plates = text_of(tab, ".plate")
  tab.click("Tighten 10")
  clock_out(tab)
  expect tab.count(css(".badge")) == 12
  tab.click("Same wheels again")
  expect text_of(tab, ".plate") == plates and text_of(tab, ".notches") == "120"
  expect tab.texts(role(:timer)) == ["4:30"]

  clock_out(tab)
  tab.click("Next: Night shift")
  expect tab.texts(role(:timer)) == ["5:00"]
  clock_out(tab)
  tab.click("All shifts")
  tab.click("The old lamp")
  expect text_of(tab, ".plate") != plates
}

test "a second that's shared between three wheels counts as one" {
  tab = start_shift("The apprentice")
  for (wheel, rate) in [(1, 732), (2, 877), (3, 650)] {
    tab.click("Wheel {wheel}")
    tab.type("Lamp rate", "{rate}")
    wait(320ms)
  }

  clock_out(tab)
  expect text_of(tab, "hgroup p")
    == "The apprentice. You watched for 1 s, and saw a false standstill for 1 s."
}

test "a loose wheel's row says when it fell" {
  set_time_limit(2m)
  tab = start_shift("Morning shift")
  posted = doom_wheel_1(tab).posted
  clock_out(tab)
  expect sheet_rows(tab)[0] == "1 {posted} Fell at 1:44 0 s Loose"
}

test "a row that's picked keeps its mark and its chart, however the sheet is sorted" {
  set_time_limit(2m)
  tab = start_shift("The apprentice")
  clock_out(tab)
  tab.click("True")
  expect text_of(tab, ".row-link") == "3 | 1 | 2"
  tab.click(css("tbody tr:first-child .row-link"))
  for order in ["3 | 1 | 2", "2 | 1 | 3"] {
    expect text_of(tab, ".row-link") == order and text_of(tab, ".row-link[aria-current]") == "3"
    expect tab.is_visible("Wheel 3: what you saw, and what was true")
    tab.click("True")
  }
}
