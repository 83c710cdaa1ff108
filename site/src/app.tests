import test_tabs { css, open_tab, role, wait }
import ./playing { clock_out, start_long_shift, time_left }

with test_tabs

test "a click carries the lamp to a wheel" {
  tab = open_tab("/")
  expect tab.count(css(".stand")) == 12
  tab.click("Wheel 7")
  expect tab.name_of(css(".stand[aria-pressed=true]")) == "Wheel 7"
}

test "the clock starts with the shift, and keeps time at any frame rate" {
  set_time_limit(2m)
  tab = open_tab("/")
  tab.resize(320, 480)
  tab.set_frame_rate(each(30, 144))
  wait(1s)
  tab.click("Morning shift")
  expect tab.count(css(".stand")) == 6 and tab.texts(role(:timer)) == ["3:00"]
  wait(1900ms)
  expect tab.texts(role(:timer)) == ["2:59"]
  wait(200ms)
  expect tab.texts(role(:timer)) == ["2:58"]
}

// test/late_clock.py sees the color that this gives it.
test "the clock is marked as late for its last thirty seconds" {
  set_time_limit(10m)
  tab = start_long_shift("The apprentice")
  for (time, left, marked) in [(209_500ms, "0:31", 0), (1s, "0:30", 1)] {
    wait(time)
    expect time_left(tab) == left and tab.count(css("[role=timer].late")) == marked
  }
}

test "each plate gives its wheel's posted speed and spokes" {
  tab = open_tab("/")
  tab.click("The apprentice")
  expect tab.texts(css(".plate"))
    == ["1 720 rpm 4 spokes", "2 900 rpm 6 spokes", "3 600 rpm 12 spokes"]
}

test "muting is remembered" {
  tab = open_tab("/")
  expect tab.attribute("Mute", "aria-pressed") == "false"
  tab.click("Mute")
  tab.reload()
  expect tab.attribute("Mute", "aria-pressed") == "true"
}

test "a hidden tab loses no time" {
  tab = open_tab("/")
  tab.click("The apprentice")
  tab.hide()
  wait(5m)
  tab.show()
  wait(200ms)
  expect tab.texts(role(:timer)) == ["4:00"]
}

test "clicking and typing at random breaks nothing, on a shift or in its report" {
  set_time_limit(5m)
  tab = open_tab("/")
  tab.set_frame_rate(2)
  tab.click(each("Morning shift", "Piecework"))
  tab.press("g")
  if each(false, true) { clock_out(tab) }
  tab.run_random_steps(60)
  expect tab.count(css("main")) == 1
}
