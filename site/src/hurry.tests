// Hurrying through a quiet spell, from the controls. Waits are in real time.
import test_tabs { BrowserTab, css, open_tab, wait }
import ./playing {
  abandon_shift, clock_out, is_hurried, peek_at_queue, set_error, shake_of, sheet_rows,
  start_long_shift, text_of, time_left,
}
import ./words

with test_tabs

// The apprentice's shift, with the lamp on a wheel that stands falsely still.
fn at_wheel_3() -> BrowserTab {
  tab = start_long_shift("The apprentice")
  tab.click("Wheel 3")
  tab.click("Chalk mark 600")
  tab
}

test "one press runs the clock four times as fast, another stops that, and the report keeps shift time" {
  set_time_limit(5m)
  tab = at_wheel_3()
  for (is_on, left) in [(true, "3:20"), (false, "3:10")] {
    tab.click("Hurry")
    wait(10s)
    expect is_hurried(tab) == is_on and time_left(tab) == left
    expect text_of(tab, ".seems") == "Seems to stand still"
  }

  clock_out(tab)
  expect sheet_rows(tab)[2] == "3 600 650 50 s Too fast"
}

test "a hurry eases off just enough for spokes that race, on a slow screen too" {
  set_time_limit(10m)

  // At 7.2 spokes a second, two fifths of a gap take 55 ms. That's 33 seconds in 600 frames, but a
  // test's frames are a whole 16 ms, so it has 625.
  (notches, frame_rate, seconds) = each((131, 60, 34), (120, 60, 40), (120, 30, 24))
  tab = at_wheel_3()
  tab.click("Chalk mark 900")
  tab.type("Brake notches", "{notches}")
  wait(5400ms)
  tab.set_frame_rate(frame_rate)
  tab.click("Hurry")
  wait(10s)
  expect time_left(tab) == words.clock(235 - seconds)
}

test "a held H is one press, a pause or a question leaves Hurry as it was, and a new shift doesn't" {
  set_time_limit(5m)
  tab = at_wheel_3()
  tab.key_down("h")
  for _ in 0..5 {
    wait(1s)
    tab.key_repeat("h")
    expect is_hurried(tab)
  }

  tab.key_up("h")
  expect time_left(tab) == "3:40"
  for (question, answer) in [("Pause & help", "Back to work"), ("Clock out", "Keep working")] {
    tab.click(question)
    tab.press("h")
    wait(10s)
    tab.click(answer)
    expect is_hurried(tab) and time_left(tab) == "3:40"
  }

  abandon_shift(tab)
  tab.click("The full dozen")
  wait(1100ms)
  expect not is_hurried(tab) and time_left(tab) == "3:59"
}

test "H turns nothing on during a pause, and a held Enter is one press too" {
  set_time_limit(2m)
  tab = at_wheel_3()
  for key in ["p", "h", "p"] { tab.press(key) }
  expect not is_hurried(tab)
  tab.focus("Hurry")
  tab.key_down("enter")
  tab.key_repeat("enter")
  tab.key_up("enter")
  expect is_hurried(tab)
  tab.press("h")
  expect not is_hurried(tab)
}

test "the first screen and the report have no Hurry" {
  set_time_limit(2m)
  tab = open_tab("/")
  tab.press("h")
  expect not tab.is_visible("Hurry")
  tab.click("Night shift")
  expect tab.is_visible("Hurry") and not is_hurried(tab)
  clock_out(tab)
  expect not tab.is_visible("Hurry")
}

// The report's summary and rows, and then each wheel's chart and replay in words.
fn read_report(tab: BrowserTab) -> List<Text> {
  tab.resize(1280, 800)
  rows = tab.texts(css("header hgroup")) + sheet_rows(tab)
  charts = List.filled_by(tab.count(css(".badge")), index => {
    tab.click("Chart wheel {index + 1}")
    "{tab.name_of(css("#chart"))} {text_of(tab, ".replay")}"
  })

  tab.resize(320, 480)
  rows + charts
}

// Mends the apprentice's first two wheels, and watches the third until the whistle.
fn mend_two_wheels(tab: BrowserTab, is_hurrying: Bool) -> List<Text> {
  tab.type("Brake notches", "132")
  tab.click("Wheel 2")
  tab.type("Brake notches", "97")
  tab.click("Wheel 3")
  tab.click("Chalk mark 600")
  if is_hurrying { tab.click("Hurry") }
  wait(if is_hurrying { 59_880ms } else { 239_880ms })
  expect time_left(tab) == "0:01"
  wait(200ms)
  read_report(tab)
}

test "a hurried shift takes a minute, counts toward the best, and has an unhurried one's report" {
  set_time_limit(20m)
  tab = start_long_shift("The apprentice")
  hurried = mend_two_wheels(tab, true)
  expect hurried[0].starts_with("2 of 3 wheels passed") and hurried[3] == "3 600 650 240 s Too fast"
  tab.click("Same wheels again")
  expect not is_hurried(tab)
  abandon_shift(tab)
  expect text_of(tab, ".best") == "Best: 2 of 3"
  tab.click("The apprentice")
  expect mend_two_wheels(tab, false) == hurried
}

// Each label that tells of a noise or a fall, with the number of its wheel.
fn alarms(tab: BrowserTab) -> List<(Text, Text)> {
  wheels = tab.texts(css(".noise + .plate b"))
  labels = tab.texts(css(".noise"))
  List.filled_by(wheels.size, index => (wheels[index], labels[index]))
}

fn time_gone(tab: BrowserTab) -> Text {
  [minutes, seconds] = time_left(tab).split(':').list().filter_map(part => part.to_int())
    else panic("a clock has two parts")
  words.clock(180 - 60 * minutes - seconds)
}

test "Hurry turns itself off in just the frames that bring a noise or a fall, even when muted" {
  set_time_limit(20m)
  tab = start_long_shift("Morning shift")
  for button in ["Mute", "Hurry"] { tab.click(button) }
  var before = alarms(tab), stops = List<(Text, Text, Text)>()
  while time_left(tab) != "0:01" {
    wait(40ms)
    now = alarms(tab)
    news = now.filter(alarm => not before.has(alarm))
    expect is_hurried(tab) == news.is_empty()
    for (wheel, label) in news { stops.push((wheel, label, time_gone(tab))) }
    if not news.is_empty() { tab.press("h") }
    before = now
  }

  wait(1s)
  report = read_report(tab)
  falls = stops.count(stop => stop.1 == "Shaken loose")
  expect falls == tab.count(css(".fell")) and 0 < falls < stops.size
  for (name, label, time) in stops {
    wheel = name.to_int() else panic("it's a number")
    expect report[if label == "Shaken loose" { wheel } else { 6 + wheel }].contains(" at {time}")
  }
}

test "in Piecework, a hurry goes on through a reading and a signing, and brings the next wheel sooner" {
  set_time_limit(5m)
  tab = start_long_shift("Piecework")
  dealt = peek_at_queue(tab, 1)[0]
  set_error(tab, dealt, if dealt.rpm < dealt.posted { -80 } else { 80 })

  // A wheel that is signed as it comes shows no spokes to slow the hurry. No fault is before 0:25.
  tab.click("Wheel 5-1")
  tab.press("h")
  for _ in 0..6 {
    tab.press("g")
    wait(720ms)
    expect tab.is_visible("Empty stand 5")
    wait(40ms)
    expect not tab.is_visible("Empty stand 5")
  }

  expect shake_of(tab, 1) == "Shake 0%" and tab.is_visible("Wheel 5-7")
  wait(1440ms)
  expect shake_of(tab, 1) == "Shake 16%" and is_hurried(tab)
}
