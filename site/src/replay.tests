import test_tabs { css, wait }
import ./playing { clock_out, fooled_by_wheel_3, start_shift, text_of }
import ./rules/shifts { Shift }

test "the replay says what was seen and what was true at each moment" with test_tabs {
  tab = fooled_by_wheel_3()
  expect text_of(tab, "figcaption") == "You saw a standstill | It was 50 rpm fast"
  expect text_of(tab, ".replay p")
    == "A false standstill. At 600 flashes a minute, 13.00 spokes went by between flashes. "
      + "At the posted speed it would be 12.00. Any whole number looks still."

  tab.type("Moment", "24")
  expect text_of(tab, "figcaption") == "You saw 10 rpm backward | It was 50 rpm fast"
  expect text_of(tab, ".replay p")
    == "Your eye followed the wrong spoke. At 720 flashes a minute, 10.83 spokes went by between "
      + "flashes. At the posted speed it would be 10.00."

  tab.click("Chart wheel 2")
  expect text_of(tab, "figcaption") == "You saw a blur | It was 23 rpm slow"
}

test "the replay tells of a long visit, a glance and a wheel that was never lit" with test_tabs {
  set_time_limit(2m)
  tab = start_shift("The apprentice")
  tab.click("Chalk mark 720")
  wait(3s)
  tab.click("Wheel 2")
  wait(500ms)
  clock_out(tab)
  expect tab.is_visible("Wheel 1: what you saw, and what was true")
  expect text_of(tab, "figcaption") == "You saw 12 rpm forward | It was 12 rpm fast"
  expect text_of(tab, ".replay p")
    == "The lamp told the truth. At 720 flashes a minute, 4.07 spokes went by between flashes. "
      + "At the posted speed it would be 4.00."

  tab.click("Chart wheel 2")
  expect text_of(tab, "figcaption") == "You saw 37 rpm forward | It was 23 rpm slow"
  expect text_of(tab, ".zooms button") == "Whole shift"
  tab.click("Chart wheel 3")
  expect text_of(tab, ".replay p")
    == "The lamp wasn't on this wheel. Point at the chart to see another moment."
}

test "at night, the replay says what was wrong with a rate" with test_tabs {
  tab = start_shift("Night shift")
  wait(1s)
  clock_out(tab)
  expect text_of(tab, ".replay p").starts_with(
    "The rate didn't divide posted speed × spokes, so even a true wheel would drift. At 437 "
  )
}

test "a shift's report speaks of marks just if it has some" with test_tabs {
  set_time_limit(3m)
  tab = start_shift(Shift.all[each(0..Shift.all.size)].title)
  has_marks = tab.count(css(".chalk button")) > 0
  wait(1s)
  clock_out(tab)
  for words in ["mark", "The lamp was off its marks"] {
    expect text_of(tab, "body").contains(words) == has_marks
  }
}

test "a fallen wheel isn't called a standstill, though the lamp is on it" {
  fallen = Reading { posted_rpm: 600, spokes: 12, speed: 0, rate: 600 }
  expect what_was_seen(fallen) == "a fallen wheel" and what_was_true(fallen) == "stopped"
}

test "a wheel that fails by a hair isn't replayed at a passing speed" {
  reading = Reading { posted_rpm: 720, spokes: 4, speed: 723_040, rate: 723 }
  expect reading.story() == :false_standstill and what_was_true(reading) == "3.1 rpm fast"
}

// The speed that a caption gives, in thousandths of an rpm.
fn read_back(caption: Str) -> Int {
  if caption is "dead on" | "a standstill" { return 0 }
  figure = caption.cut(' ').0.to_float() else panic("it begins with a number")
  size = (figure * 1000.0).round().to_int_clamped()
  if caption.ends_with("slow") or caption.ends_with("backward") { -size } else { size }
}

test "each caption is true to a tenth of an rpm, and on the right side of the tolerance" {
  for error in -5000..=5000 {
    // At this rate, what's seen is the true error.
    reading = Reading { posted_rpm: 720, spokes: 4, speed: 720_000 + error, rate: 720 }
    for shown in [read_back(what_was_seen(reading)), read_back(what_was_true(reading))] {
      expect (shown - error).abs() < 100 and (shown.abs() <= 3000) == (error.abs() <= 3000)
    }
  }
}
