import test_tabs { BrowserTab, css, wait }
import ./playing { abandon_shift, about_to_collapse, clock_out }

with test_tabs

const notice = ".notice"

// Whether any notice lies over a stand, which holds a wheel and its plate, the clock or a control.
fn covers_the_work(tab: BrowserTab) -> Bool {
  if not tab.is_visible(css(notice)) { return false }
  work = tab.bounding_boxes(css(".stand, .controls, [role=timer], .masthead > button"))
  tab.bounding_boxes(css(notice)).any(box => work.any(part => part.overlaps(box)))
}

test "when three wheels fall together, no notice hides the work, or then the score" {
  set_time_limit(5m)
  tab = about_to_collapse()
  while tab.count(css(".lost")) == 0 { wait(40ms) }
  wait(960ms)
  expect tab.count(css(".lost")) >= 3 and tab.has_text(css("body"), "shaken loose.")
  expect not covers_the_work(tab)
  clock_out(tab)
  for _ in 0..12 {
    expect tab.is_visible("0 of 12 wheels passed")
    expect not tab.has_text(css("body"), "has shaken loose") and tab.count(css(notice)) == 0
    wait(500ms)
  }
}

test "however many wheels fall, each is announced, nothing's covered, and no notice outlasts the shift" {
  set_time_limit(5m)
  tab = about_to_collapse()
  var announced = Set<Int>()
  for _ in 0..60 {
    wait(40ms)
    for wheel in 1..=12 {
      if tab.has_text(css("[aria-live]"), "Wheel {wheel} has shaken loose.") {
        announced.add(wheel)
      }

      expect announced.has(wheel) == (tab.count(css("#stand-{wheel - 1} .lost")) == 1)
    }
  }

  expect announced.size >= 8 and tab.is_visible(css(notice))
  for height in [390, 540, 800] {
    for width in [320, 620, 859, 860, 1000, 1280, 1920] {
      tab.resize(width, height)
      expect not covers_the_work(tab) and not tab.overflows_horizontally(css("html"))
      if width >= 860 { expect tab.bounding_box(css(notice)).width >= 150.0 }
    }
  }

  abandon_shift(tab)
  expect not tab.has_text(css("body"), "shaken loose")
  tab.click("The full dozen")
  wait(1s)
  expect not tab.has_text(css("body"), "shaken loose")
}
