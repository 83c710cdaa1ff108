import test_tabs { BrowserTab, css, wait }
import ./playing { about_to_collapse, clock_out }

with test_tabs

const notice = ".toast"

// Whether any notice lies over a stand, which holds a wheel and its plate, the clock or a control.
fn covers_the_work(tab: BrowserTab) -> Bool {
  if not tab.is_visible(css(notice)) { return false }
  work = tab.bounding_boxes(css(".stand, .controls, [role=timer], .masthead > button"))
  tab.bounding_boxes(css(notice)).any(box => work.any(part => part.overlaps(box)))
}

test "when three wheels fall together, no notice hides the work, or then the score" {
  set_time_limit(5m)
  tab = about_to_collapse()
  while tab.count(css(".lost")) == 0 { wait(40ms) }
  wait(960ms)
  expect tab.count(css(".lost")) >= 3 and tab.has_text(css("body"), "shaken loose.")
  expect not covers_the_work(tab)
  clock_out(tab)
  for _ in 0..12 {
    expect tab.is_visible("0 of 12 wheels passed")
    expect not tab.has_text(css("body"), "has shaken loose") and tab.count(css(notice)) == 0
    wait(500ms)
  }
}
