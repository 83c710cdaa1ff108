// Whole shifts of Piecework, read back from the report.
import test_tabs { BrowserTab, css, wait }
import ./playing { clock_out, sheet_column, sheet_rows, start_long_shift, text_of }

with test_tabs

fn figure(text: Str) -> Int { text.replace("−", "-").to_int() else panic("it's a number") }

fn sign_at(tab: BrowserTab, stand: Int) {
  tab.click(css("#stand-{stand - 1}"))
  tab.press("g")
}

test "the report leads with the pay, and has a row for each wheel with its signing and its pay" {
  set_time_limit(5m)

  // A first try, in which every wheel is signed as it was dealt, tells how fast each one is.
  tab = start_long_shift("Piecework")
  for stand in 1..=2 { sign_at(tab, stand) }
  clock_out(tab)
  (posted, speeds) = (sheet_column(tab, 2).map(figure), sheet_column(tab, 3))
  tab.click("Same wheels again")

  // Wheel 1-1 is mended, and 2-1 is set to run 80 fast.
  tab.type("Brake notches", "{120 + figure(speeds[0]) - posted[0]}")
  tab.click("Wheel 2-1")
  tab.type("Brake notches", "{120 + figure(speeds[2]) - posted[2] - 80}")
  for stand in 1..=2 {
    wait(5040ms)
    sign_at(tab, stand)
  }

  clock_out(tab)
  expect sheet_column(tab, 1) == ["1-1", "1-2", "2-1", "2-2", "3-1", "4-1", "5-1", "6-1"]
  expect sheet_rows(tab)[0].starts_with("1-1 {posted[0]} {posted[0]} ")
  expect sheet_rows(tab)[2].starts_with("2-1 {posted[2]} {posted[2] + 80} ")
  expect sheet_rows(tab)[0].ends_with(" Passed 0:05 +1")
    and sheet_rows(tab)[2].ends_with(" Too fast 0:10 −2")

  // Of the rest, only those that fell cost anything.
  fallen = sheet_rows(tab).count(row => row.contains("Fell at ") and row.ends_with(" Loose No −2"))
  expect fallen > 0 and sheet_rows(tab).count(row => row.ends_with(" No 0")) == 6 - fallen
  expect text_of(tab, "h2") == "Pay: −{1 + 2 * fallen} shillings. 1 of 2 signed wheels passed"
  for width in [320, 360, 390, 500, 1000, 1280] {
    tab.resize(width, 800)
    expect not tab.overflows_horizontally(css("html, .findings"))
  }
}

test "the same wheels come to each stand again, in whatever order the stands are worked" {
  set_time_limit(5m)
  tab = start_long_shift("Piecework")
  tries = [(0s, [1, 1, 1, 2, 2]), (10s, [2, 2, 1, 1, 1])].map(((delay, stands)) => {
    wait(delay)
    var plates = List<Text>()
    for stand in stands {
      sign_at(tab, stand)
      wait(3040ms)
      plates.push(text_of(tab, ".close-up hgroup"))
    }

    clock_out(tab)

    arrivals = ["1-1", "1-2", "1-3", "1-4", "2-1", "2-2", "2-3"].map(name => {
      tab.click("Chart wheel {name}")
      tab.type("Moment", "0")
      text_of(tab, ".truth b")
    })

    tab.click("Same wheels again")
    (arrivals, plates.sorted())
  })

  expect tries[0] == tries[1]
}

fn is_in_view(tab: BrowserTab, selector: Str, height: Int) -> Bool {
  box = tab.bounding_box(css(selector))
  box.y >= 0.0 and box.y + box.height <= F64(height)
}

test "600 wheels that are signed as they arrive fill a sheet that adds up, and can be charted" {
  set_time_limit(20m)
  tab = start_long_shift("Piecework")
  for _ in 0..100 {
    for key in ["right", "right", "down", "left", "left", "up"] {
      tab.press("g")
      tab.press(key)
    }

    wait(3s)
  }

  wait(200ms)
  names = List.filled_by(600, at => "{at / 100 + 1}-{at % 100 + 1}")
  expect sheet_column(tab, 1) == names
  (pay, passed) =
    (sheet_column(tab, 7).sum(figure), sheet_column(tab, 5).count(it => it == "Passed"))
  expect pay == 3 * passed - 1200
  expect text_of(tab, "h2") == "Pay: −{-pay} shillings. {passed} of 600 signed wheels passed"

  for (width, height) in [(1280, 800), (390, 844)] {
    tab.resize(width, height)
    expect not tab.overflows_horizontally(css("html, .findings"))
    for (name, time) in [("6-100", "4:57"), ("1-10", "0:27"), ("4-51", "2:30")] {
      tab.click("Chart wheel {name}")
      wait(200ms)
      expect tab.is_visible("Wheel {name}: what you saw, and what was true")
      expect text_of(tab, ".scrubber b") == time and is_in_view(tab, "#chart", height)
    }
  }

  // Sorting by wheel goes by stand and turn, and not by the spelling.
  for _ in 0..2 { tab.click("Wheel") }
  expect sheet_column(tab, 1) == names.reversed()
}
