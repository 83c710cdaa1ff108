// Piecework shows the shake late, and a signed wheel's verdict not at all.
import test_tabs { BrowserTab, becomes_true, css, wait }
import ./pixels { filling, on_the_floor }
import ./playing {
  clock_out, peek_at_queue, set_error, shake_of, sheet_rows, start_long_shift, text_of,
}

with test_tabs

// Whether the left edge of wheel 1's rim moves.
fn jiggles(tab: BrowserTab) -> Bool {
  tab.resize(1280, 800)
  edge = on_the_floor(tab, 1).at(70.0)
  colors = List.filled_by(5, _ => {
    wait(40ms)
    edge.color(tab, 0.5)
  })

  tab.resize(320, 480)
  colors.any(color => color != colors[0])
}

test "a bar, its color and the jiggle show the latest reading, and a fall shows at once" {
  set_time_limit(10m)
  tab = start_long_shift("Piecework")
  dealt = peek_at_queue(tab, 1)[0]
  set_error(tab, dealt, if dealt.rpm < dealt.posted { -80 } else { 80 })
  tab.click("Wheel 5-1")
  wait(19s)
  expect shake_of(tab, 1) == "Shake 0%" and not jiggles(tab)
  wait(2s)
  expect shake_of(tab, 1) == "Shake 16%" and jiggles(tab)

  // The real shake passes 60% at 1:12.
  for (time, percent, alarms) in [(18s, 16, 0), (2s, 33, 0), (38s, 50, 0), (2s, 67, 1)] {
    wait(time)
    expect shake_of(tab, 1) == "Shake {percent}%" and tab.count(css("#plate-0.alarming")) == alarms
  }

  expect becomes_true(40s, () => tab.count(css("#stand-0 .lost")) == 1)
  expect text_of(tab, "[role=timer]") == "3:01" and shake_of(tab, 1) == "Shake 100%"
  expect tab.has_text(css("[role=log]"), "Wheel 1-1 has shaken loose.")
  tab.click("Wheel 1-1")
  tab.press("g")
  expect tab.is_disabled("Sign off") and text_of(tab, ".seems") == "Shaken loose"
  clock_out(tab)
  rows = sheet_rows(tab)
  expect rows.size == 6 and rows[0].contains("Fell at 1:59") and rows[0].ends_with("Loose No −2")
}

test "signing for a true standstill and for a false one look alike, even at other marks" {
  set_time_limit(10m)
  tab = start_long_shift("Piecework")
  dealt = peek_at_queue(tab, 1)[0]
  marks = tab.texts(css(".chalk button")).filter_map(mark => mark.to_int())
  rate = marks.last_where(it => it % dealt.spokes == 0 and it / dealt.spokes <= 110)
    else panic("every wheel has a trap")
  trap = rate / dealt.spokes * if dealt.rpm < dealt.posted { -1 } else { 1 }

  tries = [(0, "+1"), (trap, "−2")].map(((error, pay)) => {
    set_error(tab, dealt, error)

    // The spokes come to rest wherever they happen to, so the lamp is away until the last moment.
    tab.click("Wheel 5-1")
    tab.type("Lamp rate", "{rate}")
    wait(19s)
    tab.click("Wheel 1-1")
    expect text_of(tab, ".seems") == "Seems to stand still"
    tab.press("g")

    // This goes on past the reading at 0:20, and the next wheel's arrival.
    circles = [on_the_floor(tab, 1), filling(tab, "#close-up")]
    sights = List.filled_by(16, frame => {
      tab.press("{frame % 4 + 1}")
      wait(200ms)
      bars = List.filled_by(6, stand => shake_of(tab, stand + 1))
      colors = circles.flat_map(circle => circle.colors(tab, 7))
      (text_of(tab, ".masthead, .floor, .close-up"), bars, colors)
    })

    clock_out(tab)
    expect sheet_rows(tab)[0].ends_with(pay)
    tab.click("Same wheels again")
    sights
  })

  expect tries[0] == tries[1]
}

test "a fault's noise goes with the wheel that's signed, and isn't on the next one's chart" {
  set_time_limit(10m)
  tab = start_long_shift("Piecework")
  expect becomes_true(75s, () => tab.count(css(".noise")) == 1)
  stand = text_of(tab, ".noise + .plate b").first_bytes(1)
  tab.click("Wheel {stand}-1")
  wait(1s)
  tab.press("g")
  expect tab.count(css(".noise")) == 0
  wait(3100ms)
  expect tab.count(css(".noise")) == 0 and tab.is_visible("Wheel {stand}-2")
  clock_out(tab)
  for turn in 1..=2 {
    tab.click("Chart wheel {stand}-{turn}")
    expect tab.name_of(css("#chart")).contains(" The b") == (turn == 1)
  }
}
