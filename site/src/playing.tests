// Steps that the page tests share. The apprentice's wheels are always the same:
//   1. Posted 720, with 4 spokes, and truly at 732.
//   2. Posted 900, with 6 spokes, and truly at 877.
//   3. Posted 600, with 12 spokes, and truly at 650.
import test_tabs { BrowserTab, css, open_tab, wait }

pub fn start_shift(title: Str) -> BrowserTab {
  tab = open_tab("/")
  tab.set_frame_rate(25)
  tab.click(title)
  tab
}

// A small window is quicker to paint, which matters when minutes of frames have to run.
pub fn start_long_shift(title: Str) -> BrowserTab {
  tab = start_shift(title)
  tab.resize(320, 480)
  tab
}

pub fn text_of(tab: BrowserTab, selector: Str) -> Text { tab.texts(css(selector)).join(" | ") }

pub fn shake_of(tab: BrowserTab, wheel: Int) -> Text {
  tab.name_of(css("#plate-{wheel - 1} .shake"))
}

pub fn time_left(tab: BrowserTab) -> Text { text_of(tab, "[role=timer]") }

pub fn is_hurried(tab: BrowserTab) -> Bool { tab.attribute("Hurry", "aria-pressed") == "true" }

// The lit wheel's name, what the lamp's box and slider show, and the brake's figure and slider.
pub fn settings(tab: BrowserTab) -> List<Text> {
  [
    text_of(tab, ".close-up h2"), tab.value("Flashes a minute"), tab.value("Lamp rate"),
    text_of(tab, ".notches"), tab.value("Brake notches"),
  ]
}

const sheet_row = "tbody tr:has(.badge)"

pub fn sheet_rows(tab: BrowserTab) -> List<Text> { tab.texts(css(sheet_row)) }

// The columns are numbered from 1.
pub fn sheet_column(tab: BrowserTab, number: Int) -> List<Text> {
  tab.texts(css("{sheet_row} > :nth-child({number})"))
}

pub const abandoning: List<Text> = ["Pause & help", "Abandon shift", "Abandon it"]

pub fn abandon_shift(tab: BrowserTab) {
  for button in abandoning { tab.click(button) }
}

pub fn clock_out(tab: BrowserTab) {
  tab.click("Clock out")
  tab.click("Go to inspection")
}

// Wheel 3 is truly 50 fast. It stands still for four seconds, and runs 10 backward for four more.
pub fn fooled_by_wheel_3() -> BrowserTab {
  tab = start_shift("The apprentice")
  tab.click("Wheel 3")
  for mark in [600, 720] {
    tab.click("Chalk mark {mark}")
    wait(4080ms)
  }

  clock_out(tab)
  tab
}

// A wheel as it reached its stand. `rpm` is its true speed.
pub data Dealt { posted: Int, rpm: Int, spokes: Int }

// How many spokes seem to go by in a minute. Backward is negative.
pub fn spokes_a_minute(dealt: Dealt, rate: Int) -> Int {
  ahead = dealt.rpm * dealt.spokes % rate
  if 2 * ahead <= rate { ahead } else { ahead - rate }
}

fn numbers_in(text: Str) -> List<Int> { text.split(' ').list().filter_map(word => word.to_int()) }

// Learns each wheel's true starting speed from the report, and then begins the same shift again.
pub fn peek_at_deal(tab: BrowserTab) -> List<Dealt> {
  plates = tab.texts(css(".plate"))
  clock_out(tab)
  dealt = plates.map(plate => {
    [wheel, posted, spokes] = numbers_in(plate) else panic("a plate has three numbers")
    tab.click("Chart wheel {wheel}")
    tab.type("Moment", "0")
    truth = text_of(tab, ".truth b")
    error = if truth == "dead on" { 0 } else { numbers_in(truth)[0] }
    rpm = if truth.ends_with("slow") { posted - error } else { posted + error }
    Dealt { posted, rpm, spokes }
  })

  tab.click("Same wheels again")
  dealt
}

// Sets wheel 1 to run 100 rpm or more from its posted speed, so it lasts a little over 104 seconds.
pub fn doom_wheel_1(tab: BrowserTab) -> Dealt {
  dealt = peek_at_deal(tab)[0]
  tab.type("Brake notches", if dealt.rpm > dealt.posted { "0" } else { "240" })
  dealt
}

// The full dozen with every brake hard on, about a second before most of them come loose together.
pub fn about_to_collapse() -> BrowserTab {
  tab = start_long_shift("The full dozen")
  for wheel in 1..=12 {
    tab.click("Wheel {wheel}")
    tab.type("Brake notches", "240")
  }

  wait(100s)
  while tab.count(css(".shake[aria-label='Shake 99%']")) == 0 { wait(40ms) }
  tab.resize(1280, 800)
  tab
}

// Learns the first wheels of Piecework's first stand from the report, and then begins it again.
pub fn peek_at_queue(tab: BrowserTab, count: Size) -> List<Dealt> {
  spokes = List.filled_by(count, _ => {
    plate = numbers_in(text_of(tab, ".close-up hgroup p"))
    tab.press("g")
    wait(3100ms)
    plate[2]
  })

  clock_out(tab)
  rows = sheet_rows(tab).map(row => numbers_in(row))
  tab.click("Same wheels again")
  List.filled_by(count, at => Dealt { posted: rows[at][0], rpm: rows[at][1], spokes: spokes[at] })
}

// Sets the brake so that the lit wheel will run so much faster than its posted speed.
pub fn set_error(tab: BrowserTab, dealt: Dealt, rpm: Int) {
  tab.type("Brake notches", "{120 + dealt.rpm - dealt.posted - rpm}")
}

// The apprentice's shift, just under half a second after the lamp was set.
pub fn watching(wheel: Int, rate: Int, frame_rate: Size = 25) -> BrowserTab {
  tab = start_shift("The apprentice")
  tab.set_frame_rate(frame_rate)
  tab.click("Wheel {wheel}")
  tab.type("Lamp rate", "{rate}")
  wait(480ms)
  tab
}
