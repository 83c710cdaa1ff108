// How numbers are written on the page.

pub fn clock(seconds: Int) -> Text { "{seconds / 60}:{(seconds % 60).zero_pad(2)}" }

expect clock(0) == "0:00" and clock(245) == "4:05"

// A speed without its sign, in tenths of a turn a minute. It's rounded up, or a drift that fails by
// a hair would seem to pass.
pub fn rpm(speed: Int) -> Text {
  tenths = speed.abs().ceil_div(100)
  if tenths % 10 == 0 { "{tenths / 10}" } else { "{tenths / 10}.{tenths % 10}" }
}

expect rpm(720_000) == "720" and rpm(719_960) == "720" and rpm(-12_340) == "12.4"

// A gain or a loss, with its sign.
pub fn gain(pay: Int) -> Text {
  if pay > 0 { "+{pay}" } else if pay < 0 { "−{-pay}" } else { "0" }
}

pub fn shillings(pay: Int) -> Text {
  "{if pay < 0 { "−" } else { "" }}{pay.abs().with_noun("shilling", "shillings")}"
}

expect [1, 0, -2].map(gain) == ["+1", "0", "−2"]
expect [-4, -1, 0, 1].map(shillings) == ["−4 shillings", "−1 shilling", "0 shillings", "1 shilling"]
