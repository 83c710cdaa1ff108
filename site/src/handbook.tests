import test_tabs { wait }
import ./playing { clock_out, start_shift, text_of }

with test_tabs

test "at night, the help says how to work out a rate" {
  tab = start_shift("Night shift")
  tab.click("Pause & help")
  steps = text_of(tab, ".handbook li")
  expect not steps.contains("mark")
  expect steps.contains("Type a rate that divides posted speed × spokes.")
  expect steps.contains("Check the standstill at other such rates.")
  expect steps.contains("The next one is rate ÷ spokes notches away.")
}

test "at night, the replay says what was wrong with a rate" {
  tab = start_shift("Night shift")
  wait(1s)
  clock_out(tab)
  expect text_of(tab, ".replay p").starts_with(
    "The rate didn't divide posted speed × spokes, so even a true wheel would drift. At 437 "
  )
}
