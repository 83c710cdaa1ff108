import test_tabs { BrowserTab, css, wait }
import ./playing { clock_out, shake_of, sheet_column, start_shift, text_of }

with test_tabs

fn obey(tab: BrowserTab, order: Str, button: Str, times: Int = 1) {
  expect text_of(tab, ".foreman b") == order
  for _ in 0..times { tab.click(button) }
  wait(700ms)
}

test "an apprentice who does as the foreman says meets a false standstill, and passes" {
  set_time_limit(3m)
  tab = start_shift("The apprentice")
  obey(tab, "Set the lamp to the chalk mark 720.", "Chalk mark 720")
  obey(tab, "Tighten the brake until it stands.", "Tighten 10")
  obey(tab, "Pick wheel 2 to carry the lamp there.", "Wheel 2")
  obey(tab, "Set the lamp to the chalk mark 900.", "Chalk mark 900")
  obey(tab, "Ease the brake until it stands.", "Ease 10", times: 2)
  tab.click("Ease 1")
  wait(500ms)
  obey(tab, "Pick wheel 3 to carry the lamp there.", "Wheel 3")
  obey(tab, "Set the lamp to the chalk mark 600.", "Chalk mark 600")
  obey(tab, "Try another chalk mark.", "Chalk mark 720")
  obey(tab, "Tighten by tens, whichever way it seems to go.", "Tighten 10", times: 3)
  obey(tab, "Tighten the brake until it stands.", "Tighten 10", times: 2)
  expect text_of(tab, ".foreman b") == "Clock out, and see what was really happening."
  clock_out(tab)
  expect tab.is_visible("3 of 3 wheels passed")
  tab.click("Next: Morning shift")
  expect tab.count(css(".foreman")) == 0
}

test "the foreman talks an apprentice back from braking far too hard" {
  tab = start_shift("The apprentice")
  tab.click("Chalk mark 720")
  obey(tab, "Tighten the brake until it stands.", "Tighten 10", times: 12)
  obey(tab, "Ease by tens, whichever way it seems to go.", "Ease 10", times: 4)
  obey(tab, "Ease the brake until it stands.", "Quicken the lamp")
  obey(tab, "Set the lamp to the chalk mark 720.", "Chalk mark 720")
}

test "at a false standstill, the foreman says whether the wheel gains a spoke or loses one" {
  set_time_limit(2m)
  tab = start_shift("The apprentice")
  for button in ["Wheel 3", "Chalk mark 600"] { tab.click(button) }
  for (notches, verb) in [(120, "gains"), (220, "loses")] {
    tab.type("Brake notches", "{notches}")
    wait(3s)
    expect text_of(tab, ".seems") == "Seems to stand still"
    expect text_of(tab, ".foreman p")
      == "Looks right, but its shake bar is growing. It {verb} a whole spoke between flashes."
    expect text_of(tab, ".foreman b") == "Try another chalk mark."
  }
}

test "the example in README.md plays as it's shown" {
  set_time_limit(3m)
  tab = start_shift("The apprentice")
  for button in ["Wheel 3", "Chalk mark 600"] { tab.click(button) }
  wait(5s)
  expect text_of(tab, ".seems") == "Seems to stand still" and shake_of(tab, 3) == "Shake 1%"
  tab.click("Chalk mark 720")
  expect text_of(tab, ".seems") == "Seems to creep backward"
  obey(tab, "Tighten by tens, whichever way it seems to go.", "Tighten 10", times: 5)
  expect text_of(tab, ".notches") == "170"
  wait(300ms)
  for mark in [600, 720, 800, 900] {
    tab.click("Chalk mark {mark}")
    expect text_of(tab, ".seems") == "Seems to stand still"
  }

  clock_out(tab)
  expect tab.is_visible("1 of 3 wheels passed") and sheet_column(tab, 3)[2] == "600"
}
