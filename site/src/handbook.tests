import test_tabs { css, wait }
import ./playing { start_shift, text_of }
import ./rules/shifts { Shift }

with test_tabs

test "at night, the help says how to work out a rate" {
  tab = start_shift("Night shift")
  tab.click("Pause & help")
  steps = text_of(tab, ".handbook li")
  expect not steps.contains("mark")
  expect steps.contains("Type a rate that divides posted speed × spokes.")
  expect steps.contains("Check the standstill at other such rates.")
  expect steps.contains("The next one is rate ÷ spokes notches away.")
}

test "a shift's controls and help speak of marks just if it has some" {
  set_time_limit(3m)
  tab = start_shift(Shift.all[each(0..Shift.all.size)].title)
  has_marks = tab.count(css(".chalk button")) > 0
  wait(1s)
  tab.click("Pause & help")
  tab.click("Keys")
  for words in ["mark", "Set a chalk mark.", "Try the other marks.", "Chalk mark 4"] {
    expect text_of(tab, "body").contains(words) == has_marks
  }
}

test "abandoning a shift asks first, and the shift waits for the answer" {
  set_time_limit(2m)
  tab = start_shift("The apprentice")
  tab.type("Brake notches", "132")
  tab.click("Pause & help")
  tab.click("Abandon shift")
  expect tab.is_visible("Abandon this shift?")
  for key in ["p", "d"] { tab.press(key) }
  wait(5s)
  if each(true, false) { tab.click("Keep the shift") } else { tab.press("escape") }
  wait(1s)
  expect tab.is_visible("Tea break") and not tab.is_visible("Abandon this shift?")
  expect text_of(tab, "[role=timer]") == "4:00" and text_of(tab, ".notches") == "132"

  tab.click("Abandon shift")
  tab.click("Abandon it")
  expect tab.count(css(".shift")) == 6 and tab.count(css(".best, dialog")) == 0
  expect tab.stored(:local, "records") is none
}

test "no button ends a shift by one press, a double click or a second Enter" {
  set_time_limit(5m)
  tab = start_shift("The apprentice")
  (width, height) = each((1280, 800), (360, 660), (844, 390))
  tab.resize(width, height)
  for place in [".masthead", ".handbook"] {
    if place == ".handbook" { tab.press("p") }
    dialogs = tab.count(css("dialog"))
    for label in tab.texts(css("{place} button:not(.icon)")) {
      for slip in 0..3 {
        match slip {
          0 => tab.click(label)
          1 => tab.double_click(label)
          else => {
            tab.press_in(label, "enter")
            tab.press("enter")
          }
        }

        expect tab.count(css("[role=timer]")) == 1
        while tab.count(css("dialog")) > dialogs { tab.press("escape") }
        if tab.count(css("dialog")) < dialogs { tab.click("Pause & help") }
      }
    }
  }
}

test "the help explains signing, pay and the late readings in Piecework alone" {
  set_time_limit(2m)
  title = each("Piecework", "Morning shift")
  tab = start_shift(title)
  tab.click("Pause & help")
  tab.click("Keys")
  for words in [
    "Sign off",
    "no undoing",
    "earns one shilling if it passes, and costs two if it fails",
    "A loose wheel costs two",
    "read only every 20 seconds",
  ] {
    expect text_of(tab, ".handbook").contains(words) == (title == "Piecework")
  }

  expect text_of(tab, ".handbook dl").contains("Sign off") == (title == "Piecework")
  tab.click("Back to work")
  tab.click("Clock out")
  expect text_of(tab, "dialog").contains("will cost two shillings") == (title == "Piecework")
}

test "every shift's help explains Hurry and lists its key" {
  set_time_limit(3m)
  tab = start_shift(Shift.all[each(0..Shift.all.size)].title)
  tab.click("Pause & help")
  expect text_of(tab, ".handbook p").contains("Hurry (H) runs the mill four times as fast, until")
  tab.click("Keys")
  expect text_of(tab, ".handbook dl").contains("Hurry H")
}
