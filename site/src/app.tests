import test_tabs { css, open_tab }

with test_tabs

test "a click carries the lamp to a wheel" {
  tab = open_tab("/")
  expect tab.count(css(".stand")) == 12
  tab.click("Wheel 7")
  expect tab.name_of(css(".stand[aria-pressed=true]")) == "Wheel 7"
}
