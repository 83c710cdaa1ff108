import test_tabs { css, open_tab }
import ./playing { clock_out, start_shift, text_of }

with test_tabs

test "the best result outlasts a worse one and a reload, and the next shift is suggested" {
  tab = start_shift("The apprentice")
  for (wheel, notches) in [(1, 132), (2, 97), (3, 170)] {
    tab.click("Wheel {wheel}")
    tab.type("Brake notches", "{notches}")
  }

  clock_out(tab)
  tab.click("Same wheels again")
  clock_out(tab)
  expect tab.is_visible("0 of 3 wheels passed")
  tab.reload()
  expect text_of(tab, ".best") == "Best: 3 of 3"
  expect tab.name_of(css(".suggested")) == "Morning shift"
}

test "damaged or full storage doesn't stop a shift" {
  tab = open_tab("/")
  tab.store(:local, "records", "not json")
  tab.set_storage_full(true)
  tab.reload()
  expect tab.count(css(".best")) == 0 and tab.name_of(css(".suggested")) == "The apprentice"
  tab.click("The apprentice")
  clock_out(tab)
  expect tab.is_visible("0 of 3 wheels passed")
}
