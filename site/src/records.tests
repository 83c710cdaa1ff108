import json
import test_tabs { css, open_tab, wait }
import ./playing { abandon_shift, clock_out, start_shift, text_of }

with test_tabs

// What the page saved for a perfect apprentice, before there was Piecework.
const saved_earlier = `{"most_passed":{"apprentice":3}}`

test "the best result outlasts a worse one and a reload, and the next shift is suggested" {
  tab = start_shift("The apprentice")
  for (wheel, notches) in [(1, 132), (2, 97), (3, 170)] {
    tab.click("Wheel {wheel}")
    tab.type("Brake notches", "{notches}")
  }

  clock_out(tab)
  tab.click("Same wheels again")
  clock_out(tab)
  expect tab.is_visible("0 of 3 wheels passed")
  tab.reload()
  expect text_of(tab, ".best") == "Best: 3 of 3"
  expect tab.name_of(css(".suggested")) == "Morning shift"
}

test "damaged or full storage doesn't stop a shift" {
  tab = open_tab("/")
  tab.store(:local, "records", "not json")
  tab.set_storage_full(true)
  tab.reload()
  expect tab.count(css(".best")) == 0 and tab.name_of(css(".suggested")) == "The apprentice"
  tab.click("The apprentice")
  clock_out(tab)
  expect tab.is_visible("0 of 3 wheels passed")
}

test "a best pay can be negative, and is kept beside what an earlier page saved" {
  var records = json.decode<Records>(saved_earlier)
  for pay in [-4, -7] { records.add_pay(pay) }
  tab = open_tab("/")
  tab.store(:local, "records", json.encode(records))
  tab.reload()
  expect text_of(tab, ".best") == "Best: 3 of 3 | Best: −4 shillings"
}

test "the best pay outlasts a worse one, an abandoned shift and a reload" {
  set_time_limit(3m)
  tab = open_tab("/")
  tab.store(:local, "records", saved_earlier)
  tab.reload()
  tab.resize(320, 480)
  tab.set_frame_rate(25)
  tab.click("Piecework")

  // Each try signs for some spoiled wheels, and then leaves six to fall.
  for (signings, pay) in [(1, 14), (0, 12), (2, 16)] {
    for _ in 0..signings {
      tab.type("Brake notches", "240")
      wait(1s)
      tab.press("g")
      wait(3100ms)
    }

    for stand in 0..6 {
      tab.click(css("#stand-{stand}"))
      tab.type("Brake notches", "240")
    }

    clock_out(tab)
    expect text_of(tab, "h2").starts_with("Pay: −{pay} shillings. 0 of {signings} signed")
    tab.click("Same wheels again")
  }

  abandon_shift(tab)
  expect tab.texts(css(".plate b"))[0] == "1"
  tab.reload()
  expect text_of(tab, ".best") == "Best: 3 of 3 | Best: −12 shillings"
}
