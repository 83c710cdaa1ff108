import test_tabs { BrowserTab, css, open_tab }
import ./playing { clock_out, start_shift, text_of }

with test_tabs

// What each shift's button says beside its title.
fn figures(tab: BrowserTab) -> List<Text> { tab.texts(css(".shift span:not(.about)")) }

test "with nothing saved, each shift gives its wheels and its length" {
  expect figures(open_tab("/")) == [
    "3 wheels · 4:00", "6 wheels · 3:00", "12 wheels · 4:00", "12 wheels · 4:30",
    "12 wheels · 5:00", "6 stands · 5:00",
  ]
}

test "once the other five are perfect, Piecework is suggested, even if it has a best pay" {
  tab = open_tab("/")
  perfect = `{"apprentice":3,"morning":6,"dozen":12,"old_lamp":12,"night":12}`
  tab.store(:local, "records", "\{\"most_passed\":{perfect},\"best_pay\":6}")
  tab.reload()
  expect tab.name_of(css(".suggested")) == "Piecework" and figures(tab)[5] == "Best: 6 shillings"
}

test "the night shift leads to Piecework, which is the last" {
  set_time_limit(2m)
  tab = start_shift("Night shift")
  clock_out(tab)
  tab.click("Next: Piecework")
  clock_out(tab)
  expect text_of(tab, ".report > header button") == "All shifts | Same wheels again"
}
