// Signing for wheels in Piecework, from the controls.
import test_tabs { BrowserTab, css, wait }
import ./playing { shake_of, start_long_shift, start_shift, text_of }

with test_tabs

fn announced(tab: BrowserTab) -> Text { text_of(tab, "[role=log] p") }

// Presses a button as a person would, even a disabled one, which `click` refuses.
fn push(tab: BrowserTab, button: Str) {
  (box, panel) = (tab.bounding_box(button), tab.bounding_box(css(".controls")))
  tab.point_at(css(".controls"), box.x - panel.x + 10.0, box.y - panel.y + 10.0)
  tab.pointer_down()
  tab.pointer_up()
}

test "an empty stand ignores its brake and Sign off, a pause holds it, and a held G signs once" {
  set_time_limit(5m)
  tab = start_long_shift("Piecework")
  tab.type("Lamp rate", "777")
  tab.type("Brake notches", "60")
  wait(10_040ms)
  tab.click("Sign off")
  expect text_of(tab, "#plate-0") == "1-1 signed off" and tab.is_visible("Empty stand 1")
  expect announced(tab) == "Wheel 1-1 is signed off."

  wait(1s)
  for button in ["Tighten 10", "Sign off"] {
    expect tab.is_disabled(button)
    push(tab, button)
  }

  for key in ["d", "g", "w"] { tab.press(key) }
  expect text_of(tab, ".notches") == "60" and tab.value("Lamp rate") == "778"
  for key in ["s", "p"] { tab.press(key) }
  wait(10s)
  tab.press("g")
  tab.click("Back to work")
  wait(1880ms)
  expect text_of(tab, ".seems") == "Gone to the inspector"
  wait(200ms)
  expect text_of(tab, "[role=timer], .close-up h2, .notches") == "4:47 | Wheel 1-2 | 120"
  expect tab.value("Lamp rate") == "777" and announced(tab) == ""

  tab.key_down("g")
  expect announced(tab) == "Wheel 1-2 is signed off."
  for _ in 0..20 {
    wait(500ms)
    tab.key_repeat("g")
  }

  expect tab.name_of(css("#stand-0")) == "Wheel 1-3"
}

test "a held Enter signs once too, and the button keeps the focus" {
  set_time_limit(2m)
  tab = start_long_shift("Piecework")
  tab.focus("Sign off")
  tab.key_down("enter")
  wait(3100ms)
  tab.key_repeat("enter")
  tab.key_up("enter")
  expect tab.name_of(css("#stand-0")) == "Wheel 1-2"
  tab.press("enter")
  expect announced(tab) == "Wheel 1-2 is signed off."
}

test "the keys still work when a signing disables the brake that has the focus" {
  set_time_limit(2m)
  tab = start_long_shift("Piecework")
  tab.click("Tighten 10")
  tab.press("g")
  wait(200ms)
  for key in ["right", "g"] { tab.press(key) }
  expect announced(tab) == "Wheel 1-1 is signed off. | Wheel 2-1 is signed off."
}

test "G signs nothing during a pause, or while the player is asked about clocking out" {
  set_time_limit(2m)
  tab = start_long_shift("Piecework")
  for (question, answer) in [("Pause & help", "Back to work"), ("Clock out", "Keep working")] {
    tab.click(question)
    tab.press("g")
    tab.click(answer)
    expect tab.name_of(css("#stand-0")) == "Wheel 1-1"
  }
}

test "on The full dozen there's no Sign off, and G does nothing" {
  set_time_limit(2m)
  tab = start_shift("The full dozen")
  before = tab.screen()
  tab.press("g")
  expect tab.screen() == before and not before.contains("Sign off")
}

test "the next wheel has its own plate and marks, and a drag that's held can't yank its brake" {
  set_time_limit(2m)
  tab = start_long_shift("Piecework")
  before = text_of(tab, ".chalk button")
  tab.point_at("Brake notches", 40.0, 8.0)
  tab.pointer_down()
  tab.press("g")
  wait(3100ms)
  tab.point_at("Brake notches", 20.0, 8.0)
  tab.pointer_up()
  expect text_of(tab, ".notches") == "120" and shake_of(tab, 1) == "Shake 0%"

  plate = text_of(tab, ".close-up hgroup p").split(' ').list().filter_map(word => word.to_int())
  marks = tab.texts(css(".chalk button")).filter_map(mark => mark.to_int())
  expect text_of(tab, "#plate-0") == "1-2 {plate[0]} rpm"
  expect marks.size == 4 and marks.all(rate => plate[0] * plate[2] % rate == 0)
  expect text_of(tab, ".chalk button") != before
  tab.press("d")
  expect text_of(tab, ".notches") == "121"
}
