import test_tabs { BrowserTab, css, wait }
import ../helpers {
  Pointer, middle_of, open_with_still_toes, press_at, press_twice, scroll_until, scrolled,
  sell_and_move_on, words,
}

with test_tabs

test "a double click opens the shop or closes it, and two slow clicks do both" {
  set_time_limit(120s)
  tab = open_with_still_toes(1366, 768)
  press_twice(tab, "Open the shop", :mouse, 150ms)
  expect words(tab, "#customer h2, .locked p:first-child b") == "Customer 1 of 5 Mabel | 6 mm"
  tab.click("Switch the beam on")
  expect words(tab, "#screen .gap") == "Looks like 20.5 mm"
  press_twice(tab, "Close the shop", :mouse, 150ms)
  expect tab.is_visible("Open the shop")

  place = middle_of(tab, "Open the shop")
  for door in ["Close the shop", "Open the shop"] {
    press_at(tab, place, :mouse)
    wait(1s)
    expect tab.is_visible(door)
  }
}

test "on a phone that's on its side, a double tap only calls in a customer" {
  set_time_limit(120s)
  (width, height) = each((844, 390), (667, 375))
  tab = open_with_still_toes(width, height)
  tab.click("Open the shop")
  for _ in 0..4 { sell_and_move_on(tab) }
  tab.click("Sell this pair")
  wait(1s)

  // On the wider phone, the tube's slider is about to come up under the button's lower edge.
  scroll_until(tab, "#day-book button", 290.0)
  place = (middle_of(tab, "Another day").0, 286.0)
  press_at(tab, place, :finger)
  wait(150ms)
  press_at(tab, place, :finger)
  expect words(tab, "#customer h2, #sell") == "Customer 1 of 5 Mabel | Sell this pair"
  expect words(tab, "#controls .slider b") == "9½ · 182 mm | 150 mm | 240 mm"

  tab.click("Sell this pair")
  wait(1s)
  scroll_until(tab, "#receipt button", 300.0)
  press_twice(tab, "Next customer", :finger, 400ms)
  expect words(tab, "#customer h2, #sell") == "Customer 2 of 5 Ruth | Sell this pair"
  expect words(tab, "#controls .slider b") == "9½ · 182 mm | 150 mm | 240 mm"
}

// All that a press could change.
fn state(tab: BrowserTab) -> (Text, List<Text>, F64) {
  (tab.screen(), tab.texts(css(":focus")), scrolled(tab))
}

// The second press comes at the last moment, and lands a little way from the first.
fn expect_one_press(tab: BrowserTab, selector: Str, bottom: F64, pointer: Pointer) {
  wait(1s)
  before = tab.screen()
  scroll_until(tab, selector, bottom)
  (x, y) = middle_of(tab, css(selector))
  press_at(tab, (x, y), pointer)
  wait(450ms)
  once = state(tab)
  press_at(tab, (x - 12.0, y + 6.0), pointer)
  wait(1s)
  expect once.0 != before and state(tab) == once
}

test "through a whole day, a second press does nothing, whatever has come up under it" {
  set_time_limit(120s)
  (width, height, pointer) = each(
    (1366, 768, Pointer.mouse),
    (900, 500, Pointer.mouse),
    (844, 390, Pointer.finger),
    (667, 375, Pointer.finger),
    (390, 750, Pointer.finger),
  )
  tab = open_with_still_toes(width, height)
  expect_one_press(tab, "#door", 200.0, pointer)

  // Each button is pressed at another height in the window, so that something else comes up.
  for turn, bottom in [60.0, 130.0, 240.0, 330.0, 194.0] {
    expect_one_press(tab, "#sell", bottom, pointer)
    expect_one_press(
      tab,
      if turn < 4 { "#receipt button" } else { "#day-book button" },
      bottom,
      pointer,
    )
  }

  expect_one_press(tab, "#door", 60.0, pointer)
}

test "a press that's a little later, or somewhere else, or by key, is one of its own" {
  set_time_limit(120s)
  pointer = each(Pointer.mouse, :finger)
  tab = open_with_still_toes(1366, 768)
  press_twice(tab, "Open the shop", pointer, 510ms)
  expect tab.is_visible("Open the shop")

  press_at(tab, middle_of(tab, "Open the shop"), pointer)
  press_at(tab, middle_of(tab, "Switch the beam on"), pointer)
  expect tab.is_visible("Switch the beam off")
  tab.press_in("Close the shop", "enter")
  expect tab.is_visible("Open the shop")
}
