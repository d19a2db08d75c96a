// What the page tests share: opening the page, using it, reading it, and scrolling and pointing.
import test_tabs { BrowserTab, css, open_tab, role, wait }

// The toes wiggle at every frame, so a low frame rate keeps the tests quick.
pub fn open_page_at(address: Str) -> BrowserTab {
  tab = open_tab(address)
  tab.set_frame_rate(5)
  tab
}

pub fn open_page() -> BrowserTab { open_page_at("/") }

pub fn open_with_beam_on() -> BrowserTab {
  tab = open_page()
  tab.click("Switch the beam on")
  tab
}

pub fn open_page_and_shop() -> BrowserTab {
  tab = open_page()
  tab.click("Open the shop")
  tab
}

pub fn open_with_still_toes(width: Int, height: Int) -> BrowserTab {
  tab = open_page()
  still_toes(tab)
  tab.resize(width, height)
  scroll_to(tab, 0.0)
  tab
}

// Drawing the wiggle would take most of a long test's time, and would move what it measures.
pub fn still_toes(tab: BrowserTab) {
  tab.click("Wiggle")
  expect not tab.is_checked("Wiggle")
}

// The worked example of rules/fit.tests, in which 2 mm of room looks like 25.7.
pub fn set_worked_example(tab: BrowserTab) {
  tab.type("Sole thickness", "20")
  tab.type("Tube position", "100")
  tab.type("Tube depth", "200")
  tab.type("Toe curl", "30")
}

// Returns after ten pulses, which at the usual depth are 34 sparks each.
pub fn look_and_leave_on(tab: BrowserTab) {
  tab.click("Switch the beam on")
  wait(950ms)
}

// That's ten pulses for each second.
pub fn look_and_switch_off(tab: BrowserTab, time: Duration) {
  tab.click("Switch the beam on")
  wait(time - 50ms)
  tab.click("Switch the beam off")
}

// Sells whatever she has on, and calls in the next.
pub fn sell_and_move_on(tab: BrowserTab) {
  tab.click("Sell this pair")
  tab.click("Next customer")
}

pub fn win_by_thumb(tab: BrowserTab) {
  tab.click(role(:tab, "Rule of thumb"))
  tab.type("Shoe size", "22")
  tab.click("Press with your thumb")
  expect medals_after_a_moment(tab) == "1234★"
  tab.click("Lift your thumb")
}

pub fn words(tab: BrowserTab, selector: Str) -> Text { tab.texts(css(selector)).join(" | ") }

pub fn wall_total(tab: BrowserTab) -> Text { words(tab, "#wall .total b") }

pub fn medals_after_a_moment(tab: BrowserTab) -> Text {
  wait(1s)
  tab.texts(css(".medal")).join("")
}

pub fn drawn(tab: BrowserTab, selector: Str, attribute: Str) -> Text {
  tab.attribute(css(selector), attribute) else panic("the attribute isn't there")
}

// Where a picture's gap is drawn from, and how wide.
pub fn stripe(tab: BrowserTab, picture: Str) -> (Text, Text) {
  (drawn(tab, "#{picture} .gap rect", "x"), drawn(tab, "#{picture} .gap rect", "width"))
}

pub fn expect_in_view(tab: BrowserTab, selector: Str, width: Int, height: Int) {
  for box in tab.bounding_boxes(css(selector)) {
    expect 0.0 <= box.x and box.x + box.width <= F64(width)
    expect 0.0 <= box.y and box.y + box.height <= F64(height)
  }
}

// On a phone the tray of controls lies over the page.
pub fn expect_in_sight(tab: BrowserTab, selector: Str, width: Int, height: Int) {
  expect_in_view(tab, selector, width, height)
  expect not tab.bounding_box(css(selector)).overlaps(tab.bounding_box(css("#controls")))
}

pub fn scrolled(tab: BrowserTab) -> F64 { -tab.bounding_box(css("html")).y }

pub fn scroll_to(tab: BrowserTab, top: F64) {
  tab.scroll_by(css("h1"), 0.0, -10_000.0)
  tab.scroll_by(css("h1"), 0.0, top)
}

// Scrolls until a part's lower edge is this far down the window.
pub fn scroll_until(tab: BrowserTab, selector: Str, bottom: F64) {
  box = tab.bounding_box(css(selector))
  scroll_to(tab, (scrolled(tab) + box.y + box.height - bottom).ceil())
}

pub type Pointer = mouse | finger

pub fn middle_of(tab: BrowserTab, target: Str) -> (F64, F64) {
  box = tab.bounding_box(target)
  (box.x + box.width / 2.0, box.y + box.height / 2.0)
}

// Presses whatever is at a place in the window. `click` and `tap` may scroll the page first.
pub fn press_at(tab: BrowserTab, place: (F64, F64), pointer: Pointer) {
  (x, y) = (place.0, place.1 + scrolled(tab))
  if pointer == :mouse {
    tab.point_at(css("html"), x, y)
    tab.pointer_down()
    tab.pointer_up()
  } else {
    tab.finger_down(css("html"), x, y)
    tab.finger_up()
  }
}

pub fn press_twice(tab: BrowserTab, button: Str, pointer: Pointer, gap: Duration) {
  place = middle_of(tab, button)
  press_at(tab, place, pointer)
  wait(gap)
  press_at(tab, place, pointer)
  wait(1s)
}

pub fn press_in_place(tab: BrowserTab, target: Str, pointer: Pointer) {
  press_at(tab, middle_of(tab, target), pointer)
}
