import test_tabs { BrowserTab, css, open_tab, wait }

// The toes wiggle at every frame, so a low frame rate keeps the tests quick.
pub fn open_at(address: Str) -> BrowserTab {
  tab = open_tab(address)
  tab.set_frame_rate(5)
  tab
}

pub fn open_shop() -> BrowserTab { open_at("/") }

// The worked example of rules/fit.tests, in which 2 mm of room looks like 25.7.
pub fn rig(tab: BrowserTab) {
  tab.type("Sole thickness", "20")
  tab.type("Tube position", "100")
  tab.type("Tube depth", "200")
  tab.type("Toe curl", "30")
}

pub fn words(tab: BrowserTab, selector: Str) -> Text { tab.texts(css(selector)).join(" | ") }

pub fn drawn(tab: BrowserTab, selector: Str, attribute: Str) -> Text {
  tab.attribute(css(selector), attribute) else panic("the attribute isn't there")
}

// Where a picture's gap is drawn from, and how wide.
pub fn stripe(tab: BrowserTab, picture: Str) -> (Text, Text) {
  (drawn(tab, "#{picture} .gap rect", "x"), drawn(tab, "#{picture} .gap rect", "width"))
}

pub fn open_lit_shop() -> BrowserTab {
  tab = open_shop()
  tab.click("Switch the beam on")
  tab
}

pub fn expect_in_view(tab: BrowserTab, selector: Str, width: Int, height: Int) {
  for box in tab.bounding_boxes(css(selector)) {
    expect 0.0 <= box.x and box.x + box.width <= F64(width)
    expect 0.0 <= box.y and box.y + box.height <= F64(height)
  }
}

pub fn open_day() -> BrowserTab {
  tab = open_shop()
  tab.click("Open the shop")
  tab
}

// Leaves the beam on, after ten pulses.
pub fn look(tab: BrowserTab) {
  tab.click("Switch the beam on")
  wait(950ms)
}

// Sells whatever she has on, and calls in the next.
pub fn sell_and_move_on(tab: BrowserTab) {
  tab.click("Sell this pair")
  tab.click("Next customer")
}
