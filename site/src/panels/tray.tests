import test_tabs { BrowserTab, css, wait }
import ../helpers {
  expect_in_sight, expect_in_view, open_page, open_with_beam_on, open_with_still_toes,
  press_in_place, scroll_to, scrolled, still_toes, words,
}
import ../pictures/tracing { drawn_setups, set_to }

with test_tabs

// This is just under the room that tray.css keeps for three rows of controls.
const most_height = 170.0

pub fn has_tray(width: Int, height: Int) -> Bool { width < 1000 and height >= 540 }

pub fn expect_low_tray(tab: BrowserTab) {
  expect tab.bounding_box(css("#controls")).height < most_height
}

const sliders_and_verdicts = "#controls :is(input, .verdict)"

fn verdicts(tab: BrowserTab) -> Text { words(tab, "#controls .verdicts p > *") }

test "the page fits a phone, where the controls stay in view" {
  set_time_limit(120s)
  tab = open_page()
  tab.resize(375, 700)
  tab.click("Look inside the shoe")
  tab.click("Press with your thumb")
  expect not tab.overflows_horizontally(css("html"))
  expect not tab.overflows_horizontally(css("#controls"))
  expect_low_tray(tab)
  box = tab.bounding_box(css("#controls"))
  expect box.y + box.height <= 700.0
}

test "at every width that has a tray of controls, it's low and its words fit" {
  set_time_limit(120s)
  tab = open_page()
  still_toes(tab)
  tab.type("Shoe size", each("17", "25"))
  for width in [320, 340, 360, 368, 375, 390, 412, 480, 520, 540, 640, 700, 768, 880, 999] {
    tab.resize(width, 640)
    expect_low_tray(tab)
    expect not tab.overflows_horizontally(css("html, #controls, #controls .name, #beam"))
  }
}

test "a phone shows both verdicts with the sliders, and has room for the cutaway too" {
  set_time_limit(120s)
  (width, height) = each((390, 750), (360, 640))
  tab = open_with_beam_on()
  tab.resize(width, height)
  tab.type("Toe curl", "20")
  wait(1s)
  scroll_to(tab, 0.0)
  expect verdicts(tab) == "Clerk says | Perfect fit | True fit | Pinching"
  expect_in_view(tab, "h1, {sliders_and_verdicts}", width, height)

  scroll_to(tab, tab.bounding_box(css("#cutaway")).y - 2.0)
  expect_in_view(tab, "#cutaway, {sliders_and_verdicts}", width, height)
  expect not tab.bounding_box(css("#cutaway")).overlaps(tab.bounding_box(css("#controls")))

  tab.click("Switch the beam off")
  expect verdicts(tab) == "True fit | Pinching"
}

test "the tray's verdicts are always the pictures', and the clerk has one only with the beam on" {
  set_time_limit(120s)
  tab = open_with_beam_on()
  tab.resize(360, 640)
  for setup in drawn_setups(10) {
    set_to(tab, setup)
    (clerk, truth) = (words(tab, "#screen .verdict"), words(tab, "#outline .verdict"))
    expect verdicts(tab) == "Clerk says | {clerk} | True fit | {truth}"
    tab.click("Switch the beam off")
    expect verdicts(tab) == "True fit | {truth}"
    tab.click("Switch the beam on")
  }
}

test "wherever there's a tray, both verdicts are in view with it, all the way down the page" {
  set_time_limit(120s)
  tab = open_with_beam_on()
  still_toes(tab)

  // Both then have the longest words.
  tab.type("Shoe size", "22")
  tab.type("Sole thickness", "24")
  tab.type("Tube position", "230")
  for (width, height) in [(320, 568), (360, 640), (390, 750), (430, 930), (540, 720), (768, 1024)] {
    tab.resize(width, height)
    for top in [0.0, 400.0, 1200.0, 10_000.0] {
      scroll_to(tab, top)
      expect verdicts(tab) == "Clerk says | Perfect fit | True fit | Perfect fit"
      expect_in_view(tab, sliders_and_verdicts, width, height)
    }

    expect_low_tray(tab)
    expect not tab.overflows_horizontally(css("#controls, #controls .verdicts p"))
  }
}

test "tabbing through the tray scrolls nothing, and the thumb's button comes clear of it" {
  set_time_limit(120s)
  (width, height) = each((900, 700), (768, 1024), (390, 750))
  tab = open_with_still_toes(width, height)
  for (last, presses) in [("Toe curl", 5), ("Sell this pair", 4)] {
    press_in_place(tab, "Switch the beam on", :mouse)
    for (key, end) in [("tab", last), ("shift+tab", "Switch the beam off")] {
      for _ in 0..presses {
        tab.press(key)
        expect scrolled(tab) == 0.0
      }

      expect tab.is_focused(end)
    }

    while not tab.is_focused("Press with your thumb") { tab.press("tab") }
    expect_in_sight(tab, "#thumb .primary", width, height)
    tab.click(css("#door"))
    scroll_to(tab, 0.0)
  }
}

// Presses a key until the focus gets to `end`, and checks each control on the way.
fn walk(tab: BrowserTab, key: Str, end: Str, width: Int, height: Int) {
  room = if has_tray(width, height) { tab.bounding_box(css("#controls")).y } else { F64(height) }
  while not tab.is_focused(end) {
    top = scrolled(tab)
    tab.press(key)
    if tab.count(css("#controls :focus")) == 0 {
      // In a low window, the cutaway is too tall to fit.
      if tab.bounding_box(css(":focus")).height <= room {
        expect_in_sight(tab, ":focus", width, height)
      }
    } else {
      expect_in_view(tab, ":focus", width, height)
      expect not has_tray(width, height) or scrolled(tab) == top
    }
  }
}

test "every control that takes the focus is in sight, and one in the tray scrolls nothing" {
  set_time_limit(120s)
  (width, height) = each((320, 568), (390, 750), (844, 390), (900, 700), (999, 540), (1366, 768))
  tab = open_with_still_toes(width, height)
  tab.click("Ruler")
  for is_sold in [false, true] {
    if is_sold {
      tab.click("Open the shop")
      tab.click("Sell this pair")
    }

    tab.focus(css("#door"))
    walk(tab, "tab", "Press with your thumb", width, height)
    walk(tab, "shift+tab", css("#door"), width, height)
  }
}
