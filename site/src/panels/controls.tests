import test_tabs { BrowserTab, css, wait }
import ../helpers { expect_in_view, open_lit_shop, words }

with test_tabs

const tray = "#controls :is(input, .verdict)"

fn verdicts(tab: BrowserTab) -> Text { words(tab, "#controls .verdicts p > *") }

fn scroll_to(tab: BrowserTab, top: F64) {
  tab.scroll_by(css("h1"), 0.0, -10_000.0)
  tab.scroll_by(css("h1"), 0.0, top)
}

test "a phone shows both verdicts with the sliders, and has room for the cutaway too" {
  set_time_limit(120s)
  (width, height) = each((390, 750), (360, 640))
  tab = open_lit_shop()
  tab.resize(width, height)
  tab.type("Toe curl", "20")
  wait(1s)
  scroll_to(tab, 0.0)
  expect verdicts(tab) == "Clerk says | Perfect fit | True fit | Pinching"
  expect_in_view(tab, "h1, {tray}", width, height)

  scroll_to(tab, tab.bounding_box(css("#cutaway")).y - 2.0)
  expect_in_view(tab, "#cutaway, {tray}", width, height)
  expect not tab.bounding_box(css("#cutaway")).overlaps(tab.bounding_box(css("#controls")))

  tab.click("Switch the beam off")
  expect verdicts(tab) == "True fit | Pinching"
}
