import test_tabs { BrowserTab, css, wait }
import ../helpers {
  expect_in_sight, expect_in_view, look_and_leave_on, open_page, open_page_and_shop, scroll_to,
  sell_and_move_on, still_toes, wall_total, words,
}
import ./tray { expect_low_tray, has_tray }

with test_tabs

fn receipt(tab: BrowserTab) -> Text { words(tab, "#receipt dd") }

fn open_fooled() -> BrowserTab {
  tab = open_page_and_shop()
  tab.type("Shoe size", "18")
  look_and_leave_on(tab)
  expect words(tab, "#screen :is(.verdict, .gap)") == "Perfect fit | Looks like 15.0 mm"
  expect tab.count(css("#outline .verdict, #receipt")) == 0 and not tab.is_visible("Next customer")
  tab.click("Sell this pair")
  tab
}

test "the screen fools the clerk, and the receipt tells the truth" {
  tab = open_fooled()
  wait(1s)
  expect tab.is_visible("Switch the beam on") and tab.is_focused(css("#receipt"))
  expect receipt(tab) == "9 | 15.0 mm | 6.0 mm | Too snug | 10 and 10½ | 0.34 glimmers"
  expect words(tab, "#outline .gap") == "Really 6.0 mm"
  expect words(tab, "#ledger li b")
    == "6.0 mm | +0.0 mm | 6.0 mm | +4.0 mm | +3.0 mm | +2.0 mm | 15.0 mm"
  expect words(tab, ".cause-room small") == "Its length, less the 172 mm of her foot."
}

test "a sale is final, and the next customer finds the tube where it was left" {
  tab = open_fooled()
  tab.type("Shoe size", "20")
  tab.type("Tube depth", "160")
  tab.click("Switch the beam on")
  wait(1950ms)
  expect words(tab, "#outline .verdict") == "Perfect fit" and tab.is_disabled("Sold")
  expect receipt(tab) == "9 | 15.0 mm | 6.0 mm | Too snug | 10 and 10½ | 1.90 glimmers"
  expect wall_total(tab) == "1.90"

  tab.click("Next customer")
  wait(1s)
  expect words(tab, "#customer h2") == "Customer 2 of 5 Ruth"
  expect tab.is_focused(css("#customer h2")) and tab.count(css("#receipt")) == 0
  expect words(tab, "#controls .slider b") == "9½ · 182 mm | 150 mm | 160 mm"
  expect words(tab, ".locked p:first-child b") == "8 mm" and tab.is_visible("Switch the beam on")
  expect words(tab, "#dose b") == "0.00 glimmers" and wall_total(tab) == "1.90"
}

test "a pair can be sold without a look, and nobody follows the fifth customer" {
  tab = open_page_and_shop()
  for _ in 0..4 { sell_and_move_on(tab) }
  tab.type("Shoe size", "20")
  tab.click("Sell this pair")
  expect words(tab, "#receipt h2") == "June’s receipt"
  expect receipt(tab) == "10 | 17.4 mm | 5.0 mm | Pinching | 11 and 11½ | 0.00 glimmers"
  expect not tab.is_visible("Next customer")
}

test "from anywhere on the page, a sale is made beside the sliders and its receipt comes into view" {
  set_time_limit(120s)
  (width, height) = each((1366, 768), (1000, 720), (768, 1024), (390, 750), (360, 640), (320, 568))
  tab = open_page()
  tab.resize(width, height)
  expect_in_sight(tab, "#door", width, height)
  still_toes(tab)
  tab.click("Open the shop")
  for turn, top in [0.0, 10_000.0, 400.0, 1200.0, 10_000.0] {
    if turn > 0 { tab.click("Next customer") }
    expect_in_sight(tab, "#customer", width, height)
    tab.type("Shoe size", "17")
    scroll_to(tab, top)
    expect_in_view(tab, "#controls :is(input, #sell)", width, height)

    // A click would scroll the page first, as a finger doesn't.
    tab.fire_event("Sell this pair", "click")
    wait(1s)
    expect_in_sight(tab, "#receipt", width, height)
    expect_in_view(tab, "#controls input", width, height)
    if has_tray(width, height) { expect_low_tray(tab) }
    expect not tab.overflows_horizontally(
      css("html, #controls, #controls :is(.name, p, button), #customer, #receipt div")
    )
  }

  expect_in_sight(tab, "#day-book h2", width, height)
  expect not tab.overflows_horizontally(css("#day-book, #day-book div"))
}
