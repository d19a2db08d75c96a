import test_tabs { BrowserTab, css }
import ../helpers { drawn, open_page, open_page_and_shop, sell_and_move_on, words }

with test_tabs

// Each of these shows her foot, or something that follows from it.
const telltales = [
  "#cutaway .bone",
  "#cutaway .toe",
  "#cutaway .flesh",
  "#cutaway .gap",
  "#cutaway .ray",
  "#cutaway .ruler",
  "#cutaway .gap-rays",
  "#cutaway .bone-mark",
  "#cutaway .mouth.sore",
  "#outline .bone",
  "#outline .toe",
  "#outline .flesh",
  "#outline .gap",
  "#outline .ray",
  "#outline .ruler",
  "#outline .verdict",
  "#thumb .toe",
  "#thumb .flesh",
  "#thumb .gap",
  "#ledger .bar",
  "#controls .verdicts p:last-child .verdict",
]

fn expect_covered(tab: BrowserTab) {
  expect telltales.filter(part => tab.count(css(part)) > 0) == []
  expect tab.count(css(".closed")) == 3 and tab.count(css(".mouth.blank")) == 1
  expect words(tab, ".locked b") == "8 mm | hidden"
  expect words(tab, "#ledger li b") == "? | ? | ? | ? | ? | ? | ?"
  expect drawn(tab, ".cause-room svg", "viewBox") == "-70 0 390 10"
  expect not tab.has_text(css("#ledger"), "184") and not tab.has_text(css("#tools"), "mm")
}

test "nothing but the lit screen shows her foot until the sale" {
  set_time_limit(120s)
  tab = open_page()
  tab.resize(800, 2400)
  tab.click("Ruler")
  tab.type("Bone to follow", "Big toe, tip bone")
  tab.click("Toes")
  tab.click("Open the shop")
  sell_and_move_on(tab)
  for size in reverse 17..=25 {
    tab.type("Shoe size", "{size}")
    expect_covered(tab)
    expect tab.count(css("#screen :is(.bone, .gap, .ray, .ruler), .verdict")) == 0
  }

  tab.click("Switch the beam on")
  expect words(tab, "#screen .label") == "Looks like 7.2 mm | Ruler: 7.2 mm"
  expect tab.count(css("#screen .bone")) == 26 and tab.count(css("#screen .ray")) == 1
  expect_covered(tab)

  tab.click("Sell this pair")
  expect words(tab, "#receipt dd").starts_with("8½ | 7.2 mm | −10.0 mm | Pinching")
  expect words(tab, ".locked b") == "8 mm | forced to 100%"
  tab.click("Switch the beam on")
  expect telltales.filter(part => tab.count(css(part)) == 0) == []
  expect tab.count(css(".closed")) == 0 and tab.has_text(css("#tools"), "Its shadow lands")
}

test "before the sale, the screen's bones can be touched and its ruler moved, and no others" {
  set_time_limit(120s)
  tab = open_page_and_shop()
  tab.click("Switch the beam on")
  tab.click(css("#screen [data-bone=Cuboid]"))
  expect tab.value("Bone to follow") == "Cuboid" and tab.count(css("#screen .ray")) == 1
  tab.click("Ruler")
  tab.type("Shoe size", "18")
  tab.press_in(css("#screen svg"), "right")
  expect words(tab, ".ruler .label") == "Ruler: 16.0 mm"
  expect tab.count(css("figure svg[tabindex]")) == 1
}
