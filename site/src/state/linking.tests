import test_tabs { BrowserTab, css, role, wait }
import ../helpers { open_page, open_page_at, scroll_to, set_worked_example, still_toes, words }

with test_tabs

const usual_start = "9½ · 182 mm | 6 mm | 150 mm | 240 mm | 0%"

fn readings(tab: BrowserTab) -> Text { words(tab, "#controls .name b") }

// The size's slider counts in halves.
fn sliders(tab: BrowserTab) -> Text {
  labels = ["Shoe size", "Sole thickness", "Tube position", "Tube depth", "Toe curl"]
  labels.map(label => tab.value(label)).join(" ")
}

fn address_soon(tab: BrowserTab) -> Text {
  wait(1s)
  tab.address()
}

test "the address follows the sliders, once one has moved" {
  tab = open_page()
  wait(2s)
  expect tab.address() == "/"
  set_worked_example(tab)
  expect address_soon(tab) == "/?size=9.5&sole=20&tube=100&depth=200&curl=30"
  tab.type("Shoe size", "20")
  expect address_soon(tab) == "/?size=10&sole=20&tube=100&depth=200&curl=30"
}

test "an address's settings start the page, and count toward a challenge" {
  tab = open_page_at("/?size=11&sole=24&tube=260&depth=160&curl=0")
  expect sliders(tab) == "22 24 260 160 0"
  expect words(tab, "#outline .gap") == "Really 14.0 mm"
  expect words(tab, "#outline .verdict") == "Perfect fit"
  tab.click(role(:tab, "Lose the sale"))
  wait(1s)
  expect words(tab, ".medal") == "1 | 2 | 3 | 4 | 5"
  tab.click("Switch the beam on")
  wait(1s)
  expect words(tab, "#screen .gap") == "Looks like 6.6 mm"
  expect words(tab, "#screen .verdict") == "Too snug"
  expect words(tab, ".medal") == "1 | 2 | ★ | 4 | 5"
}

test "the address has the curl that was set, and not what a short shoe forces" {
  tab = open_page()
  tab.type("Toe curl", "20")
  tab.type("Shoe size", "17")
  expect tab.is_visible("forced to 60%")
  expect address_soon(tab) == "/?size=8.5&sole=6&tube=150&depth=240&curl=20"
  tab.reload()
  tab.type("Shoe size", "22")
  expect readings(tab) == "11 · 194 mm | 6 mm | 150 mm | 240 mm | 20%"
  expect words(tab, "#outline .gap") == "Really 16.0 mm, toes curled"
}

test "a mangled address gives what it can, with no message" {
  tab = open_page_at("/?hat=red&depth=200&size=10.25&sole=&tube=abc&curl=-1")
  expect sliders(tab) == "19 6 150 200 0"
  expect tab.screen().lines()[1..] == open_page_at("/?depth=200").screen().lines()[1..]
  tab.type("Sole thickness", "12")
  expect address_soon(tab) == "/?size=9.5&sole=12&tube=150&depth=200&curl=0"
}

test "the ends of each range are taken, and nothing beyond them" {
  expect readings(open_page_at("/?size=12.5&sole=24&tube=70&depth=280&curl=100"))
    == "12½ · 206 mm | 24 mm | 70 mm | 280 mm | 100%"
  expect sliders(open_page_at("/?size=8.5&sole=4&tube=260&depth=160&curl=0")) == "17 4 260 160 0"
  expect readings(open_page_at("/?size=13&sole=3&tube=261&depth=159&curl=101")) == usual_start
  expect readings(open_page_at("/?size=11.0&sole=08&tube=1e2&depth=99999999999999999999999&curl=%"))
    == usual_start
  expect sliders(open_page_at("/?sole=12&sole=20")) == "19 12 150 240 0"
}

test "a change doesn't scroll, move the focus or add a step for Back" {
  set_time_limit(120s)
  tab = open_page_at("/?sole=9")
  tab.visit("/")
  tab.resize(390, 750)
  still_toes(tab)
  tab.focus("Shoe size")
  scroll_to(tab, 1200.0)
  top = tab.bounding_box(css("h1")).y
  expect top < -1000.0
  for _ in 0..3 {
    tab.press("right")
    wait(2s)
  }

  expect tab.address() == "/?size=11&sole=6&tube=150&depth=240&curl=0"
  expect tab.bounding_box(css("h1")).y == top and tab.is_focused("Shoe size")

  tab.resize(1366, 768)
  tab.point_at(css("#cutaway svg"), 150.0, 240.0)
  tab.pointer_down()
  tab.point_at(css("#cutaway svg"), 120.0, 260.0)
  tab.point_at(css("#cutaway svg"), 100.0, 200.0)
  tab.pointer_up()
  expect address_soon(tab) == "/?size=11&sole=6&tube=100&depth=200&curl=0"
  tab.back()
  expect tab.address() == "/?sole=9" and sliders(tab) == "19 9 150 240 0"
  tab.forward()
  expect sliders(tab) == "22 6 100 200 0"
}

test "a few quick changes reach the address at once, and the last of very many within a second" {
  set_time_limit(120s)
  tab = open_page()
  for along in 71..=260 {
    tab.type("Tube position", "{along}")
    expect along > 100 or tab.address() == "/?size=9.5&sole=6&tube={along}&depth=240&curl=0"
  }

  expect readings(tab) == "9½ · 182 mm | 6 mm | 260 mm | 240 mm | 0%"
  tab.click("Open the shop")
  expect address_soon(tab) == "/?size=9.5&sole=6&tube=260&depth=240&curl=0"
}

test "each tab has its own address and settings" {
  (first, second) = (open_page_at("/?size=10"), open_page_at("/?size=12"))
  first.type("Sole thickness", "14")
  expect address_soon(first) == "/?size=10&sole=14&tube=150&depth=240&curl=0"
  expect sliders(second) == "24 6 150 240 0" and second.address() == "/?size=12"
}

test "the address stays as it was opened through all that isn't a change of setting" {
  set_time_limit(120s)
  tab = open_page_at("/?hat=red&sole=08&tube=260#top")
  tab.point_at(css("#cutaway svg"), 255.0, 240.0)
  tab.pointer_down()
  tab.point_at(css("#cutaway svg"), 280.0, 240.0)  // The tube is already at the end of its travel.
  tab.pointer_up()
  for control in ["Switch the beam on", "Ruler", "Toes", "Wiggle", "Press with your thumb"] {
    tab.click(control)
  }

  expect address_soon(tab) == "/?hat=red&sole=08&tube=260#top"
}

test "a setting that's put back leaves all five in the address, and nothing else" {
  tab = open_page_at("/?hat=red#top")
  tab.type("Sole thickness", "7")
  tab.type("Sole thickness", "6")
  expect address_soon(tab) == "/?size=9.5&sole=6&tube=150&depth=240&curl=0"
}

test "a change of address leaves the beam, the thumb, the tools and the hint as they were" {
  tab = open_page()
  for control in ["Switch the beam on", "Press with your thumb", "Ruler", "Hint"] {
    tab.click(control)
  }

  before = tab.texts(css("button[aria-pressed=true], #beam, #thumb .primary, .aside"))
  set_worked_example(tab)
  wait(1s)
  expect tab.texts(css("button[aria-pressed=true], #beam, #thumb .primary, .aside")) == before
}

test "the address keeps the usual child through a day, and tells nothing of a customer" {
  opened = "/?curl=50&size=11"
  tab = open_page_at(opened)
  tab.click("Open the shop")
  for size in ["17", "25"] {
    tab.type("Shoe size", size)
    tab.type("Tube position", "1{size}")
    expect address_soon(tab) == opened
    tab.click("Sell this pair")
    tab.type("Tube depth", "2{size}")
    expect address_soon(tab) == opened
    tab.click("Next customer")
  }

  if each(true, false) { tab.reload() } else { tab.click("Close the shop") }
  expect address_soon(tab) == opened and sliders(tab) == "22 6 150 240 50"
}
