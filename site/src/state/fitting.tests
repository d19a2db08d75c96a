// The settings in the address.
import test_tabs { BrowserTab, css, role, wait }
import ../helpers { open_at, words }

with test_tabs

const usual_start = "9½ · 182 mm | 6 mm | 150 mm | 240 mm | 0%"

fn readings(tab: BrowserTab) -> Text { words(tab, "#controls .name b") }

// The size's slider counts in halves.
fn sliders(tab: BrowserTab) -> Text {
  labels = ["Shoe size", "Sole thickness", "Tube position", "Tube depth", "Toe curl"]
  labels.map(label => tab.value(label)).join(" ")
}

test "an address's settings start the page, and count toward a challenge (case 2)" {
  tab = open_at("/?size=11&sole=24&tube=260&depth=160&curl=0")
  expect sliders(tab) == "22 24 260 160 0"
  expect words(tab, "#outline .gap") == "Really 14.0 mm"
  expect words(tab, "#outline .verdict") == "Perfect fit"
  tab.click(role(:tab, "Lose the sale"))
  wait(1s)
  expect words(tab, ".medal") == "1 | 2 | 3 | 4 | 5"
  tab.click("Switch the beam on")
  wait(1s)
  expect words(tab, "#screen .gap") == "Looks like 6.6 mm"
  expect words(tab, "#screen .verdict") == "Too snug"
  expect words(tab, ".medal") == "1 | 2 | ★ | 4 | 5"
}

test "a mangled address gives what it can, with no message (case 4)" {
  tab = open_at("/?hat=red&depth=200&size=10.25&sole=&tube=abc&curl=-1")
  expect sliders(tab) == "19 6 150 200 0"
  expect tab.screen().lines()[1..] == open_at("/?depth=200").screen().lines()[1..]
}

test "the ends of each range are taken, and nothing beyond them (case 5)" {
  expect readings(open_at("/?size=12.5&sole=24&tube=70&depth=280&curl=100"))
    == "12½ · 206 mm | 24 mm | 70 mm | 280 mm | 100%"
  expect sliders(open_at("/?size=8.5&sole=4&tube=260&depth=160&curl=0")) == "17 4 260 160 0"
  expect readings(open_at("/?size=13&sole=3&tube=261&depth=159&curl=101")) == usual_start
  expect readings(open_at("/?size=11.0&sole=08&tube=1e2&depth=99999999999999999999999&curl=%"))
    == usual_start
  expect sliders(open_at("/?sole=12&sole=20")) == "19 12 150 240 0"
}
