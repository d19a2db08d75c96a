import test_tabs { BrowserTab, css, wait }
import ../helpers {
  look_and_leave_on, open_page, open_page_and_shop, open_with_beam_on, set_worked_example,
  wall_total, words,
}

with test_tabs

test "the first customer comes in size 9½, with the beam off, the thumb up and the tube reset" {
  tab = open_with_beam_on()
  set_worked_example(tab)
  tab.type("Shoe size", "24")
  tab.click("Press with your thumb")
  tab.click("Open the shop")
  expect words(tab, "#customer h2") == "Customer 1 of 5 Mabel"
  expect words(tab, "#controls .slider b") == "9½ · 182 mm | 150 mm | 240 mm"
  expect words(tab, ".locked p:first-child") == "Sole thickness 6 mm"
  expect tab.is_visible("Switch the beam on") and tab.is_visible("Press with your thumb")
  expect tab.count(css("#controls input")) == 3 and tab.count(css("#challenge")) == 0
}

test "closing the shop brings back the usual child as she was left" {
  tab = open_page()
  tab.type("Shoe size", "22")
  tab.type("Sole thickness", "14")
  tab.type("Tube position", "200")
  tab.type("Tube depth", "160")
  tab.type("Toe curl", "50")
  tab.click("Open the shop")
  look_and_leave_on(tab)
  tab.type("Shoe size", "18")
  tab.type("Tube position", "90")
  tab.click("Press with your thumb")
  tab.click("Close the shop")
  wait(1s)
  expect tab.is_visible("Switch the beam on") and tab.is_visible("Press with your thumb")
  expect words(tab, "#controls .name b") == "11 · 194 mm | 14 mm | 200 mm | 160 mm | 50%"
  expect words(tab, ".cause-room b") == "14.0 mm"
  expect tab.is_visible(css("#challenge")) and wall_total(tab) == "0.34"
}

test "a reload ends the day, and the wall loses nothing" {
  tab = open_page_and_shop()
  look_and_leave_on(tab)
  tab.reload()
  expect tab.is_visible("Open the shop") and tab.count(css("#customer")) == 0
  expect wall_total(tab) == "0.34"
  expect tab.stored_keys(:local) == ["exposure"]
}

fn dose(tab: BrowserTab) -> Text { words(tab, "#dose b") }

test "her dose starts from nothing, whatever the wall says, and grows with each pulse" {
  tab = open_page()
  look_and_leave_on(tab)
  tab.click("Open the shop")
  wait(1s)
  expect dose(tab) == "0.00 glimmers"
  tab.click("Switch the beam on")
  wait(450ms)
  expect dose(tab) == "0.17 glimmers"
  tab.type("Tube depth", "200")
  wait(500ms)
  expect dose(tab) == "0.42 glimmers" and wall_total(tab) == "0.76"
}

test "another tab's looks reach the wall and not her dose, even at the same time" {
  set_time_limit(120s)
  (shop, other) = (open_page_and_shop(), open_page())
  is_together = each(false, true)
  shop.click("Switch the beam on")
  if is_together {
    wait(20ms)
    other.click("Switch the beam on")
  }

  wait(950ms)
  shop.click("Switch the beam off")
  if is_together {
    wait(1s)
  } else {
    other.click("Switch the beam on")
    wait(1950ms)
  }

  other.click("Switch the beam off")
  wait(1s)
  expect wall_total(shop) == "1.02" and wall_total(other) == "1.02"
  expect dose(shop) == "0.34 glimmers"
}

test "her dose stops with the wall, at the largest count" {
  tab = open_page_and_shop()
  tab.store(:local, "exposure", "\{\"sparks\":{(1 << 56) - 50}\}")
  look_and_leave_on(tab)
  expect dose(tab) == "0.05 glimmers"
}
