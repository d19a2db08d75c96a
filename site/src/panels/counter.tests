import test_tabs { css, role, wait }
import ../helpers { drawn, look, open_day, open_lit_shop, open_shop, rig, words }

with test_tabs

test "the first customer comes in size 9½, with the beam off, the thumb up and the tube reset" {
  tab = open_lit_shop()
  rig(tab)
  tab.type("Shoe size", "24")
  tab.click("Press with your thumb")
  tab.click("Open the shop")
  expect words(tab, "#customer h2") == "Customer 1 of 5 Mabel"
  expect words(tab, "#controls .slider b") == "9½ · 182 mm | 150 mm | 240 mm"
  expect words(tab, ".locked p:first-child") == "Sole thickness 6 mm"
  expect tab.is_visible("Switch the beam on") and tab.is_visible("Press with your thumb")
  expect tab.count(css("#controls input")) == 3 and tab.count(css("#challenge")) == 0
}

test "closing the shop brings back the usual child as she was left (case 7)" {
  tab = open_shop()
  tab.type("Shoe size", "22")
  tab.type("Sole thickness", "14")
  tab.type("Tube position", "200")
  tab.type("Tube depth", "160")
  tab.type("Toe curl", "50")
  tab.click("Open the shop")
  look(tab)
  tab.type("Shoe size", "18")
  tab.type("Tube position", "90")
  tab.click("Press with your thumb")
  tab.click("Close the shop")
  wait(1s)
  expect tab.is_visible("Switch the beam on") and tab.is_visible("Press with your thumb")
  expect words(tab, "#controls .name b") == "11 · 194 mm | 14 mm | 200 mm | 160 mm | 50%"
  expect words(tab, ".cause-room b") == "14.0 mm"
  expect tab.is_visible(css("#challenge")) and words(tab, "#wall .total b") == "0.34"
}

test "a reload ends the day, and the wall loses nothing (case 7)" {
  tab = open_day()
  look(tab)
  tab.reload()
  expect tab.is_visible("Open the shop") and tab.count(css("#customer")) == 0
  expect words(tab, "#wall .total b") == "0.34"
  expect tab.stored_keys(:local) == ["exposure"]
}

test "no star is won during a day, even by an answer that was being held as it began" {
  tab = open_shop()
  tab.click(role(:tab, "Rule of thumb"))
  tab.type("Shoe size", "22")
  tab.click("Press with your thumb")
  wait(500ms)
  tab.click("Open the shop")
  tab.type("Shoe size", "20")
  tab.click("Press with your thumb")
  expect words(tab, "#thumb .verdict") == "Perfect fit"
  wait(2s)
  tab.click("Close the shop")
  wait(2s)
  expect words(tab, ".medal") == "1 | 2 | 3 | 4 | 5"
  tab.click("Press with your thumb")
  wait(1s)
  expect words(tab, ".medal") == "1 | 2 | 3 | 4 | ★"
}
