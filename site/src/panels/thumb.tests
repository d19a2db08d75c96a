import test_tabs { css, wait }
import ../helpers { drawn, open_shop, rig, stripe, words }

with test_tabs

test "the thumb finds the real gap, notices curled toes, and costs nothing" {
  tab = open_shop()
  rig(tab)
  tab.click("Press with your thumb")
  wait(1s)
  expect words(tab, "#thumb .reading > *") == "5.0 mm | Pinching"
  expect tab.has_text(css("#thumb .feeling"), "Laid flat, they’d leave 2.0 mm.")
  expect stripe(tab, "thumb") == ("177", "5.0")
  expect words(tab, "#wall .total b") == "0.00"
}

test "a perfect gap that’s made by curling doesn’t fool the thumb" {
  tab = open_shop()
  tab.click(css("#thumb .picture"))
  tab.type("Toe curl", "100")
  expect words(tab, "#thumb .reading > *") == "12.0 mm | Pinching"
  tab.type("Shoe size", "17")
  expect tab.has_text(css("#thumb .feeling"), "they’d need 6.0 mm more shoe.")
}

test "the thumb dents a good shoe until it’s lifted" {
  tab = open_shop()
  tab.type("Shoe size", "23")
  tab.click("Press with your thumb")
  expect words(tab, "#thumb .feeling") == "Her toes are flat. There it is: room to wiggle."
  expect drawn(tab, "#thumb .hand", "transform") == "translate(189.0,-18.0)"
  expect drawn(tab, "#thumb .upper", "d").contains("L189.0,-16.0")
  tab.click("Lift your thumb")
  expect not drawn(tab, "#thumb .upper", "d").contains("L189.0,-16.0")
  expect tab.count(css("#thumb .reading")) == 0
}
