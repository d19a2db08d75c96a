import test_tabs { css }
import ../helpers { drawn, open_page, words }

with test_tabs

test "the thumb dents a good shoe until it’s lifted" {
  tab = open_page()
  tab.type("Shoe size", "23")
  tab.click("Press with your thumb")
  expect words(tab, "#thumb .feeling") == "Her toes are flat. There it is: room to wiggle."
  expect drawn(tab, "#thumb .hand", "transform") == "translate(189.0,-18.0)"
  expect drawn(tab, "#thumb .upper", "d").contains("L189.0,-16.0")
  tab.click("Lift your thumb")
  expect not drawn(tab, "#thumb .upper", "d").contains("L189.0,-16.0")
  expect tab.count(css("#thumb .reading")) == 0
}
