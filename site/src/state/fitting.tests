import test_tabs { open_blank_tab, wait }
import ../helpers { drawn, open_page, still_toes }

with test_tabs

test "the small toes wiggle until they're told to stop" {
  tab = open_page()
  toe = "#outline [data-toe=third]"
  before = drawn(tab, toe, "d")
  wait(400ms)
  expect drawn(tab, toe, "d") != before
  still_toes(tab)
  still = drawn(tab, toe, "d")
  wait(400ms)
  expect drawn(tab, toe, "d") == still
}

test "with reduced motion, the camera doesn't glide, and the toes are still until they're asked" {
  tab = open_blank_tab()
  tab.set_reduced_motion(true)
  tab.visit("/")
  toe = "#outline [data-toe=third]"
  still = drawn(tab, toe, "d")
  wait(400ms)
  expect not tab.is_checked("Wiggle") and drawn(tab, toe, "d") == still

  tab.click("Foot")
  wait(100ms)
  expect drawn(tab, "#cutaway svg", "viewBox") == "-85 -164 400 496"

  tab.click("Wiggle")
  wait(400ms)
  moving = drawn(tab, toe, "d")
  wait(400ms)
  expect moving != still and drawn(tab, toe, "d") != moving
}
