import test_tabs { css }
import ../helpers { drawn, open_lit_shop, rig, stripe, words }

with test_tabs

test "the cutaway shows the same two gaps as the other pictures" {
  tab = open_lit_shop()
  rig(tab)
  expect drawn(tab, "#cutaway .wedge", "d") == "M192.6,-90.0 L100.0,200.0 L218.3,-90.0"
  expect words(tab, "#cutaway .gap-rays") == "Looks like 25.7 mm"
  expect stripe(tab, "cutaway") == ("177", "5.0")
  expect drawn(tab, "#cutaway .tube", "transform") == "translate(100.0,200.0)"
}

test "a thick sole lifts the foot and leaves the nails where they were" {
  tab = open_lit_shop()
  rig(tab)
  expect drawn(tab, "#cutaway .sole", "height") == "20"
  expect drawn(tab, "#cutaway [data-toe=big]", "d").ends_with("L168.5,-28.5")
  expect drawn(tab, "#cutaway .nails circle:first-child", "cy") == "-1"
}

test "there are rays only while the beam is on" {
  tab = open_lit_shop()
  expect tab.count(css(".fan, .wedge")) == 2
  tab.click("Switch the beam off")
  expect tab.count(css(".fan, .fan-ray, .wedge, .bone-mark")) == 0
}
