import test_tabs { css, wait }
import ../helpers { drawn, open_page, open_with_beam_on, set_worked_example, stripe, words }
import ../rules/optics { Tube }
import ../rules/setup { Setup }
import ./tracing { open_set_to, path_of }

with test_tabs

test "the cutaway shows the same two gaps as the other pictures" {
  tab = open_with_beam_on()
  set_worked_example(tab)
  expect drawn(tab, "#cutaway .wedge", "d") == "M192.6,-90.0 L100.0,200.0 L218.3,-90.0"
  expect words(tab, "#cutaway .gap-rays") == "Looks like 25.7 mm"
  expect drawn(tab, "#cutaway .gap-mark", "d") == "M192.6,-90.0 v-22 H218.3 v22"
  expect tab.count(css("#cutaway .bone-mark[d*='H192.6 ']")) == 1
  expect stripe(tab, "cutaway") == ("177", "5.0")
  expect drawn(tab, "#cutaway .tube", "transform") == "translate(100.0,200.0)"
}

test "a thick sole lifts the foot and leaves the nails where they were" {
  tab = open_with_beam_on()
  set_worked_example(tab)
  expect drawn(tab, "#cutaway .sole", "height") == "20"
  expect drawn(tab, "#cutaway [data-toe=big]", "d").ends_with("L168.5,-28.5")
  expect drawn(tab, "#cutaway .nail.front", "d").starts_with("M182.0,-1.0 ")
}

test "there are rays only while the beam is on" {
  tab = open_with_beam_on()
  expect tab.count(css(".fan, .wedge")) == 2
  tab.click("Switch the beam off")
  expect tab.count(css(".fan, .fan-ray, .wedge, .bone-mark")) == 0
}

test "the camera starts on the shop, follows the beam in, and can turn back halfway" {
  tab = open_page()
  expect drawn(tab, "#cutaway svg", "viewBox") == "-330 -1000 1100 1364"
  tab.click("Switch the beam on")
  wait(2s)
  expect drawn(tab, "#cutaway svg", "viewBox") == "-85 -164 400 496"
  tab.click("Toes")
  wait(500ms)
  tab.click("Shop")
  wait(2s)
  expect drawn(tab, "#cutaway svg", "viewBox") == "-330 -1000 1100 1364"
}

test "the child’s face goes by the shoe, and not by the screen" {
  tab = open_with_beam_on()
  tab.type("Toe curl", "50")
  expect words(tab, "#screen .verdict") == "Perfect fit" and tab.count(css(".mouth.sore")) == 1
  tab.type("Shoe size", "22")
  expect tab.count(css(".mouth.sore")) == 0
}

test "the heel's shadow stops where the screen does" {
  tab = open_with_beam_on()
  tab.type("Tube position", "260")
  tab.type("Tube depth", "160")
  expect drawn(tab, "#cutaway .bone-mark:nth-of-type(2)", "d").starts_with("M-60.0,-90.0 ")
}

test "zoomed in on the toes, the widest gap from past the toes starts in view" {
  tab = open_set_to(Setup { size: 25, sole: 4, tube: Tube { along: 260, depth: 160 }, curl: 100 })
  tab.click("Toes")
  wait(2s)
  left = drawn(tab, "#cutaway svg", "viewBox").cut(' ').0.to_float() else panic("it's a number")
  expect left < path_of(tab, "#cutaway .gap-mark")[0].x
}
