import test_tabs { css, wait }
import ../helpers {
  drawn, expect_in_sight, open_page, open_with_beam_on, open_with_still_toes, press_in_place,
  scroll_until, scrolled, set_worked_example, stripe, words,
}

with test_tabs

test "the screen gives nothing away unless the beam is on" {
  tab = open_page()
  expect tab.count(css("#screen :is(.bone, .gap, .verdict)")) == 0
  tab.click("Look inside the shoe")
  expect tab.count(css("#screen .bone")) == 26 and words(tab, "#screen .verdict") == "Too snug"
  expect tab.is_focused("Switch the beam off")
  tab.click("Switch the beam off")
  expect tab.count(css("#screen :is(.bone, .gap, .verdict)")) == 0
}

test "on a tablet, the screen lights up where it is" {
  set_time_limit(120s)
  tab = open_with_still_toes(768, 1024)
  for gap in ["10.1 mm", "20.5 mm"] {
    press_in_place(tab, "Look inside the shoe", :finger)
    wait(1s)
    expect scrolled(tab) == 0.0 and tab.is_focused("Switch the beam off")
    expect_in_sight(tab, "#screen", 768, 1024)
    expect words(tab, "#screen .gap") == "Looks like {gap}"
    tab.click(css("#door"))
  }
}

test "in a narrow window, and on a phone that's upright or on its side, the screen lights in place" {
  set_time_limit(120s)
  (width, height) = each((960, 1000), (390, 750), (320, 568), (844, 390))
  tab = open_with_still_toes(width, height)
  scroll_until(tab, "#screen", 300.0)
  top = scrolled(tab)
  press_in_place(tab, "Look inside the shoe", if width == 960 { :mouse } else { :finger })
  wait(1s)
  expect scrolled(tab) == top and tab.is_focused("Switch the beam off")
  expect_in_sight(tab, "#screen", width, height)
}

test "the shadows are drawn where the worked example puts them" {
  tab = open_with_beam_on()
  set_worked_example(tab)
  expect words(tab, "#screen .gap") == "Looks like 25.7 mm"
  expect words(tab, "#screen .verdict") == "Too big"
  expect stripe(tab, "screen") == ("192.6", "25.7")
  expect drawn(tab, "#screen .nails circle:first-child", "cx") == "218.3"
  expect drawn(tab, "#screen .sole", "d").starts_with("M218.3,0.0 ")

  // The bone ends in a half circle about 186.9, whose radius of 5.7 takes it to the stripe.
  bone = drawn(tab, "#screen [data-bone='Big toe, tip bone']", "d")
  expect bone.contains("186.7,5.7 A0.1,0.1 0 0 0 187.1,-5.7")
}

test "with the tube past the toes, the bone seems to poke out of the shoe" {
  tab = open_with_beam_on()
  set_worked_example(tab)
  tab.type("Tube position", "260")

  // The nail lands at 260 − 78 × 290 / 201 = 147.5, and the bone at 260 − 87 × 290 / 228.5 = 149.6.
  expect words(tab, "#screen .gap") == "Looks like −2.1 mm"
  expect stripe(tab, "screen") == ("147.5", "2.1")
}
