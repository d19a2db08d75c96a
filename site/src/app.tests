import test_tabs { css }
import ./helpers {
  drawn, expect_in_view, medals_after_a_moment, open_page, open_page_and_shop, open_page_at,
  sell_and_move_on, set_worked_example, still_toes, stripe, words,
}

with test_tabs

test "README.md's example fools the clerk" {
  tab = open_page_at("/?size=9.5&sole=20&tube=130&depth=240&curl=0")
  tab.click("Look inside the shoe")
  expect words(tab, "#screen :is(.verdict, .gap)") == "Perfect fit | Looks like 14.7 mm"
  expect words(tab, "#outline :is(.verdict, .gap)") == "Pinching | Really 2.0 mm"
  expect medals_after_a_moment(tab) == "★2345"
}

test "the sliders show their settings, and the outline shows the real gap" {
  tab = open_page()
  set_worked_example(tab)
  expect words(tab, "#controls .name b") == "9½ · 182 mm | 20 mm | 100 mm | 200 mm | 30%"
  expect words(tab, "#outline .gap") == "Really 5.0 mm, toes curled"
  expect words(tab, "#outline .verdict") == "Pinching"
  expect stripe(tab, "outline") == ("177", "5.0")
  expect drawn(tab, "#outline .nails circle:first-child", "cx") == "182"
  expect drawn(tab, "#outline [data-toe=big]", "d").ends_with("L168.5,0.0")
  expect drawn(tab, "#outline [data-toe=big]", "stroke-width") == "17"
}

test "a short shoe forces the toes to curl, and a longer one lets them go" {
  tab = open_page()
  tab.type("Shoe size", "17")
  expect tab.is_visible("forced to 60%")
    and words(tab, "#outline .gap") == "Really 0.0 mm, toes curled"
  tab.type("Shoe size", "22")
  expect tab.is_visible("0%") and words(tab, "#outline .gap") == "Really 14.0 mm"
  expect words(tab, "#outline .verdict") == "Perfect fit"
}

const first_screen = ["#cutaway", "#screen", "#outline", "#controls", "#tools", "#door"]

test "at 1366×768 the first screen has the pictures, the sliders and the tools" {
  set_time_limit(120s)
  tab = open_page()
  tab.resize(1366, 768)
  expect words(tab, "#tools button") == "Shop | Foot | Toes | Ruler"
  expect tab.has_text(css("#tools"), "Touch any bone")
  for part in first_screen { expect_in_view(tab, part, 1366, 768) }
}

test "in any wide window from 720 px high, the first screen has the pictures, sliders and tools" {
  set_time_limit(120s)
  tab = open_page()
  still_toes(tab)
  for width in [1000, 1024, 1100, 1140, 1200, 1280, 1366, 1440, 1536, 1920, 2560] {
    for height in [720, 768, 800, 864, 900, 950, 1080] {
      tab.resize(width, height)
      expect_in_view(tab, first_screen.join(", "), width, height)
    }
  }
}

test "before a sale, a laptop's first screen still has the pictures, the sliders and the tools" {
  set_time_limit(120s)
  tab = open_page_and_shop()
  for (width, height) in [(1000, 720), (1280, 720), (1366, 768), (1920, 1080)] {
    tab.resize(width, height)
    expect_in_view(tab, first_screen.join(", "), width, height)
  }
}

test "random use breaks nothing in a day, even at its end" {
  set_time_limit(120s)
  tab = open_page_and_shop()
  for _ in 0..each(0, 4) { sell_and_move_on(tab) }
  tab.run_random_steps(25)
}

test "random use breaks nothing" {
  set_time_limit(120s)
  open_page().run_random_steps(40)
}
