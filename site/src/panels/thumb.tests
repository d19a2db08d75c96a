import test_tabs { BrowserTab, css, wait }
import ../helpers {
  drawn, expect_in_sight, expect_in_view, open_page, open_page_and_shop, open_with_still_toes,
  press_in_place, press_twice, scroll_to, scroll_until, scrolled, sell_and_move_on,
  set_worked_example, stripe, wall_total, words,
}

with test_tabs

test "the thumb finds the room, notices curled toes, and costs nothing" {
  tab = open_page()
  set_worked_example(tab)
  tab.click("Press with your thumb")
  wait(1s)
  expect words(tab, "#thumb .reading > *") == "2.0 mm | Pinching"
  expect tab.has_text(css("#thumb .feeling"), "Laid flat, they’d leave 2.0 mm.")
  expect stripe(tab, "thumb") == ("177", "5.0")
  expect wall_total(tab) == "0.00"
}

test "a perfect gap that’s made by curling doesn’t fool the thumb" {
  tab = open_page()
  tab.click(css("#thumb .picture"))
  tab.type("Toe curl", "100")
  expect words(tab, "#thumb .reading > *") == "2.0 mm | Pinching"
  tab.type("Shoe size", "17")
  expect tab.has_text(css("#thumb .feeling"), "they’d need 6.0 mm more shoe.")
}

test "in every size, the thumb, the outline and her face agree on the fit" {
  tab = open_page()
  tab.click("Press with your thumb")
  for (size, label, room, verdict, saying) in [
    (17, "8½ · 174 mm", "−6.0", "Pinching", "a bigger pair"),
    (18, "9 · 178 mm", "−2.0", "Pinching", "a bigger pair"),
    (19, "9½ · 182 mm", "2.0", "Pinching", "a bigger pair"),
    (20, "10 · 186 mm", "6.0", "Too snug", "hurt by spring"),
    (21, "10½ · 190 mm", "10.0", "Too snug", "hurt by spring"),
    (22, "11 · 194 mm", "14.0", "Perfect fit", "room to wiggle"),
    (23, "11½ · 198 mm", "18.0", "Perfect fit", "room to wiggle"),
    (24, "12 · 202 mm", "22.0", "Too big", "a smaller pair"),
    (25, "12½ · 206 mm", "26.0", "Too big", "a smaller pair"),
  ] {
    tab.type("Shoe size", "{size}")
    expect tab.is_visible(label)
    expect words(tab, "#thumb .reading > *") == "{room} mm | {verdict}"
    expect tab.has_text(css("#thumb .feeling"), saying)
    expect words(tab, "#outline .verdict") == verdict
    expect tab.count(css(".mouth.sore")) == if size < 22 { 1 } else { 0 }
  }
}

test "the thumb’s figure is the room with her toes flat, and its sentence has the gap that’s felt" {
  tab = open_page()
  tab.click("Press with your thumb")
  for (size, curl, reading, felt) in [
    ("19", "100", "2.0 mm | Pinching", "12.0"),
    ("22", "50", "14.0 mm | Perfect fit", "19.0"),
    ("17", "0", "−6.0 mm | Pinching", "0.0"),
  ] {
    tab.type("Shoe size", size)
    tab.type("Toe curl", curl)
    expect words(tab, "#thumb .reading > *") == reading
    expect words(tab, "#thumb .measure") == "Room with her toes flat"
    expect tab.has_text(css("#thumb .feeling"), "the gap that you feel is {felt} mm.")
  }
}

fn tenths_in(figure: Str) -> Int {
  figure.replace("−", "-").replace(".", "").replace(" mm", "").to_int() else panic("it's no length")
}

test "in every size and curl, the thumb judges the figure that it shows, and feels the real gap" {
  set_time_limit(120s)
  tab = open_page()
  tab.click("Press with your thumb")
  for size in 17..=25 {
    tab.type("Shoe size", "{size}")
    for curl in [0, 1, 20, 39, 60, 81, 100] {
      tab.type("Toe curl", "{curl}")
      figure = words(tab, "#thumb .reading b")
      expect words(tab, "#thumb .verdict") == fit.verdict_on(tenths_in(figure)).label
      expect figure == words(tab, "#ledger .cause-room b")

      real = words(tab, "#outline .gap .label")
      if real.strip_suffix(", toes curled") is some(gap) {
        expect tab.has_text(css("#thumb .feeling"), gap.replace("Really", "you feel is"))
      } else {
        expect real == "Really {figure}" and tab.has_text(css("#thumb .feeling"), "toes are flat")
      }
    }
  }
}

fn finding(tab: BrowserTab) -> Text { words(tab, "#thumb .reading > *, #thumbs-left b") }

test "only two customers a day can be thumbed before their sale" {
  set_time_limit(120s)
  tab = open_page_and_shop()
  expect words(tab, "#thumbs-left") == "Thumbs left 2"
  tab.click("Press with your thumb")
  expect finding(tab) == "1 | 10.0 mm | Too snug"
  tab.click("Lift your thumb")
  tab.type("Shoe size", "20")
  tab.click("Press with your thumb")
  expect finding(tab) == "1 | 14.0 mm | Perfect fit"
  expect words(tab, ".allowance") == "1 thumb left today. She’s covered, in every size."
  expect tab.count(css(".closed")) == 3 and tab.count(css("#outline .verdict, .toe")) == 0

  sell_and_move_on(tab)
  expect finding(tab) == "1"
  tab.click("Sell this pair")
  tab.click("Press with your thumb")
  expect finding(tab) == "1 | −2.0 mm | Pinching"

  tab.click("Next customer")
  tab.click("Press with your thumb")
  expect finding(tab) == "0 | 14.0 mm | Perfect fit"
  tab.click("Lift your thumb")
  tab.click("Press with your thumb")
  expect finding(tab) == "0 | 14.0 mm | Perfect fit"

  sell_and_move_on(tab)
  expect tab.count(css("#refusal")) == 0
  (hand, cap) = (drawn(tab, "#thumb .hand", "transform"), drawn(tab, "#thumb .upper", "d"))
  tab.click(each("Press with your thumb", css("#thumb .picture")))
  expect finding(tab) == "0" and tab.has_text(css("#thumb [role=status]"), "wants its machine used")
  expect drawn(tab, "#thumb .hand", "transform") == hand and drawn(tab, "#thumb .upper", "d") == cap

  tab.click("Sell this pair")
  expect tab.count(css("#refusal")) == 0
  tab.click("Press with your thumb")
  expect finding(tab) == "0 | 5.0 mm | Pinching"
}

test "a double press of the thumb presses and lifts, and spends one thumb" {
  set_time_limit(120s)
  tab = open_with_still_toes(1366, 768)
  tab.click("Open the shop")
  wait(1s)
  scroll_until(tab, "#thumb", 768.0)
  expect_in_view(tab, "#thumb", 1366, 768)
  expect words(tab, ".allowance") == "2 thumbs left today. One covers a customer in every size."
  press_twice(tab, "Press with your thumb", :mouse, 150ms)
  expect tab.is_visible("Press with your thumb") and tab.count(css("#thumb .reading")) == 0
  expect words(tab, ".allowance") == "1 thumb left today. She’s covered, in every size."
}

test "the thumb stays down through a sale, and is up for the next customer" {
  set_time_limit(120s)
  tab = open_page_and_shop()
  tab.click("Press with your thumb")
  tab.click("Sell this pair")
  expect words(tab, "#receipt dd").starts_with("9½ | ")
  expect tab.is_visible("Lift your thumb") and finding(tab) == "1 | 10.0 mm | Too snug"
  expect words(tab, ".allowance") == "1 thumb left today. After a sale, the thumb is free."
  tab.click("Next customer")
  expect tab.is_visible("Press with your thumb") and finding(tab) == "1"
  expect words(tab, ".allowance") == "1 thumb left today. One covers a customer in every size."
}

test "a refusal ends with the day, and the next day has two thumbs" {
  set_time_limit(120s)
  tab = open_page_and_shop()
  for _ in 0..2 {
    tab.click("Press with your thumb")
    sell_and_move_on(tab)
  }

  tab.click("Press with your thumb")
  expect tab.count(css("#refusal, .allowance, #thumbs-left")) == 3
  tab.click("Close the shop")
  expect tab.count(css("#refusal, .allowance, #thumbs-left")) == 0
  tab.click("Press with your thumb")
  expect finding(tab) == "2.0 mm | Pinching"
  tab.click("Open the shop")
  expect tab.is_visible("Press with your thumb") and finding(tab) == "2"
  expect words(tab, ".allowance") == "2 thumbs left today. One covers a customer in every size."
}

test "on a phone, a tap on the thumb's picture brings its reading clear of the tray" {
  set_time_limit(120s)
  tab = open_with_still_toes(390, 750)
  tab.click("Open the shop")
  wait(1s)
  scroll_until(tab, "#thumb .picture", tab.bounding_box(css("#controls")).y)
  press_in_place(tab, css("#thumb .picture"), :finger)
  expect finding(tab) == "1 | 10.0 mm | Too snug"
  expect_in_sight(tab, "#thumb .reading", 390, 750)

  top = scrolled(tab)
  tab.type("Shoe size", "20")
  expect finding(tab) == "1 | 14.0 mm | Perfect fit" and scrolled(tab) == top
  expect_in_sight(tab, "#thumb .reading", 390, 750)
}

test "on a laptop, a click on the thumb's button shows its reading, and scrolls only if it must" {
  set_time_limit(120s)
  tab = open_with_still_toes(1366, 768)
  scroll_until(tab, "#thumb .primary", 768.0)
  press_in_place(tab, "Press with your thumb", :mouse)
  expect finding(tab) == "2.0 mm | Pinching"
  expect_in_sight(tab, "#thumb .reading", 1366, 768)
  tab.click("Lift your thumb")

  scroll_until(tab, "#thumb", 768.0)
  top = scrolled(tab)
  for button in ["Press with your thumb", "Lift your thumb"] {
    press_in_place(tab, button, :mouse)
    wait(1s)
    expect scrolled(tab) == top
  }
}

fn is_reading_in_sight(tab: BrowserTab, height: Int) -> Bool {
  box = tab.bounding_box(css("#thumb .reading"))
  0.0 <= box.y
    and box.y + box.height <= F64(height)
    and not box.overlaps(tab.bounding_box(css("#controls")))
}

test "from anywhere, a press scrolls only to show the reading, and nothing else scrolls at all" {
  set_time_limit(120s)
  (width, height) = each((320, 568), (390, 750), (844, 390), (900, 700), (768, 1024), (1366, 768))
  tab = open_with_still_toes(width, height)
  for is_open in [false, true] {
    if is_open { tab.click("Open the shop") }
    tab.type("Shoe size", "17")  // The shortest shoe has the longest words.

    // The first is the end of the page, and the next two are about the tray's edge.
    for above_foot in [2000, 250, 200, 0] {
      scroll_until(tab, "#thumb .primary", F64(height - above_foot))
      top = scrolled(tab)

      // A click would scroll the page first, as a finger doesn't.
      tab.fire_event(
        if above_foot == 200 { css("#thumb .picture") } else { "Press with your thumb" },
        "click",
      )
      expect is_reading_in_sight(tab, height)
      if scrolled(tab) != top {
        scroll_to(tab, top)
        expect not is_reading_in_sight(tab, height)
      }

      // In a low window, the sliders are far up the page.
      if height >= 540 {
        for size in ["23", "17"] {
          tab.type("Shoe size", size)
          expect scrolled(tab) == top
        }
      }

      tab.fire_event("Lift your thumb", "click")
      expect scrolled(tab) == top
    }
  }
}

test "a refusal comes into sight at every press" {
  set_time_limit(120s)
  tab = open_with_still_toes(390, 750)
  tab.click("Open the shop")
  for _ in 0..2 {
    tab.click("Press with your thumb")
    sell_and_move_on(tab)
  }

  for _ in 0..2 {
    wait(1s)
    scroll_until(tab, "#thumb .picture", 500.0)
    press_in_place(tab, css("#thumb .picture"), :finger)
    expect_in_sight(tab, "#refusal", 390, 750)
  }
}
