import test_tabs { css, role, wait }
import ../helpers {
  medals_after_a_moment, open_page, open_with_beam_on, sell_and_move_on, win_by_thumb, words,
}

with test_tabs

test "following the hints wins all five, and near misses don't" {
  tab = open_page()
  tab.type("Tube position", "130")
  tab.type("Sole thickness", "20")
  expect medals_after_a_moment(tab) == "12345"
  tab.click("Switch the beam on")
  expect medals_after_a_moment(tab) == "★2345"

  tab.click("Next")
  tab.type("Toe curl", "1")
  tab.type("Tube depth", "160")
  tab.type("Tube position", "70")
  expect medals_after_a_moment(tab) == "★2345"
  tab.type("Toe curl", "0")
  expect medals_after_a_moment(tab) == "★★345"

  tab.click("Next")
  tab.type("Tube position", "260")
  expect medals_after_a_moment(tab) == "★★345"
  tab.type("Shoe size", "22")
  expect medals_after_a_moment(tab) == "★★★45"

  tab.click("Next")
  expect medals_after_a_moment(tab) == "★★★45"
  tab.type("Tube position", "238")
  expect medals_after_a_moment(tab) == "★★★★5"

  tab.click("Next")
  tab.click("Switch the beam off")
  expect medals_after_a_moment(tab) == "★★★★5"
  tab.click("Press with your thumb")
  expect medals_after_a_moment(tab) == "★★★★★"
  tab.reload()
  expect tab.is_visible("All five won!")
}

test "sweeping past the answer, or leaving the challenge, wins nothing" {
  tab = open_with_beam_on()
  tab.type("Tube position", "130")
  tab.type("Sole thickness", "20")
  expect words(tab, "#screen .verdict") == "Perfect fit"
  wait(300ms)
  tab.type("Sole thickness", "4")
  expect medals_after_a_moment(tab) == "12345"
  tab.type("Sole thickness", "20")
  tab.click(role(:tab, "Lose the sale"))
  expect medals_after_a_moment(tab) == "12345"
}

test "a hint is for one challenge only" {
  tab = open_page()
  tab.click("Hint")
  expect words(tab, ".aside")
    == "With the beam on, thicken the sole, and slide the tube toward the heel."
  tab.click(role(:tab, "Shadows alone"))
  expect words(tab, ".aside") == ""
}

test "a shoe that looks perfect and doesn't pinch is no perfect lie" {
  tab = open_with_beam_on()
  tab.type("Shoe size", "20")
  expect words(tab, "figure .verdict") == "Perfect fit | Too snug"
  expect medals_after_a_moment(tab) == "12345"
}

test "a machine is honest if it's out by 0.5 mm either way, but not by 0.8" {
  tab = open_with_beam_on()
  tab.click(role(:tab, "An honest machine"))
  tab.type("Shoe size", "22")
  tab.type("Sole thickness", "20")
  tab.type("Tube depth", "160")
  for (along, looks, medals) in each(
    [("234", "14.8", "12345"), ("235", "14.5", "123★5")],
    [("241", "13.2", "12345"), ("240", "13.5", "123★5")],
  ) {
    tab.type("Tube position", along)
    expect words(tab, "figure .gap .label") == "Looks like {looks} mm | Really 14.0 mm"
    expect medals_after_a_moment(tab) == medals
  }
}

test "the thumb wins only in a shoe that fits" {
  tab = open_page()
  tab.click(role(:tab, "Rule of thumb"))
  tab.click("Press with your thumb")
  for size in [17, 18, 19, 20, 21, 24, 25] {
    tab.type("Shoe size", "{size}")
    expect medals_after_a_moment(tab) == "12345"
  }

  tab.type("Shoe size", each("22", "23"))
  expect medals_after_a_moment(tab) == "1234★"
}

// The shoe pinches, its real gap is 12.0 mm, and the screen shows 12.2.
test "an answer to two challenges has to be held for each" {
  tab = open_page()
  tab.type("Toe curl", "100")
  tab.type("Sole thickness", "20")
  tab.type("Tube depth", "160")
  tab.type("Tube position", "222")
  tab.click("Switch the beam on")
  wait(500ms)
  tab.click(role(:tab, "An honest machine"))
  wait(500ms)
  expect tab.count(css(".medal.earned")) == 0
  expect medals_after_a_moment(tab) == "123★5"
  tab.click(role(:tab, "The perfect lie"))
  expect medals_after_a_moment(tab) == "★23★5" and tab.count(css(".medal.earned")) == 2
}

test "a lesson that stays on show doesn't vouch for the shoe that she has on now" {
  tab = open_page()
  win_by_thumb(tab)
  tab.type("Shoe size", "17")
  expect words(tab, "#outline .verdict") == "Pinching"
  expect words(tab, ".aside") == "You found her size, and your thumb didn’t turn a single tile."
}

test "no star is won during a day, even by an answer that was being held as it began" {
  tab = open_page()
  tab.click(role(:tab, "Rule of thumb"))
  tab.type("Shoe size", "22")
  tab.click("Press with your thumb")
  wait(500ms)
  tab.click("Open the shop")
  tab.type("Shoe size", "20")
  tab.click("Press with your thumb")
  expect words(tab, "#thumb .verdict") == "Perfect fit"
  wait(2s)
  tab.click("Close the shop")
  wait(2s)
  expect words(tab, ".medal") == "1 | 2 | 3 | 4 | 5"
  tab.click("Press with your thumb")
  wait(1s)
  expect words(tab, ".medal") == "1 | 2 | 3 | 4 | ★"
}

test "no star is won after a sale, though her shoe is uncovered and the screen lies" {
  set_time_limit(120s)
  tab = open_page()
  tab.click(role(:tab, "The perfect lie"))
  tab.click("Open the shop")
  sell_and_move_on(tab)
  tab.type("Shoe size", "20")
  tab.click("Sell this pair")
  tab.click("Switch the beam on")
  wait(2s)
  expect words(tab, "#screen :is(.verdict, .gap)") == "Perfect fit | Looks like 15.8 mm"
  expect words(tab, "#outline .verdict") == "Pinching"
  tab.click("Close the shop")
  expect medals_after_a_moment(tab) == "12345"
}
