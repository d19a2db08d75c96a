import test_tabs { BrowserTab, css, role, wait }
import ../helpers { open_lit_shop, open_shop, words }

with test_tabs

fn medals_after_a_moment(tab: BrowserTab) -> Text {
  wait(1s)
  tab.texts(css(".medal")).join("")
}

test "following the hints wins all five, and near misses don't" {
  tab = open_shop()
  tab.type("Tube position", "130")
  tab.type("Sole thickness", "20")
  expect medals_after_a_moment(tab) == "12345"
  tab.click("Switch the beam on")
  expect medals_after_a_moment(tab) == "★2345"

  tab.click("Next")
  tab.type("Toe curl", "1")
  tab.type("Tube depth", "160")
  tab.type("Tube position", "70")
  expect medals_after_a_moment(tab) == "★2345"
  tab.type("Toe curl", "0")
  expect medals_after_a_moment(tab) == "★★345"

  tab.click("Next")
  tab.type("Tube position", "260")
  expect medals_after_a_moment(tab) == "★★345"
  tab.type("Shoe size", "22")
  expect medals_after_a_moment(tab) == "★★★45"

  tab.click("Next")
  expect medals_after_a_moment(tab) == "★★★45"
  tab.type("Tube position", "238")
  expect medals_after_a_moment(tab) == "★★★★5"

  tab.click("Next")
  tab.click("Switch the beam off")
  expect medals_after_a_moment(tab) == "★★★★5"
  tab.click("Press with your thumb")
  expect medals_after_a_moment(tab) == "★★★★★"
  tab.reload()
  expect tab.is_visible("All five won!")
}

test "sweeping past the answer, or leaving the challenge, wins nothing" {
  tab = open_lit_shop()
  tab.type("Tube position", "130")
  tab.type("Sole thickness", "20")
  expect words(tab, "#screen .verdict") == "Perfect fit"
  wait(300ms)
  tab.type("Sole thickness", "4")
  expect medals_after_a_moment(tab) == "12345"
  tab.type("Sole thickness", "20")
  tab.click(role(:tab, "Lose the sale"))
  expect medals_after_a_moment(tab) == "12345"
}

test "a hint is for one challenge only" {
  tab = open_shop()
  tab.click("Hint")
  expect words(tab, ".aside")
    == "With the beam on, thicken the sole, and slide the tube toward the heel."
  tab.click(role(:tab, "Shadows alone"))
  expect words(tab, ".aside") == ""
}
