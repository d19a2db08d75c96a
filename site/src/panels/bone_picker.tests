import test_tabs
import ../helpers { open_page_and_shop, words }

with test_tabs

test "a bone stays picked through a sale, and has its figures only while her shoe is uncovered" {
  set_time_limit(120s)
  until_the_sale = "Until the sale, its ray shows only on the screen."
  tab = open_page_and_shop()
  expect words(tab, "#ray-story") == "Touch any bone on the lit screen to follow its ray."
  tab.type("Bone to follow", "Big toe, tip bone")
  tab.click("Switch the beam on")
  expect words(tab, "#ray-story") == until_the_sale

  tab.click("Sell this pair")
  tab.click("Switch the beam on")
  expect words(tab, "#ray-story")
    == "Its shadow lands 5.3 mm ahead of it. "
      + "It spreads 1.30× from the tube (✚), but the nails spread 1.37×."

  tab.click("Next customer")
  tab.click("Switch the beam on")
  expect tab.value("Bone to follow") == "Big toe, tip bone"
  expect words(tab, "#ray-story") == until_the_sale
}
