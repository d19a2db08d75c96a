import test_tabs { css }
import ../helpers { drawn, open_lit_shop, open_shop, rig, words }

with test_tabs

test "a bone that's touched in one picture is followed through all three" {
  tab = open_lit_shop()
  rig(tab)
  picture = each("cutaway", "screen", "outline")
  tab.click(css("#{picture} [data-bone='Big toe, tip bone']"))
  expect tab.count(css(".followed")) == 3
  expect tab.count(css(".followed[data-bone='Big toe, tip bone']")) == 3
  expect tab.value("Bone to follow") == "Big toe, tip bone"
  expect drawn(tab, "#cutaway .ray .line", "d") == "M100.0,200.0 L173.0,-28.5 L192.6,-90.0"
  expect drawn(tab, "#screen .ray .line", "d") == "M100.0,0.0 L173.0,0.0 L192.6,0.0"
  expect drawn(tab, "#outline .ray .at-bone", "cx") == "173"
  expect drawn(tab, "#outline .cross", "transform").starts_with("translate(100.0,0.0)")
  expect words(tab, "#ray-story")
    == "Its shadow lands 19.6 mm ahead of it. "
      + "It spreads 1.27× from the tube (✚), but the nails spread 1.44×."
}

test "a bone behind the tube throws its shadow backward" {
  tab = open_lit_shop()
  tab.type("Bone to follow", "Heel bone")
  rig(tab)

  // Its front is 45 mm behind the tube and 42 mm up, so it's moved by 45 × (290 / 242 − 1).
  expect tab.has_text(css("#ray-story"), "lands 8.9 mm behind it")
  tab.type("Bone to follow", "No bone")
  expect tab.count(css(".ray, .followed")) == 0
}

test "a bone has no ray until the beam is on" {
  tab = open_shop()
  tab.click(css("#outline [data-bone=Cuboid]"))
  expect tab.count(css(".ray")) == 0
    and tab.is_visible("Switch the beam on to follow this bone’s ray.")
  tab.click("Switch the beam on")
  expect tab.count(css(".ray")) == 3
}
