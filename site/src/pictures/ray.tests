import test_tabs { css }
import ../helpers { drawn, open_page, open_with_beam_on, set_worked_example, words }
import ../rules/foot
import ./shapes { Spot }
import ./tracing {
  center_of, ends_of, enlargement, miss, open_set_to, path_of, rounding, setups, traced_setups,
  true_shadow,
}

with test_tabs

test "a bone that's touched in one picture is followed through all three" {
  tab = open_with_beam_on()
  set_worked_example(tab)
  picture = each("cutaway", "screen", "outline")
  tab.click(css("#{picture} [data-bone='Big toe, tip bone']"))
  expect tab.count(css(".followed")) == 3
  expect tab.count(css(".followed[data-bone='Big toe, tip bone']")) == 3
  expect tab.value("Bone to follow") == "Big toe, tip bone"
  expect drawn(tab, "#cutaway .ray .line", "d") == "M100.0,200.0 L173.0,-28.5 L192.6,-90.0"
  expect drawn(tab, "#screen .ray .line", "d") == "M100.0,0.0 L173.0,0.0 L192.6,0.0"
  expect drawn(tab, "#outline .ray .at-bone", "cx") == "173"
  expect drawn(tab, "#outline .cross", "transform").starts_with("translate(100.0,0.0)")
  expect words(tab, "#ray-story")
    == "Its shadow lands 19.6 mm ahead of it. "
      + "It spreads 1.27× from the tube (✚), but the nails spread 1.44×."
}

test "a bone behind the tube throws its shadow backward" {
  tab = open_with_beam_on()
  tab.type("Bone to follow", "Heel bone")
  set_worked_example(tab)

  // Its front is 45 mm behind the tube and 42 mm up, so it's moved by 45 × (290 / 242 − 1).
  expect tab.has_text(css("#ray-story"), "lands 8.9 mm behind it")
  tab.type("Bone to follow", "No bone")
  expect tab.count(css(".ray, .followed")) == 0
}

test "a bone has no ray until the beam is on" {
  tab = open_page()
  tab.click(css("#outline [data-bone=Cuboid]"))
  expect tab.count(css(".ray")) == 0
    and tab.is_visible("Switch the beam on to follow this bone’s ray.")
  tab.click("Switch the beam on")
  expect tab.count(css(".ray")) == 3
}

test "every bone's ray runs from the tube, past that bone, to its shadow, in every picture" {
  set_time_limit(120s)
  setup = traced_setups[each(0..traced_setups.size)]
  tube = setup.tube
  tab = open_set_to(setup)
  for bone in foot.pose(setup, none).bones {
    tab.type("Bone to follow", bone.id.label())
    expect tab.count(css(".followed[data-bone='{bone.id.label()}']")) == 3

    [start, tip, shadow] = path_of(tab, "#outline .ray .line") else panic("a ray has three points")
    from_side = path_of(tab, "#cutaway .ray .line")
    expect start == Spot { x: F64(tube.along), y: 0.0 }
    expect miss(shadow, true_shadow(tube, tip, from_side[1])) <= rounding
    expect path_of(tab, "#screen .ray .line") == [start, tip, shadow]
    expect from_side.map(spot => spot.x) == [start.x, tip.x, shadow.x]
    expect from_side[0].y == F64(tube.depth) and from_side[2].y == -90.0

    for picture in ["cutaway", "screen", "outline"] {
      ray = path_of(tab, "#{picture} .ray .line")
      expect path_of(tab, "#{picture} .ray .halo") == ray
      expect center_of(tab, "#{picture} .at-bone") == ray[1]
      expect center_of(tab, "#{picture} .at-shadow") == ray[2]

      // On the screen the ray's end, the bone's center and its edge are each rounded.
      (_, front) = ends_of(tab, "#{picture} .followed")
      foremost = Spot { ..front.center, x: front.center.x + front.radius }
      expect miss(foremost, ray[if picture == "screen" { 2 } else { 1 }]) < 0.18
    }

    side = if shadow.x < tip.x { "behind" } else { "ahead of" }
    expect words(tab, "#ray-story")
      == "Its shadow lands {(shadow.x - tip.x).abs().to_fixed(1)} mm {side} it. "
        + "It spreads {enlargement(tube, from_side[1]).to_fixed(2)}× from the tube (✚), "
        + "but the nails spread {enlargement(tube, Spot { x: 0.0, y: -1.0 }).to_fixed(2)}×."
  }
}

test "touching any bone follows that one" {
  set_time_limit(120s)
  tab = open_with_beam_on()
  picture = each("cutaway", "screen", "outline")
  for bone in foot.pose(setups[0], none).bones {
    tab.click(css("#{picture} [data-bone='{bone.id.label()}']"))
    expect tab.value("Bone to follow") == bone.id.label()
  }
}
