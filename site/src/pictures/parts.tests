// The outline and the cutaway have to draw the one foot, and the screen the shadow of what they
// draw.
import test_tabs { BrowserTab, css }
import ../helpers { drawn, still_toes, stripe }
import ../rules/space { Point }
import ./shapes { Disc, Spot }
import ./tracing {
  center_of, ends_of, enlargement, level_end_of, miss, open_set_to, path_of, rounding,
  traced_setups, true_shadow,
}

with test_tabs

fn above(point: Point) -> Spot { Spot { x: F64(point.x) / 10.0, y: F64(point.y) / 10.0 } }

fn beside(point: Point) -> Spot { Spot { x: F64(point.x) / 10.0, y: F64(-point.z) / 10.0 } }

fn is_shadow_of(spot: Spot, point: Point, tube: Tube) -> Bool {
  miss(spot, true_shadow(tube, above(point), beside(point))) <= rounding
}

fn end_of(tab: BrowserTab, picture: Str, bone: Bone, is_front: Bool) -> Disc {
  (back, front) = ends_of(tab, "#{picture} [data-bone='{bone.id.label()}']")
  if is_front { front } else { back }
}

test "even in mid-wiggle, every bone on the screen is the shadow of the one in the other pictures" {
  set_time_limit(120s)
  setup = traced_setups[each(0..traced_setups.size)]
  tab = open_set_to(setup)
  for bone in foot.pose(setup, none).bones {
    for is_front in [false, true] {
      top = end_of(tab, "outline", bone, is_front)
      side = end_of(tab, "cutaway", bone, is_front)
      shadow = end_of(tab, "screen", bone, is_front)
      expect (top.center.x - side.center.x).abs() <= rounding
      expect miss(shadow.center, true_shadow(setup.tube, top.center, side.center)) <= 2.0 * rounding

      // A radius is read from two rounded points, and so may be out by 0.07 before it's enlarged.
      expect (shadow.radius - top.radius * enlargement(setup.tube, side.center)).abs() < 0.18
    }
  }
}

test "every bone and toe is drawn where the posed foot has it" {
  set_time_limit(120s)
  setup = traced_setups[each(0..traced_setups.size)]
  tab = open_set_to(setup)
  still_toes(tab)
  still = foot.pose(setup, none)
  for i, bone in still.bones {
    for (ball, is_front) in [(bone.back, false), (bone.front, true)] {
      for (picture, center) in [("outline", above(ball.center)), ("cutaway", beside(ball.center))] {
        end = end_of(tab, picture, bone, is_front)
        expect miss(end.center, center) <= rounding
        expect (end.radius - F64(ball.radius) / 10.0).abs() < 0.08
      }
    }

    // Its mark on the screen's edge runs from the shadow of its back to that of its front.
    mark = "#cutaway .bone-mark:nth-of-type({i + 1})"
    back = Point { ..bone.back.center, x: bone.back.center.x - bone.back.radius }
    for (x, point) in [(path_of(tab, mark)[0].x, back), (level_end_of(tab, mark), bone.tip())] {
      expect is_shadow_of(Spot { x, y: 0.0 }, Point { ..point, y: 0 }, setup.tube)
    }
  }

  for posed in still.toes {
    toe = "[data-toe={posed.toe.name}]"
    joints = [posed.root, posed.knuckle, posed.end]
    expect path_of(tab, "#outline {toe}") == joints.map(above)
    expect path_of(tab, "#cutaway {toe}") == joints.map(beside)
    expect path_of(tab, "#thumb {toe}") == joints.map(beside)
    shadow = path_of(tab, "#screen {toe}")
    for i, joint in joints { expect is_shadow_of(shadow[i], joint, setup.tube) }
  }
}

test "every nail, and the edges of the shoe and the foot, are drawn true and cast true shadows" {
  set_time_limit(120s)
  setup = traced_setups[each(0..traced_setups.size)]
  tab = open_set_to(setup)
  nails = shoe.nails(setup)
  for i, nail in nails {
    expect center_of(tab, "#outline .nails :nth-child({i + 1})") == above(nail)
    expect is_shadow_of(center_of(tab, "#screen .nails :nth-child({i + 1})"), nail, setup.tube)
    if nail.y >= 0 {
      expect tab.count(css("#cutaway .nail[d^='M{beside(nail).x.to_fixed(1)},-1.0 ']")) == 1
    }
  }

  // Every third point of a curve is one that it passes through.
  for (points, edge, shadow) in [
    (nails, path_of(tab, "#outline .insole"), path_of(tab, "#screen .sole")),
    (foot.footprint(setup), path_of(tab, "#outline .flesh"), path_of(tab, "#screen .flesh")),
  ] {
    for i, point in points {
      expect edge[3 * i] == above(point) and is_shadow_of(shadow[3 * i], point, setup.tube)
    }
  }

  // From the side, the shoe ends at its front nail.
  for picture in ["cutaway", "thumb"] {
    expect path_of(tab, "#{picture} .lining").map(spot => spot.x).max() == above(nails[0]).x
  }
}

test "each picture marks the gap that it prints, and the tube where it is" {
  set_time_limit(120s)
  setup = traced_setups[each(0..traced_setups.size)]
  tab = open_set_to(setup)
  [bone, focus, nail] = path_of(tab, "#cutaway .wedge") else panic("a wedge has three points")
  expect focus == Spot { x: F64(setup.tube.along), y: F64(setup.tube.depth) }
  expect tab.count(css(":is(.fan, .fan-ray)[d^='M{focus.text()} ']")) == 16
  expect is_shadow_of(Spot { ..bone, y: 0.0 }, setup.bone_tip(), setup.tube)
  expect is_shadow_of(Spot { ..nail, y: 0.0 }, setup.front_nail(), setup.tube)

  (toe, end) = (above(setup.toe_tip()), above(setup.shoe_end()))
  for (picture, back, front) in [("screen", bone.x, nail.x), ("outline", toe.x, end.x)] {
    edges = "#{picture} .gap path"
    expect path_of(tab, edges)[0].x == back and level_end_of(tab, edges) == front
    expect stripe(tab, picture) == ("{back}", (front - back).to_fixed(1))
    expect tab.has_text(css("#{picture} .gap"), " {(front - back).to_fixed(1)} mm")
    expect drawn(tab, "#{picture} .cross", "transform")
      .starts_with("translate({focus.x.to_fixed(1)},0.0)")
  }
}

test "from every corner of the tube's travel, both pictures show what falls on the screen" {
  set_time_limit(120s)
  setup = Setup { sole: 4, tube: Tube { along: each(70, 260), depth: each(160, 280) } }
  tab = open_set_to(setup)
  still_toes(tab)
  for i, bone in foot.pose(setup, none).bones {
    mark = "#cutaway .bone-mark:nth-of-type({i + 1})"
    back = Point { ..bone.back.center, x: bone.back.center.x - bone.back.radius }
    for (x, point) in [(path_of(tab, mark)[0].x, back), (level_end_of(tab, mark), bone.tip())] {
      landing = true_shadow(setup.tube, above(point), beside(point)).x
      expect (x - landing.clamp(-60.0, 290.0)).abs() <= rounding
    }
  }

  expect tab.attribute(css("#screen .shadows"), "clip-path") == "url(#glass)"
  for glass in ["#cutaway .glass", "#glass rect"] {
    expect (drawn(tab, glass, "x"), drawn(tab, glass, "width")) == ("-60", "350")
  }
}
