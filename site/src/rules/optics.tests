const tube = Tube { along: 100, depth: 210 }

test "a point 240 mm from the tube is a quarter larger on a screen 300 mm from it" {
  expect tube.magnification(300) == 1.25
  expect tube.shadow(Point { x: 1800, y: 400, z: 300 }) == Point { x: 2000, y: 500, z: 900 }
  expect tube.shadow(Point { x: 200, y: -80, z: 300 }) == Point { x: 0, y: -100, z: 900 }
}

test "a point right over the tube, or touching the screen, isn't moved" {
  expect tube.shadow(Point { x: 1000, y: 0, z: 10 }).x == 1000
  expect tube.shadow(Point { x: 1777, y: 33, z: 900 }) == Point { x: 1777, y: 33, z: 900 }
}

test "shadows are rounded to the nearest tenth on both sides of the tube" {
  expect [1, 3, -1, -3].map(length => tube.spread(length, 300)) == [1, 4, -1, -4]
}
