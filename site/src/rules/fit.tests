const flattering = Setup { size: 19, sole: 20, tube: Tube { along: 100, depth: 200 }, curl: 30 }

// The nail lands at 100 + 82 × 290 / 201 = 218.3, and the bone at 100 + 73 × 290 / 228.5 = 192.6.
test "a worked example turns 2 mm of room into 25.7" {
  expect room(flattering) == 20 and real_gap(flattering) == 50
  expect apparent_gap(flattering) == 257
  expect illusion(flattering) == Illusion { curl: 30, flesh: 40, enlargement: 25, low_nails: 142 }
  expect true_verdict(flattering) == :pinching and screen_verdict(flattering) == :loose
}

test "a shoe that's too short curls the toes and leaves no gap" {
  short = Setup { size: 17, curl: 10 }
  expect room(short) == -60 and short.actual_curl() == 60 and real_gap(short) == 0
}

test "the verdict changes at 6, 12 and just over 18 mm" {
  names = [-1, 59, 60, 119, 120, 180, 181].map(gap => verdict_on(gap).name)
  expect names == ["pinching", "pinching", "snug", "snug", "perfect", "perfect", "loose"]
}

test "the gap on the screen is what similar triangles give" (setup: Setup) {
  along = F64(setup.tube.along)
  depth = F64(setup.tube.depth)
  nail = 106.0 + 4.0 * F64(setup.size)
  bone = min(nail, F64(setup.foot) - F64(setup.curl) / 10.0) - 4.0
  nail_slope = (nail - along) / (depth + 1.0)
  bone_slope = (bone - along) / (depth + F64(setup.sole) + 8.5)
  exact = (nail_slope - bone_slope) * (depth + 90.0)

  // Each of the two shadows is rounded by up to half of a tenth.
  expect (F64(apparent_gap(setup)) / 10.0 - exact).abs() <= 0.1
}

test "the longest foot is fully curled in the smallest shoe" {
  tight = Setup { foot: 184, size: 17, sole: 8, curl: 40 }
  expect room(tight) == -100 and tight.actual_curl() == 100 and real_gap(tight) == 0
  expect apparent_gap(tight) == 72
}

expect [168, 171, 172, 184].map(foot => perfect_sizes(Setup { foot }))
  == [[19, 20], [20], [20, 21], [23, 24]]
