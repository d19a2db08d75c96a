import ./optics { screen_back, screen_front }
import ./shoe

fn wiggling(setup: Setup, moment: u8) -> Foot { pose(setup, F64(moment) / 10.0) }

test "a foot has 26 bones, each with a name of its own" {
  bones = pose(Setup {}, none).bones
  expect bones.size == 26 and Set.of(bones.map(bone => bone.id.label())).size == 26
}

test "the toe, bone and nail that are drawn are the ones that are measured" (
  setup: Setup,
  moment: u8,
) {
  foot = wiggling(setup, moment)
  foremost = foot.bones.max_by(bone => bone.tip().x) else panic("no bones")
  expect foremost.id == :toe(:big, :tip) and foremost.tip() == setup.bone_tip()
  expect foot.toes.map(posed => posed.end.x + posed.toe.flesh).max() == setup.toe_tip().x
  expect shoe.nails(setup).max_by(nail => nail.x) == setup.front_nail()
}

test "every bone is above the nails, and its ray lands on the screen" (setup: Setup, moment: u8) {
  for bone in wiggling(setup, moment).bones {
    expect bone.tip().z > setup.front_nail().z
    expect screen_back < setup.tube.shadow(bone.tip()).x < screen_front
  }
}

test "a toe keeps its length as it curls and wiggles" (setup: Setup, moment: u8) {
  flat = pose(Setup { foot: setup.foot, size: 25 }, none)
  for i, toe in wiggling(setup, moment).toes {
    expect (length_of(toe) - length_of(flat.toes[i])).abs() < 3.0
  }
}

fn length_of(toe: PosedToe) -> F64 {
  toe.root.distance_to(toe.knuckle) + toe.knuckle.distance_to(toe.end)
}

test "no small toe pokes through the side of the shoe" (setup: Setup, moment: u8) {
  expect_toes_within_sides(setup, moment)
}

fn expect_toes_within_sides(setup: Setup, moment: u8) {
  nails = shoe.nails(setup)
  for posed in wiggling(setup, moment).toes[1..] {
    for i in 0..6 {
      (from, to) = (nails[i], nails[i + 1])
      inward = (to.x - from.x) * (posed.end.y - from.y) - (to.y - from.y) * (posed.end.x - from.x)
      expect F64(inward) / from.distance_to(to) >= F64(posed.toe.flesh)
    }
  }
}

test "no knuckle pokes through the top of the shoe" (setup: Setup, moment: u8) {
  expect_knuckles_under_top(setup, moment)
}

fn expect_knuckles_under_top(setup: Setup, moment: u8) {
  for posed in wiggling(setup, moment).toes {
    leather = setup.insole() + shoe.cap_height(setup.shoe_length() - posed.knuckle.x)
    expect posed.knuckle.z + posed.toe.flesh <= leather
  }
}

test "every foot stays inside every shoe, all through a wiggle" {
  foot = each(168..=184)
  for size in 17..=25 {
    for curl in [0, 60, 100] {
      for moment in u8(0)..63 by 3 {
        expect_toes_within_sides(Setup { foot, size, curl }, moment)
        expect_knuckles_under_top(Setup { foot, size, curl }, moment)
      }
    }
  }
}

test "another foot is the usual one made longer or shorter, with the same widths and heights" {
  foot = each(168..=184)
  (usual, other) = (pose(Setup { size: 25 }, none), pose(Setup { foot, size: 25 }, none))
  for i, bone in other.bones {
    for (ball, model) in [(bone.back, usual.bones[i].back), (bone.front, usual.bones[i].front)] {
      expect ball.radius == model.radius

      // A bone's ends are set back from its joints, by as much in any foot.
      expect (ball.center.x - model.center.x * foot / 180).abs() <= 8
      expect (ball.center.y - model.center.y).abs() <= 2
      expect (ball.center.z - model.center.z).abs() <= 2
    }
  }

  curled = Setup { foot, size: 25, curl: 100 }
  expect curled.toe_tip().x == 10 * foot - 100 and curled.bone_tip().x == 10 * foot - 140
}
