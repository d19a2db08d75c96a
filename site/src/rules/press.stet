// Where a thumb comes to rest when it's pressed on the end of the shoe, and the dent that it makes.
import ./fit
import ./foot
import ./setup { Setup, toe_radius }
import ./shoe
import ./space { Point, mm, nearest }

pub const thumb_width = 15 * mm

// With nothing under it, the leather gives until it's this high above the insole.
const deepest = 10 * mm

// The tip of the thumb is a parabola. This is how much higher it is at a distance from its middle.
fn rounding(distance: Int) -> Int { nearest(F64(distance * distance) / F64(12 * mm)) }

// The thumb aims at the middle of the gap, but stays on the shoe, and stops if it meets the toe.
pub fn thumb_tip(setup: Setup) -> Point {
  x = setup.shoe_length() - max(fit.real_gap(setup), thumb_width) / 2
  var z = setup.insole() + deepest
  for skin in top_of_big_toe(setup) { z = max(z, skin.z - rounding(skin.x - x)) }
  Point { x, y: 0, z }
}

// The toe is a ball that's swept from its knuckle to its end. These are points on top of that ball.
fn top_of_big_toe(setup: Setup) -> List<Point> {
  toe = foot.pose(setup, none).toes[0]
  var points = List<Point>()
  for step in 0..=10 {
    center = toe.knuckle.toward(toe.end, F64(step) / 10.0)
    for ahead in -toe_radius..=toe_radius by 5 {
      rise = nearest(F64(toe_radius * toe_radius - ahead * ahead).sqrt())
      points.push(Point { x: center.x + ahead, y: 0, z: center.z + rise })
    }
  }

  points
}

pub fn dented_cap(setup: Setup) -> List<Point> {
  tip = thumb_tip(setup)
  shoe.toe_cap(setup)
    .map(point => Point { ..point, z: min(point.z, tip.z + rounding(point.x - tip.x)) })
}

test "the thumb lands on the toe in a tight shoe, and sinks in front of it in a good one" {
  expect thumb_tip(Setup { size: 19, sole: 6 }) == Point { x: 1745, y: 0, z: 227 }
  expect thumb_tip(Setup { size: 23, sole: 6 }) == Point { x: 1890, y: 0, z: 160 }
}

test "the dent never cuts into the end of the toe" (setup: Setup) {
  end = foot.pose(setup, none).toes[0].end

  // Heights are rounded to a tenth of a millimeter, once for the toe and once for the thumb.
  expect dented_cap(setup).all(point => point.distance_to(end) >= F64(toe_radius - 2))
}
