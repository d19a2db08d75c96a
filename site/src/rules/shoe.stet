// The shape of the shoe. Its nails sit right under the edge of its inside, and so mark that out.
import ./setup { Setup, least_size }
import ./space { Point, mm, nearest }

// Each is thousandths of the shoe's length, and then its y in the smallest size. They start with
// the front nail, and go round by the little toe.
const pattern = [
  (1000, 0), (992, 155), (955, 320), (890, 460), (800, 565), (700, 585), (600, 565), (500, 525),
  (400, 480), (300, 430), (200, 385), (105, 345), (30, 250), (0, 100), (30, -50), (110, -135),
  (205, -155), (305, -150), (405, -145), (505, -150), (605, -165), (705, -180), (800, -180),
  (890, -165), (965, -120),
]

pub fn nails(setup: Setup) -> List<Point> {
  front = setup.front_nail()
  width_percent = 100 + (setup.size - least_size)
  pattern.map(((along, across)) => {
    Point { x: front.x * along / 1000, y: across * width_percent / 100, z: front.z }
  })
}

// How far back from the end of the shoe its rounded cap reaches.
pub const cap_length = 28 * mm

// The height of the leather above the insole, this far back from the end of the shoe.
pub fn cap_height(from_end: Int) -> Int {
  rest = F64(max(0, cap_length - from_end)) / F64(cap_length)
  14 * mm + nearest(F64(20 * mm) * (1.0 - rest * rest).sqrt())
}

// The top of the shoe over the toes, from back to front.
pub fn toe_cap(setup: Setup) -> List<Point> {
  List.filled_by(51, step => {
    from_end = (50 - step) * mm
    Point { x: setup.shoe_length() - from_end, y: 0, z: setup.insole() + cap_height(from_end) }
  })
}
