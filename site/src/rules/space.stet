// The one space that the foot, the shoe and the machine share. Lengths are whole tenths of a
// millimeter, which is just what the page shows, so its figures add up without rounding.

pub const mm = 10

// x runs from the heel toward the toes, y from the big toe toward the little one, and z up from
// the plate that the child stands on.
pub data Point { x: Int, y: Int, z: Int }

pub fn in_mm(length: Int) -> F64 { F64(length) / F64(mm) }

// Gives a length as it's shown, such as "12.5 mm".
pub fn length_text(length: Int) -> Text {
  sign = if length < 0 { "−" } else { "" }
  "{sign}{length.abs() / mm}.{length.abs() % mm} mm"
}

expect length_text(125) == "12.5 mm"
expect length_text(0) == "0.0 mm"
expect length_text(-4) == "−0.4 mm"

pub fn Point.raised(self, by: Int) -> Point { Point { ..self, z: @z + by } }

pub fn Point.distance_to(self, other: Point) -> F64 {
  F64(other.x - @x).hypot(F64(other.y - @y)).hypot(F64(other.z - @z))
}

// The point that's this share of the way to `other`.
pub fn Point.toward(self, other: Point, share: F64) -> Point {
  Point {
    x: @x + nearest(F64(other.x - @x) * share),
    y: @y + nearest(F64(other.y - @y) * share),
    z: @z + nearest(F64(other.z - @z) * share),
  }
}

pub fn nearest(number: F64) -> Int { number.round().to_int() else panic("a length isn't finite") }
