// The one space that the foot, the shoe and the machine share. Lengths are whole tenths of a
// millimeter, which is just what the page shows, so its figures add up without rounding.

pub const mm = 10

// x runs from the heel toward the toes, y from the big toe toward the little one, and z up from
// the plate that the child stands on.
pub data Point { x: Int, y: Int, z: Int }

pub fn in_mm(length: Int) -> F64 { F64(length) / F64(mm) }

// Gives a length as it's shown, such as "12.5 mm".
pub fn length_text(length: Int) -> Text {
  sign = if length < 0 { "−" } else { "" }
  "{sign}{length.abs() / mm}.{length.abs() % mm} mm"
}

expect length_text(125) == "12.5 mm"
expect length_text(0) == "0.0 mm"
expect length_text(-4) == "−0.4 mm"
