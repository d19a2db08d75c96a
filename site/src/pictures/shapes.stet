// Turns points into SVG paths. Every picture's units are millimeters.

pub data Spot { x: F64, y: F64 }
pub data Disc { center: Spot, radius: F64 }

pub fn Spot.text(self) -> Text { "{@x.to_fixed(1)},{@y.to_fixed(1)}" }

pub fn Spot.distance_to(self, other: Spot) -> F64 { (other.x - @x).hypot(other.y - @y) }

pub fn Spot.angle_to(self, other: Spot) -> F64 { (other.y - @y).atan2(other.x - @x) }

pub fn Spot.step(self, angle: F64, length: F64) -> Spot {
  Spot { x: @x + length * angle.cos(), y: @y + length * angle.sin() }
}

pub fn line_through(spots: [Spot]) -> Text { "M" + spots.map(spot => spot.text()).join(" L") }

// A smooth, closed curve that passes through every spot.
pub fn loop_through(spots: [Spot]) -> Text {
  var path = "M{spots[0].text()}"
  for i, from in spots {
    before = spots[(i + spots.size - 1) % spots.size]
    to = spots[(i + 1) % spots.size]
    after = spots[(i + 2) % spots.size]
    reach = from.distance_to(to) / 3.0
    leaving = from.step(before.angle_to(to), reach)
    arriving = to.step(after.angle_to(from), reach)
    path.add(" C{leaving.text()} {arriving.text()} {to.text()}")
  }

  path + " Z"
}

// Two discs and a shaft between them. A `waist` under 1 pinches the shaft, and one over 1 swells
// it.
pub fn dumbbell(back: Disc, front: Disc, waist: F64) -> Text {
  along = back.center.angle_to(front.center)
  across = along + 90.0.to_radians()
  middle = back.center.step(along, back.center.distance_to(front.center) / 2.0)
  half_width = waist * (back.radius + front.radius) / 2.0
  [
    "M{back.center.step(across, back.radius).text()}",
    "Q{middle.step(across, half_width).text()} {front.center.step(across, front.radius).text()}",
    half_circle(front.center.step(across, -front.radius)),
    "Q{middle.step(across, -half_width).text()} {back.center.step(across, -back.radius).text()}",
    half_circle(back.center.step(across, back.radius)),
  ].join(" ")
}

// SVG enlarges an arc's radius until it reaches its end.
fn half_circle(to: Spot) -> Text { "A0.1,0.1 0 0 0 {to.text()}" }

expect line_through([Spot { x: 1.0, y: 2.0 }, Spot { x: 3.04, y: -4.0 }]) == "M1.0,2.0 L3.0,-4.0"
