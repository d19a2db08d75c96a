// The three ways of looking at a point. Whatever is measured gets into a picture through `place`.
import ../rules/anatomy { Ball }
import ../rules/optics { Tube }
import ../rules/setup { Setup }
import ../rules/space { Point, in_mm }
import ./shapes { Disc, Spot }

pub table Picture | title: Str {
  cutaway         | "Inside the cabinet"
  screen          | "What the clerk sees"
  outline         | "The foot’s true outline"
}

pub fn from_side(point: Point) -> Spot { Spot { x: in_mm(point.x), y: in_mm(-point.z) } }

pub fn from_above(point: Point) -> Spot { Spot { x: in_mm(point.x), y: in_mm(point.y) } }

pub fn Picture.place(self, point: Point, tube: Tube) -> Spot {
  match self {
    :cutaway => from_side(point)
    :screen => from_above(tube.shadow(point))
    :outline => from_above(point)
  }
}

pub fn Picture.disc(self, ball: Ball, tube: Tube) -> Disc {
  scale = if self == :screen { tube.magnification(ball.center.z) } else { 1.0 }
  Disc { center: @place(ball.center, tube), radius: in_mm(ball.radius) * scale }
}

// The two ends of the gap that the picture shows.
pub fn Picture.gap(self, setup: Setup) -> (Spot, Spot) {
  (back, front) = match self {
    :screen => (setup.bone_tip(), setup.front_nail())
    :cutaway | :outline => (setup.toe_tip(), setup.shoe_end())
  }

  (@place(back, setup.tube), @place(front, setup.tube))
}
