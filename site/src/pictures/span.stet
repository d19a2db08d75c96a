// What the ruler measures. It knows only the picture, so it's a check on the printed figures.
import ../rules/exposure { Beam }
import ../rules/setup { Setup }
import ../rules/space { mm, nearest }
import ../rules/shoe
import ./picture { Picture, from_side }
import ./shapes { Spot }

pub data Span { from: Spot, to: Spot }

pub fn Span.length(self) -> Int { nearest(@from.distance_to(@to) * F64(mm)) }

// This is −1 if it runs backward, from right to left, and otherwise 1.
pub fn Span.heading(self) -> F64 {
  if @to.x < @from.x { -1.0 } else { 1.0 }
}

pub fn across_gap(picture: Picture, setup: Setup) -> Span {
  (from, to) = picture.gap(setup)
  Span { from, to }
}

// The places in a picture that the ruler's ends cling to.
pub fn landmarks(picture: Picture, setup: Setup, beam: Beam) -> List<Spot> {
  tube = setup.tube
  (back, front) = picture.gap(setup)
  if picture == :cutaway and beam == :off { return [back, front] }
  others = if picture == :cutaway {
    [setup.bone_tip(), setup.front_nail()].map(point => from_side(tube.shadow(point)))
  } else {
    shoe.nails(setup).map(nail => picture.place(nail, tube))
  }

  [back, front] + others
}

// Moves each end to the nearest landmark within reach. They never take the same one, or a gap
// that's only a few pixels wide would collapse.
pub fn Span.snapped(self, marks: [Spot], reach: F64) -> Span {
  from = snap(@from, marks, reach)
  Span { from, to: snap(@to, marks.filter(mark => mark != from), reach) }
}

fn snap(spot: Spot, marks: [Spot], reach: F64) -> Spot {
  in_reach = marks.filter(mark => mark.distance_to(spot) <= reach)
  in_reach.min_by(mark => mark.distance_to(spot)) else spot
}
