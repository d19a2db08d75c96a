// Rays leave one point in the tube, and run straight up through the shoe to a flat screen.
import ./space { Point, mm }

pub const screen_height = 90 * mm
pub const screen_back = -60 * mm
pub const screen_front = 290 * mm

// The tube's travel, in whole millimeters.
pub const least_along = 70
pub const most_along = 260
pub const least_depth = 160
pub const most_depth = 280

pub type Along = Int where least_along <= it <= most_along
pub type Depth = Int where least_depth <= it <= most_depth

// `along` is measured forward from the heel, and `depth` down from the plate.
pub data Tube { along: Along, depth: Depth }

pub fn Tube.focus(self) -> Point { Point { x: @along * mm, y: 0, z: -@depth * mm } }

// The tube stops at the ends of its travel.
pub fn Tube.moved(self, forward: Int, down: Int) -> Tube {
  Tube {
    along: (@along + forward).clamp(least_along, most_along),
    depth: (@depth + down).clamp(least_depth, most_depth),
  }
}

// Where the ray through a point meets the screen.
pub fn Tube.shadow(self, point: Point) -> Point {
  require 0 <= point.z <= screen_height

  focus = @focus()
  Point {
    x: focus.x + @spread(point.x - focus.x, point.z),
    y: @spread(point.y, point.z),
    z: screen_height,
  }
}

// How long the shadow is of a length that lies level at this height, to the nearest tenth.
pub fn Tube.spread(self, length: Int, height: Int) -> Int {
  require 0 <= height <= screen_height

  to_thing = @depth * mm + height
  to_screen = @depth * mm + screen_height
  (2 * length * to_screen + to_thing).floor_div(2 * to_thing)
}

// How many times life size a thing at this height looks.
pub fn Tube.magnification(self, height: Int) -> F64 {
  F64(@depth * mm + screen_height) / F64(@depth * mm + height)
}

// The tube, a point and its shadow are in line, to within half of a tenth on the screen.
pub proof fn rays_are_straight(tube: Tube, point: Point) {
  require 0 <= point.z <= screen_height

  spec focus = tube.focus()
  spec shadow = tube.shadow(point)
  spec near = point.z - focus.z
  spec far = shadow.z - focus.z
  claim shadow.z == screen_height
  claim -near <= 2 * ((shadow.x - focus.x) * near - (point.x - focus.x) * far) <= near
  claim -near <= 2 * ((shadow.y - focus.y) * near - (point.y - focus.y) * far) <= near
}

// Of two things that are one above the other, the lower one's shadow is thrown at least as far.
pub proof fn lower_spreads_farther(tube: Tube, length: Int, low: Int, high: Int) {
  require 0 <= low <= high <= screen_height
  claim if length >= 0 { tube.spread(length, low) >= tube.spread(length, high) }
  claim if length <= 0 { tube.spread(length, low) <= tube.spread(length, high) }
}

// Two things at one height never look closer together than they are.
pub proof fn shadows_never_shrink(tube: Tube, back: Int, front: Int, height: Int) {
  require 0 <= height <= screen_height and back <= front
  claim tube.spread(front, height) - tube.spread(back, height) >= front - back
}
