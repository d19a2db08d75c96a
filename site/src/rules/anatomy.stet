// The usual child's right foot, standing flat. Heights here are measured from the insole, and
// lengths are tenths of a millimeter, as everywhere.
import ./setup { FootLength, toe_pad, toe_radius, usual_foot }
import ./space { Point, mm }

// The middle of the big toe's round end.
const big_toe_end = usual_foot * mm - toe_radius

// Where an x of this foot is in a longer or a shorter one. The big toe's round end keeps its size,
// so it's the rest that stretches.
pub fn stretched(x: Int, foot: FootLength) -> Int { x * (foot * mm - toe_radius) / big_toe_end }

// `girth` is the radius of a toe's last bone, and `flesh` that of the toe around it. `pull` is how
// far it draws back when the toes curl, as a percentage of how far the big toe does.
pub table Toe | label: Str   | girth: Int           | flesh: Int | pull: Int {
  big         | "Big toe"    | toe_radius - toe_pad | toe_radius | 100
  second      | "Second toe" | 28                   | 62         | 90
  third       | "Third toe"  | 27                   | 59         | 80
  fourth      | "Fourth toe" | 25                   | 56         | 75
  little      | "Little toe" | 23                   | 54         | 60
}

// Where a toe's long bone starts, where the toe joins it, and the middle of the toe's round end.
pub table Toe.landmarks(self) -> (Point, Point, Point) {
  :big    => (at(890, 10, 300), at(1340, -10, 130), at(big_toe_end, 0, toe_radius))
  :second => (at(860, 130, 320), at(1380, 140, 120), at(1705, 155, 62))
  :third  => (at(840, 220, 280), at(1340, 250, 110), at(1645, 275, 59))
  :fourth => (at(790, 305, 220), at(1270, 350, 100), at(1555, 385, 56))
  :little => (at(720, 385, 150), at(1180, 445, 90), at(1430, 485, 54))
}

// A bone is drawn as two balls and the shaft between them.
pub data Ball { center: Point, radius: Int }

// The seven knobbly bones at the back of the foot.
pub table Tarsal | label: Str         | back: Ball               | front: Ball {
  ankle          | "Ankle bone"       | ball(370, 50, 420, 105)  | ball(520, 20, 390, 85)
  heel           | "Heel bone"        | ball(175, 100, 175, 125) | ball(450, 220, 220, 100)
  navicular      | "Navicular"        | ball(665, -10, 340, 55)  | ball(660, 130, 400, 50)
  cuboid         | "Cuboid"           | ball(630, 285, 200, 72)  | ball(705, 290, 210, 68)
  inner_wedge    | "Inner cuneiform"  | ball(785, -5, 300, 58)   | ball(825, 0, 300, 58)
  middle_wedge   | "Middle cuneiform" | ball(765, 110, 380, 42)  | ball(810, 118, 360, 42)
  outer_wedge    | "Outer cuneiform"  | ball(745, 195, 320, 38)  | ball(795, 208, 305, 40)
}

fn at(x: Int, y: Int, z: Int) -> Point { Point { x, y, z } }

fn ball(x: Int, y: Int, z: Int, radius: Int) -> Ball { Ball { center: at(x, y, z), radius } }

// The edge of the foot from above, without its toes.
pub const sole_edge = [
  at(6, 100, 150), at(110, 270, 150), at(380, 350, 150), at(720, 455, 150), at(1130, 525, 100),
  at(1290, 500, 100), at(1400, 370, 100), at(1490, 200, 100), at(1490, 40, 100),
  at(1410, -95, 100), at(1260, -120, 100), at(800, -95, 150), at(380, -115, 150), at(110, -70, 150),
]
