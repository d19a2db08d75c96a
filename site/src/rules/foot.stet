// Poses the one foot that every picture draws.
import ./anatomy { Ball, Tarsal, Toe }
import ./setup { Setup }
import ./space { Point, nearest }

pub table Part | label: Str {
  long         | "long bone"
  first        | "first bone"
  middle       | "middle bone"
  tip          | "tip bone"
}

pub type BoneId = tarsal(Tarsal) | toe(Toe, Part)

pub fn BoneId.label(self) -> Text {
  match self {
    :tarsal(tarsal) => tarsal.label
    :toe(toe, part) => "{toe.label}, {part.label}"
  }
}

pub data Bone { key id: BoneId, back: Ball, front: Ball }

// The ray that's followed through a bone passes its foremost point.
pub fn Bone.tip(self) -> Point {
  Point { ..@front.center, x: @front.center.x + @front.radius }
}

// A toe runs from its root, over its knuckle, to the middle of its round end.
pub data PosedToe { key toe: Toe, root: Point, knuckle: Point, end: Point }

pub data Foot { toes: List<PosedToe>, bones: List<Bone> }

// `wiggle` is the angle that the wiggling has got to, or none while the toes are still.
pub fn pose(setup: Setup, wiggle: F64?) -> Foot {
  toes = Toe.all.map(toe => pose_toe(toe, setup, lift_of(toe, wiggle)))
  tarsals = Tarsal.all.map(tarsal => tarsal_bone(tarsal, setup))
  Foot { toes, bones: tarsals + toes.flat_map(toe => toe_bones(toe, setup)) }
}

// Takes a point of the anatomy to this child's foot, as she stands on her insole.
fn placed(point: Point, setup: Setup) -> Point {
  Point { ..point, x: anatomy.stretched(point.x, setup.foot) }.raised(setup.insole())
}

// How far a toe is lifted, from 0 to 1. A ripple runs along the four small toes. The big one is
// being measured, so it keeps still.
fn lift_of(toe: Toe, wiggle: F64?) -> F64 {
  angle = wiggle else return 0.0
  if toe == :big { 0.0 } else { (1.0 + (angle + 0.9 * F64(Int(toe))).sin()) / 2.0 }
}

fn pose_toe(toe: Toe, setup: Setup, lift: F64) -> PosedToe {
  (root, flat_end) = (placed(toe.landmarks().1, setup), placed(toe.landmarks().2, setup))
  end = Point {
    x: flat_end.x - setup.actual_curl() * toe.pull / 100 - nearest(30.0 * lift),
    y: flat_end.y + nearest(12.0 * lift),
    z: flat_end.z + nearest(70.0 * lift * F64(100 - setup.actual_curl()) / 100.0),
  }

  // Even a flat toe has a slight bend, so it's a little longer than the distance that it spans.
  knuckle = knuckle_between(root, end, root.distance_to(flat_end) * 1.004)
  PosedToe { toe, root, knuckle, end }
}

// A toe keeps its length, so its knuckle rises as its end comes back.
fn knuckle_between(root: Point, end: Point, length: F64) -> Point {
  span = root.distance_to(end)
  rise = (length * length - span * span).sqrt() / 2.0
  slope = F64(root.z - end.z).atan2(F64(end.x - root.x))
  Point {
    x: nearest(F64(root.x + end.x) / 2.0 + rise * slope.sin()),
    y: (root.y + end.y) / 2,
    z: nearest(F64(root.z + end.z) / 2.0 + rise * slope.cos()),
  }
}

fn tarsal_bone(tarsal: Tarsal, setup: Setup) -> Bone {
  Bone {
    id: :tarsal(tarsal),
    back: Ball { ..tarsal.back, center: placed(tarsal.back.center, setup) },
    front: Ball { ..tarsal.front, center: placed(tarsal.front.center, setup) },
  }
}

fn toe_bones(posed: PosedToe, setup: Setup) -> List<Bone> {
  PosedToe { toe, root, knuckle, end } = posed
  girth = toe.girth
  var bones: List<Bone> = [
    bone_between(:toe(toe, :long), placed(toe.landmarks().0, setup), root, girth + 16),
    bone_between(:toe(toe, :first), root, knuckle, girth + 8),
  ]

  // The big toe has no middle bone.
  last_joint = if toe == :big { knuckle } else { knuckle.toward(end, 0.62) }
  if toe != :big {
    bones.push(bone_between(:toe(toe, :middle), knuckle, last_joint, girth + 1))
  }

  bones.push(Bone {
    id: :toe(toe, :tip),
    back: ball_at(last_joint, end, girth),
    front: Ball { center: end, radius: girth },
  })

  bones
}

fn bone_between(id: BoneId, back: Point, front: Point, radius: Int) -> Bone {
  Bone { id, back: ball_at(back, front, radius), front: ball_at(front, back, radius * 9 / 10) }
}

// A bone stops just short of its joint, since the cartilage there casts no shadow.
fn ball_at(joint: Point, other_end: Point, radius: Int) -> Ball {
  Ball { center: joint.toward(other_end, F64(radius + 3) / joint.distance_to(other_end)), radius }
}

pub fn footprint(setup: Setup) -> List<Point> {
  anatomy.sole_edge.map(point => placed(point, setup))
}
