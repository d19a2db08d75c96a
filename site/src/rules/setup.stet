// The child's foot, everything that the sliders set, and the places in the shoe that follow.
import ./optics { Tube }
import ./space { Point, mm }

// The flesh in front of the big toe's last bone, which the screen barely shows.
pub const toe_pad = 4 * mm

// The big toe ends in a ball of this radius, which rests on the sole.
pub const toe_radius = 85

// The nails are driven up from below, so their heads stay this low however thick the sole is.
pub const nail_height = 1 * mm

pub const least_foot = 168
pub const usual_foot = 180
pub const most_foot = 184
pub const least_size = 17
pub const most_size = 25
pub const least_sole = 4
pub const most_sole = 24
pub const most_curl = 100

// In whole millimeters, from the heel to the tip of the big toe, with the toes flat. Fully curled,
// the longest just goes into the smallest shoe.
pub type FootLength = Int where least_foot <= it <= most_foot

// A child's shoe size, counted in halves, so that 19 is size 9½.
pub type HalfSizes = Int where least_size <= it <= most_size

// In whole millimeters.
pub type Sole = Int where least_sole <= it <= most_sole

// In percent. Each one draws the big toe back by a tenth of a millimeter.
pub type Curl = Int where 0 <= it <= most_curl

pub data Setup {
  foot: FootLength = usual_foot,
  size: HalfSizes = 19,
  sole: Sole = 6,
  tube: Tube = Tube { along: 150, depth: 240 },
  curl: Curl = 0,
}

pub fn Setup.foot_length(self) -> Int { @foot * mm }

// The inside of a size 8½ is 174 mm long, and each half size adds 4 mm.
pub fn Setup.shoe_length(self) -> Int { (174 + (@size - least_size) * 4) * mm }

pub fn size_text(size: HalfSizes) -> Text {
  if size % 2 == 0 { "{size / 2}" } else { "{size / 2}½" }
}

// The height that the foot stands at.
pub fn Setup.insole(self) -> Int { @sole * mm }

// A shoe that's shorter than the foot curls the toes, whatever the slider says.
pub fn Setup.actual_curl(self) -> Int {
  claim @curl <= result <= most_curl
  claim if @shoe_length() >= @foot_length() { result == @curl }

  max(@curl, @foot_length() - @shoe_length())
}

// The real gap runs from the tip of the toe to the end of the shoe.
pub fn Setup.toe_tip(self) -> Point {
  Point { x: @foot_length() - @actual_curl(), y: 0, z: @insole() + toe_radius }
}

pub fn Setup.shoe_end(self) -> Point { Point { ..@toe_tip(), x: @shoe_length() } }

// The gap on the screen runs between the shadows of these two.
pub fn Setup.bone_tip(self) -> Point { Point { ..@toe_tip(), x: @toe_tip().x - toe_pad } }

pub fn Setup.front_nail(self) -> Point { Point { ..@shoe_end(), z: nail_height } }
