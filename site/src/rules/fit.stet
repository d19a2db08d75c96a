// How the shoe fits, how it seems to, and where the difference comes from.
import ./optics { Tube, screen_back, screen_front }
import ./setup { Curl, HalfSizes, Setup, Sole, least_size, most_size, toe_pad }
import ./space { mm }

// A perfect fit leaves about the width of a thumb.
pub const least_perfect = 12 * mm
pub const most_perfect = 18 * mm
pub const least_snug = 6 * mm

pub table Verdict | label: Str {
  pinching        | "Pinching"
  snug            | "Too snug"
  perfect         | "Perfect fit"
  loose           | "Too big"
}

// The clerk and the thumb judge by the same scale. They differ only in what they measure.
pub fn verdict_on(gap: Int) -> Verdict {
  claim (result == :pinching) == (gap < 60)
  claim (result == :perfect) == (120 <= gap <= 180)
  claim (result == :loose) == (gap > 180)

  if gap < least_snug { return :pinching }
  if gap < least_perfect { return :snug }
  if gap <= most_perfect { :perfect } else { :loose }
}

// What the shoe has to spare with the toes flat. It's negative if the shoe is too short.
pub fn room(setup: Setup) -> Int { setup.shoe_length() - setup.foot_length() }

// The empty space in front of the big toe, however it's curled.
pub fn real_gap(setup: Setup) -> Int {
  claim result == max(0, room(setup) + setup.curl)

  setup.shoe_end().x - setup.toe_tip().x
}

// By similar triangles, how far ahead of the tube a point's shadow lands, to the nearest tenth.
spec fn thrown(tube: Tube, x: Int, height: Int) -> Int {
  near = 10 * tube.depth + height
  (2 * (x - 10 * tube.along) * (10 * tube.depth + 900) + near).floor_div(2 * near)
}

// From the shadow of the big toe's bone to that of the nail in front of it.
pub fn apparent_gap(setup: Setup) -> Int {
  spec nail = 1060 + 40 * setup.size
  spec bone = min(nail, 10 * setup.foot - setup.curl) - 40
  claim result == thrown(setup.tube, nail, 10) - thrown(setup.tube, bone, 10 * setup.sole + 85)

  setup.tube.shadow(setup.front_nail()).x - setup.tube.shadow(setup.bone_tip()).x
}

pub fn screen_verdict(setup: Setup) -> Verdict { verdict_on(apparent_gap(setup)) }

// A thumb feels bunched knuckles as well as the gap, and so it allows for the curl.
pub fn true_verdict(setup: Setup) -> Verdict {
  claim result == verdict_on(room(setup))

  // No child is sent home in a shoe that leaves her under 12 mm.
  claim if result == :perfect { setup.shoe_length() >= 10 * setup.foot + 120 }

  verdict_on(real_gap(setup) - setup.actual_curl())
}

pub fn perfect_sizes(setup: Setup) -> List<HalfSizes> {
  claim every size: HalfSizes {
    result.has(size) == (12 <= 106 + 4 * size - setup.foot <= 18)
  }

  // The shop has a pair for every child.
  claim not result.is_empty()

  var sizes = List<HalfSizes>()
  for size in least_size..=most_size {
    if true_verdict(Setup { ..setup, size }) == :perfect { sizes.push(size) }
  }

  sizes
}

// The four things that turn the shoe's room into the gap on the screen.
pub data Illusion { curl: Int, flesh: Int, enlargement: Int, low_nails: Int }

pub fn illusion(setup: Setup) -> Illusion {
  claim room(setup) + result.curl == real_gap(setup)
  claim real_gap(setup) + result.flesh + result.enlargement + result.low_nails
    == apparent_gap(setup)
  claim result.enlargement >= 0
  claim never panics

  // The nails' height invents room while the tube is behind them, and hides it from in front.
  claim if setup.tube.focus().x <= setup.shoe_length() { result.low_nails >= 0 }
  claim if setup.tube.focus().x >= setup.shoe_length() { result.low_nails <= 0 }

  tube = setup.tube
  bone = setup.bone_tip()

  // This is where the nail would be if it were level with the bone.
  level_nail = setup.shoe_end()
  level_gap = tube.shadow(level_nail).x - tube.shadow(bone).x
  Illusion {
    curl: setup.actual_curl(),
    flesh: toe_pad,
    enlargement: level_gap - (level_nail.x - bone.x),
    low_nails: tube.shadow(setup.front_nail()).x - tube.shadow(level_nail).x,
  }
}

// With the tube anywhere under the shoe, the screen shows at least 4 mm that isn't there.
pub proof fn the_screen_flatters(setup: Setup) {
  require setup.tube.focus().x <= setup.shoe_length()
  claim apparent_gap(setup) >= real_gap(setup) + 40

  _ = illusion(setup)
}

// That 4 mm could be the unseen flesh alone. The nails add to it, and never less for a thicker
// sole.
pub proof fn the_nails_invent_room(setup: Setup, thicker: Sole) {
  require setup.tube.along <= 140 and thicker >= setup.sole
  claim illusion(setup).low_nails >= 10
  claim illusion(Setup { ..setup, sole: thicker }).low_nails >= illusion(setup).low_nails
}

pub proof fn the_machine_changes_nothing_real(setup: Setup, tube: Tube, sole: Sole, curl: Curl) {
  claim real_gap(Setup { ..setup, tube, sole }) == real_gap(setup)
  claim true_verdict(Setup { ..setup, tube, sole, curl }) == true_verdict(setup)
}

pub proof fn the_gap_stays_on_the_screen(setup: Setup) {
  claim screen_back < setup.tube.shadow(setup.front_nail()).x < screen_front
  claim screen_back < setup.tube.shadow(setup.bone_tip()).x < screen_front
}
