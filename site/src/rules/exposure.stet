// The radiation that's been spent on looking, in made-up units. A thousand sparks make a glimmer,
// and each glimmer turns one tile of the wall.
import json { Json }
import ./optics { Depth }

pub const sparks_per_glimmer = 1000
pub const pulses_per_second = 10
pub const tile_count = 100

// The largest Size. No amount of looking gets here, but a saved count can be set to it.
pub const most_sparks = 1 << 56

pub type Beam = off | on

// The dose falls with the square of the tube's distance.
pub fn sparks_per_pulse(depth: Depth) -> Int {
  claim result > 0
  claim result * depth * depth <= 2_000_000 < (result + 1) * depth * depth

  2_000_000 / (depth * depth)
}

pub proof fn nearer_costs_more(near: Depth, far: Depth) {
  require near <= far
  claim sparks_per_pulse(near) >= sparks_per_pulse(far)
}

// No other file can write `sparks`, and no method can lower it.
pub type Exposure { pub readonly sparks: Size }
  claim every method { @sparks >= old @sparks }

pub Exposure is Json

pub fn Exposure.new() -> Exposure { Exposure { sparks: 0 } }

pub fn Exposure.pulse(edit self, beam: Beam, depth: Depth) {
  claim (@sparks > old @sparks) == (beam == :on and old @sparks < most_sparks)
  claim never panics

  if beam == :on {
    @sparks = min(@sparks + sparks_per_pulse(depth), most_sparks)
  }
}

// Takes in a count from elsewhere, such as another tab, unless it's lower.
pub fn Exposure.catch_up(edit self, other: Exposure) {
  claim @sparks == max(old @sparks, other.sparks)

  if other.sparks > @sparks { @sparks = other.sparks }
}

// The sparks that the tile with this place in the order has taken. The tiles take a glimmer each
// in turn, and when the wall is full they start on another coat.
pub fn Exposure.stain(self, turn: Int) -> Int {
  require 0 <= turn < tile_count

  coat = tile_count * sparks_per_glimmer
  in_this_coat = (@sparks % coat - turn * sparks_per_glimmer).clamp(0, sparks_per_glimmer)
  @sparks / coat * sparks_per_glimmer + in_this_coat
}

pub proof fn no_tile_fades(earlier: Exposure, later: Exposure, turn: Int) {
  require 0 <= turn < tile_count and earlier.sparks <= later.sparks
  claim earlier.stain(turn) <= later.stain(turn)
}

// Gives sparks as glimmers, rounded down to two places.
pub fn glimmers_text(sparks: Int) -> Text {
  "{sparks / sparks_per_glimmer}.{(sparks % sparks_per_glimmer / 10).zero_pad(2)}"
}
