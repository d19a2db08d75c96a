// Reads shapes back from the pictures, and says where their shadows should be. It's all in
// millimeters, and shares no arithmetic with the page.
import random
import test_tabs { BrowserTab, wait }
import ../helpers { drawn, open_page_and_shop, open_with_beam_on, sell_and_move_on }
import ../rules/customer { first_customers }
import ../rules/optics { Tube }
import ../rules/setup { Setup }
import ./shapes { Disc, Spot }

// Between them, these take every slider to both of its ends.
pub const setups = [
  Setup { size: 17, sole: 24, tube: Tube { along: 70, depth: 160 }, curl: 0 },
  Setup { size: 25, sole: 4, tube: Tube { along: 260, depth: 280 }, curl: 100 },
  Setup { size: 21, sole: 13, tube: Tube { along: 137, depth: 203 }, curl: 35 },
]

// The first day's five.
const customer_setups = [
  Setup { foot: 172, size: 18, sole: 6, tube: Tube { along: 150, depth: 240 }, curl: 0 },
  Setup { foot: 184, size: 17, sole: 8, tube: Tube { along: 70, depth: 160 }, curl: 40 },
  Setup { foot: 168, size: 25, sole: 20, tube: Tube { along: 70, depth: 160 }, curl: 0 },
  Setup { foot: 177, size: 22, sole: 14, tube: Tube { along: 260, depth: 280 }, curl: 60 },
  Setup { foot: 181, size: 20, sole: 10, tube: Tube { along: 137, depth: 203 }, curl: 20 },
]

pub const traced_setups: List<Setup> = setups[..] + customer_setups[..]

// The usual child's three, the two with the least and the most apparent gap, and some more at
// random.
pub fn drawn_setups(count: Int) -> List<Setup> {
  var dice = random.new(1927)
  var all: List<Setup> = [
    Setup { size: 17, sole: 24, tube: Tube { along: 260, depth: 160 }, curl: 0 },
    Setup { size: 25, sole: 24, tube: Tube { along: 70, depth: 160 }, curl: 100 },
  ]
  all.extend(setups)
  for _ in 0..count {
    tube = Tube { along: 70 + dice.below(191), depth: 160 + dice.below(121) }
    all.push(Setup {
      size: 17 + dice.below(9),
      sole: 4 + dice.below(21),
      tube,
      curl: dice.below(101),
    })
  }

  all
}

// A drawn coordinate is rounded to a tenth.
pub const rounding = 0.0501

pub fn set_to(tab: BrowserTab, setup: Setup) {
  tab.type("Shoe size", "{setup.size}")
  tab.type("Tube position", "{setup.tube.along}")
  tab.type("Tube depth", "{setup.tube.depth}")
  if setup.foot == 180 {
    tab.type("Sole thickness", "{setup.sole}")
    tab.type("Toe curl", "{setup.curl}")
  }
}

// The toes are left in the middle of a wiggle.
pub fn open_set_to(setup: Setup) -> BrowserTab {
  tab = if setup.foot == 180 { open_with_beam_on() } else { open_on_customer(setup) }
  set_to(tab, setup)
  wait(400ms)
  tab
}

// She's been sold a pair, so that every picture shows her foot.
fn open_on_customer(setup: Setup) -> BrowserTab {
  turn = first_customers.find_where(her => her.foot == setup.foot) else panic("no such customer")
  tab = open_page_and_shop()
  for _ in 0..turn { sell_and_move_on(tab) }
  tab.click("Sell this pair")
  tab.click("Switch the beam on")
  tab
}

// The points that a path names, less the radii of its arcs.
pub fn path_of(tab: BrowserTab, selector: Str) -> List<Spot> {
  drawn(tab, selector, "d").split(' ').list().filter_map(word => spot_in(word))
}

fn spot_in(word: Str) -> Spot? {
  if word.starts_with("A") { return none }
  (x, y) = (if word[0] is 'M' | 'L' | 'Q' | 'C' { word[1..] } else { word }).cut(',')
  Spot { x: try x.to_float(), y: try (try y).to_float() }
}

// The x that a path's level stroke runs to.
pub fn level_end_of(tab: BrowserTab, selector: Str) -> F64 {
  path = drawn(tab, selector, "d")
  rest = path.cut('H').1 else panic("the path has no level stroke")
  rest.cut(' ').0.to_float() else panic("the stroke has no end")
}

fn number_of(tab: BrowserTab, selector: Str, attribute: Str) -> F64 {
  drawn(tab, selector, attribute).to_float() else panic("the attribute isn't a number")
}

pub fn center_of(tab: BrowserTab, circle: Str) -> Spot {
  Spot { x: number_of(tab, circle, "cx"), y: number_of(tab, circle, "cy") }
}

// The round back and front of a bone, as they're drawn.
pub fn ends_of(tab: BrowserTab, bone: Str) -> (Disc, Disc) {
  path = path_of(tab, bone)
  (disc_across(path[0], path[5]), disc_across(path[2], path[3]))
}

fn disc_across(from: Spot, to: Spot) -> Disc {
  center = Spot { x: (from.x + to.x) / 2.0, y: (from.y + to.y) / 2.0 }
  Disc { center, radius: (to.x - from.x).hypot(to.y - from.y) / 2.0 }
}

// By similar triangles. In the cutaway, the screen is at a y of −90.
pub fn enlargement(tube: Tube, from_side: Spot) -> F64 {
  (F64(tube.depth) + 90.0) / (F64(tube.depth) - from_side.y)
}

pub fn true_shadow(tube: Tube, from_above: Spot, from_side: Spot) -> Spot {
  scale = enlargement(tube, from_side)
  Spot { x: F64(tube.along) + (from_above.x - F64(tube.along)) * scale, y: from_above.y * scale }
}

// The larger of the differences in x and in y.
pub fn miss(spot: Spot, target: Spot) -> F64 {
  max((spot.x - target.x).abs(), (spot.y - target.y).abs())
}
