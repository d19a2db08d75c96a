// A day in the shop.
import ./customer { Customers, Girl }
import ./optics { Tube }
import ./setup { HalfSizes, Setup }

const arrival_size = 19
const opening_tube = Tube { along: 150, depth: 240 }

pub type Day { customers: Customers, size: HalfSizes = arrival_size, tube: Tube = opening_tube }
  // Nothing changes a customer's foot, sole or curl.
  claim every method { @customers == old @customers }

pub fn Day.new(customers: Customers) -> Day { Day { customers } }

// The place in the day of the customer who's in the shop, from zero.
pub fn Day.turn(self) -> Int { 0 }

pub fn Day.girl(self) -> Girl { Girl.all[@turn()] }

pub fn Day.setup(self) -> Setup {
  her = @customers[@turn()]
  Setup { foot: her.foot, size: @size, sole: her.sole, tube: @tube, curl: her.curl }
}

pub fn Day.try_on(edit self, size: HalfSizes) { @size = size }

pub fn Day.move_tube(edit self, tube: Tube) { @tube = tube }
