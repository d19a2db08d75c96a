// A day in the shop.
import ./customer { Customers, Girl, customers_per_day }
import ./optics { Tube }
import ./setup { HalfSizes, Setup }

const arrival_size = 19
const opening_tube = Tube { along: 150, depth: 240 }

// A customer's place in the day, from zero.
pub type Turn = Int where 0 <= it < customers_per_day

// `setup` is how things stood at the moment of the sale.
pub data Sale { setup: Setup }

pub type Day {
  pub readonly customers: Customers,
  pub readonly turn: Turn = 0,
  pub readonly sales: List<Sale> = [],
  size: HalfSizes = arrival_size,
  tube: Tube = opening_tube,
}
  // Nobody leaves without a pair, and nobody buys two.
  claim @turn <= @sales.size <= @turn + 1

  // Nothing changes a customer's foot, sole or curl, and a sale is final.
  claim every method { @customers == old @customers }
  claim every method {
    @sales.size >= old @sales.size and every i, sale in old @sales { @sales[i] == sale }
  }

pub fn Day.new(customers: Customers) -> Day {
  claim result.customers == customers and result.turn == 0 and not result.is_sold()
  claim result.size == 19 and result.tube == Tube { along: 150, depth: 240 }

  Day { customers }
}

pub fn Day.girl(self) -> Girl { Girl.all[@turn] }

pub fn Day.setup(self) -> Setup {
  her = @customers[@turn]
  Setup { foot: her.foot, size: @size, sole: her.sole, tube: @tube, curl: her.curl }
}

pub fn Day.is_sold(self) -> Bool { @sales.size > @turn }

pub fn Day.is_over(self) -> Bool { @sales.size == customers_per_day }

pub fn Day.try_on(edit self, size: HalfSizes) { @size = size }

pub fn Day.move_tube(edit self, tube: Tube) { @tube = tube }

pub fn Day.sell(edit self) {
  claim @is_sold() and @turn == old @turn and @setup() == old @setup()
  claim if not old @is_sold() { @sales[@turn].setup == @setup() }

  if not @is_sold() { @sales.push(Sale { setup: @setup() }) }
}

pub fn Day.next_customer(edit self) {
  claim if old @is_sold() and old @turn < 4 {
    @turn == old @turn + 1 and not @is_sold() and @size == 19 and @tube == old @tube
  } else {
    identical(self, old self)
  }

  if not @is_sold() or @is_over() { return }
  @turn += 1
  @size = arrival_size
}
