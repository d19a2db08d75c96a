// A day in the shop. Here `own_sparks` is all that this tab has put on the wall so far, and a dose
// is how far that rose during one visit.
import ./customer { Customer, Customers, Girl, customers_per_day }
import ./optics { Tube }
import ./setup { HalfSizes, Setup }

const thumbs_per_day = 2
const arrival_size = 19
const opening_tube = Tube { along: 150, depth: 240 }

// A customer's place in the day, from zero.
pub type Turn = Int where 0 <= it < customers_per_day

// `setup` is how things stood at the moment of the sale.
pub data Sale { setup: Setup, was_thumbed: Bool }

// A thumb that's been refused is up, and the page says why.
pub type Thumb = up | down | refused

pub type Day {
  pub readonly customers: Customers,
  pub readonly turn: Turn = 0,
  pub readonly sales: List<Sale> = [],
  pub readonly thumb: Thumb = :up,

  // The customers who were thumbed before their sale.
  thumbed: List<Turn> = [],
  size: HalfSizes = arrival_size,
  tube: Tube = opening_tube,

  // The tab's own sparks as the day began and as this customer came in, and the doses between.
  opened_at: Size,
  arrived_at: Size,
  past_doses: List<Int> = [],
}
  // Nobody leaves without a pair, and nobody buys two.
  claim @turn <= @sales.size <= @turn + 1

  // Every spark of the day went to just one customer.
  claim @past_doses.size == @turn and @past_doses.sum() == @arrived_at - @opened_at
  claim every method { @opened_at == old @opened_at }

  // What she was sold was fitted to her own foot.
  claim every i, sale in @sales {
    @customers[i]
      == Customer { foot: sale.setup.foot, sole: sale.setup.sole, curl: sale.setup.curl }
  }

  // The thumb is never down on a closed shoe without being counted, and only two ever are.
  claim if @thumb == :down and @sales.size == @turn { @thumbed.has(@turn) }
  claim @thumbed.size <= 2
  claim every method {
    every turn in old @thumbed { @thumbed.has(turn) }
  }

  // A sale is marked just if she was thumbed before it.
  claim every turn in @thumbed { turn <= @turn }
  claim every i, sale in @sales { sale.was_thumbed == @thumbed.has(i) }

  // Nothing changes a customer's foot, sole or curl, and a sale is final.
  claim every method { @customers == old @customers }
  claim every method {
    @sales.size >= old @sales.size and every i, sale in old @sales { @sales[i] == sale }
  }

pub fn Day.new(customers: Customers, own_sparks: Size) -> Day {
  claim result.customers == customers and result.turn == 0 and not result.is_sold()
  claim result.size == 19 and result.tube == Tube { along: 150, depth: 240 }
  claim result.thumb == :up and result.thumbs_left() == 2
  claim result.opened_at == own_sparks and result.doses(own_sparks) == [0]

  Day { customers, opened_at: own_sparks, arrived_at: own_sparks }
}

pub fn Day.girl(self) -> Girl { Girl.all[@turn] }

pub fn Day.setup(self) -> Setup {
  her = @customers[@turn]
  Setup { foot: her.foot, size: @size, sole: her.sole, tube: @tube, curl: her.curl }
}

pub fn Day.is_sold(self) -> Bool { @sales.size > @turn }

pub fn Day.is_over(self) -> Bool { @sales.size == customers_per_day }

// There's one for each customer who has come in.
pub fn Day.doses(self, own_sparks: Size) -> List<Int> {
  claim result.size == @turn + 1 and result.sum() == own_sparks - @opened_at

  @past_doses + [own_sparks - @arrived_at]
}

pub fn Day.try_on(edit self, size: HalfSizes) { @size = size }

pub fn Day.move_tube(edit self, tube: Tube) { @tube = tube }

pub fn Day.thumbs_left(self) -> Int { thumbs_per_day - @thumbed.size }

// Whether the thumb can be pressed on this customer without using one up.
pub fn Day.is_thumb_free(self) -> Bool { @is_sold() or @thumbed.has(@turn) }

pub fn Day.toggle_thumb(edit self) {
  spec is_first_press = old (@sales.size == @turn and not @thumbed.has(@turn))
  claim @thumb
    == if old @thumb == :down {
      :up
    } else if is_first_press and old @thumbs_left() == 0 {
      :refused
    } else {
      :down
    }

  claim @thumbs_left()
    == old @thumbs_left() - (if is_first_press and @thumb == :down { 1 } else { 0 })

  if @thumb == :down {
    @thumb = :up
  } else if @is_thumb_free() {
    @thumb = :down
  } else if @thumbs_left() > 0 {
    @thumbed.push(@turn)
    @thumb = :down
  } else {
    @thumb = :refused
  }
}

pub fn Day.sell(edit self) {
  claim @is_sold() and @turn == old @turn and @setup() == old @setup()
  claim if not old @is_sold() { @sales[@turn].setup == @setup() }

  if @is_sold() { return }
  @sales.push(Sale { setup: @setup(), was_thumbed: @thumbed.has(@turn) })
  if @thumb == :refused { @thumb = :up }
}

pub fn Day.next_customer(edit self, own_sparks: Size) {
  claim if old @is_sold() and old @turn < 4 {
    @turn == old @turn + 1
      and not @is_sold()
      and @size == 19
      and @tube == old @tube
      and @thumb == :up
      and @doses(own_sparks) == old @doses(own_sparks) + [0]
  } else {
    identical(self, old self)
  }

  if not @is_sold() or @is_over() { return }
  @past_doses = @doses(own_sparks)
  @arrived_at = own_sparks
  @turn += 1
  @size = arrival_size
  @thumb = :up
}
