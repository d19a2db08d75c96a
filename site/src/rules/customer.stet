// The girls who come into the shop.
import ./setup { Curl, FootLength, Sole, least_foot, least_sole, most_foot, most_sole }

// They come in this order every day, whatever their feet, so their looks give nothing away.
pub table Girl | first_name: Str | dress: Literal | hair: Literal {
  mabel        | "Mabel"         | "#8fc4f2"      | "#e0b04c"
  ruth         | "Ruth"          | "#f08a6c"      | "#2d2623"
  ida          | "Ida"           | "#7fd0a4"      | "#c2571f"
  pearl        | "Pearl"         | "#fffaf0"      | "#5b3720"
  june         | "June"          | "#5f7fd0"      | "#b98149"
}

// What the clerk can't change about her.
pub data Customer { foot: FootLength, sole: Sole, curl: Curl }

pub const customers_per_day = 5

pub type Customers = [Customer; customers_per_day]

pub const first_customers: Customers = [
  Customer { foot: 172, sole: 6, curl: 0 },
  Customer { foot: 184, sole: 8, curl: 40 },
  Customer { foot: 168, sole: 20, curl: 0 },
  Customer { foot: 177, sole: 14, curl: 60 },
  Customer { foot: 181, sole: 10, curl: 20 },
]

const most_own_curl = 60

fn draw(least: Int, most: Int) -> Int { least + Random.below(most - least + 1) }

fn draw_customer() -> Customer {
  Customer {
    foot: draw(least_foot, most_foot),
    sole: draw(least_sole, most_sole),
    curl: draw(0, most_own_curl),
  }
}

pub fn draw_customers() -> Customers {
  [draw_customer(), draw_customer(), draw_customer(), draw_customer(), draw_customer()]
}

expect Girl.all.size == customers_per_day

test "later days draw every foot, sole and curl in their ranges, and no other" {
  var drawn = List<Customer>()
  for _ in 0..1000 { drawn.extend(draw_customers()) }
  for (found, least, most) in [
    (Set.of(drawn.map(her => Int(her.foot))), 168, 184),
    (Set.of(drawn.map(her => Int(her.sole))), 4, 24),
    (Set.of(drawn.map(her => Int(her.curl))), 0, 60),
  ] {
    expect found.size == most - least + 1
    for number in found { expect least <= number <= most }
  }
}
