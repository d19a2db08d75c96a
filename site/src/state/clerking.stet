// The day in the shop, while it's open. It's never saved.
import ../rules/customer { draw_customers, first_customers }
import ../rules/day { Day }
import ../rules/optics { Tube }
import ../rules/setup { HalfSizes }
import ./machine
import ./metering
import ./usual_child

pub var today: Day? = none
var has_opened = false

pub live is_open = @today is not none

// While this holds, only the lit screen and the pressed thumb may tell of her foot or her curl.
pub live is_covered = @today is some(day) and not day.is_sold()

// A sale shows what the machine adds, even with the beam off.
pub live is_sold = @today is some(day) and day.is_sold()

// The dose of the customer who's in the shop.
pub live dose = if @today is some(day) { day.doses(metering.own_sparks())[day.turn] } else { 0 }

pub fn start_day() {
  machine.switch_off()
  usual_child.lift_thumb()
  customers = if @has_opened { draw_customers() } else { first_customers }
  @today = Day(customers, metering.own_sparks())
  @has_opened = true
}

pub fn close() {
  machine.switch_off()
  @today = none
}

pub fn sell() {
  machine.switch_off()
  if edit @today is some(day) { day.sell() }
}

pub fn next_customer() {
  machine.switch_off()
  if edit @today is some(day) { day.next_customer(metering.own_sparks()) }
}

pub fn try_on(size: HalfSizes) {
  if edit @today is some(day) { day.try_on(size) }
}

pub fn move_tube(tube: Tube) {
  if edit @today is some(day) { day.move_tube(tube) }
}

pub fn toggle_thumb() {
  if edit @today is some(day) { day.toggle_thumb() }
}
