// The day in the shop, while it's open. It's never saved.
import ../rules/customer { first_customers }
import ../rules/day { Day }
import ../rules/optics { Tube }
import ../rules/setup { HalfSizes }
import ./fitting
import ./machine

pub var today: Day? = none

pub live is_open = @today is not none

pub fn open() {
  machine.switch_off()
  fitting.lift_thumb()
  @today = Day(first_customers)
}

pub fn close() {
  machine.switch_off()
  fitting.lift_thumb()
  @today = none
}

pub fn sell() {
  machine.switch_off()
  if edit @today is some(day) { day.sell() }
}

pub fn next_customer() {
  machine.switch_off()
  fitting.lift_thumb()
  if edit @today is some(day) { day.next_customer() }
}

pub fn try_on(size: HalfSizes) {
  if edit @today is some(day) { day.try_on(size) }
}

pub fn move_tube(tube: Tube) {
  if edit @today is some(day) { day.move_tube(tube) }
}
