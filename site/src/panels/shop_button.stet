// A button that moves the day on. app.stet lets nothing do that without raising the shield.
import ../state/clerking
import ./double_press { raise_shield }

pub type Step = start_day | sell | next_customer | close

// It's given a step and not a handler, so that the prover can see that the shield comes first.
pub view ShopButton(step: Step, children: view(), ...button) {
  <button on.click={press(step, event)} ...>children()</button>
}

fn press(step: Step, event: PointerEvent) {
  raise_shield(event)
  match step {
    :start_day => clerking.start_day()
    :sell => clerking.sell()
    :next_customer => clerking.next_customer()
    :close => clerking.close()
  }

  if step is :start_day | :next_customer { greet_customer() }
}

// The page has changed around the button that called her in, so the focus and the view go to her.
fn greet_customer() {
  Window.focus("customer-name")
  Window.scroll_into_view("counter")
}
