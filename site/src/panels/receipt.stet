// What was sold to the customer who's in the shop, and how it really fits.
import icons { Icon }
import ../rules/day { Day }
import ../rules/exposure { glimmers_text }
import ../rules/fit
import ../rules/setup { Setup, size_text }
import ../rules/space { length_text }
import ../state/clerking
import ./counter
import ./double_press { raise_shield }

pub view Receipt(day: Day) {
  task come_into_view {
    Window.focus("receipt")
    Window.scroll_into_view("receipt")
  }

  sale = day.sales.get(day.turn) else return
  verdict = fit.true_verdict(sale.setup)

  <section class="plaque" id="receipt" tabindex="-1" aria-labelledby="receipt-title">
    <h2 id="receipt-title">"{day.girl().first_name}’s receipt"</h2>
    <dl>
      <Line name="Size sold">{size_text(sale.setup.size)}</Line>
      <Line name="On the screen">{length_text(fit.apparent_gap(sale.setup))}</Line>
      <Line name="Room, toes flat">{length_text(fit.room(sale.setup))}</Line>
      <Line name="True fit">
        <span class="verdict verdict-{verdict.name}">{verdict.label}</span>
      </Line>
      <Line name="Perfect sizes">{perfect_sizes_text(sale.setup)}</Line>
      <Line name="Her dose">"{glimmers_text(clerking.dose)} glimmers"</Line>
    </dl>
    if not day.is_over() {
      <button
        class="primary"
        on.click={
          raise_shield(event)
          counter.next_customer()
        }
      >
        "Next customer"<Icon name={icons.arrow_right}/>
      </button>
    }
  </section>
}

view Line(name: Str, children: view()) {
  <div><dt>{name}</dt><dd>children()</dd></div>
}

pub fn perfect_sizes_text(setup: Setup) -> Text {
  fit.perfect_sizes(setup).map(size => size_text(size)).join(" and ")
}
