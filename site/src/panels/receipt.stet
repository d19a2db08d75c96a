// What was sold to the customer who's in the shop, and how it really fits.
import icons { Icon }
import ../rules/day { Day }
import ../state/clerking
import ./badge { Badge }
import ./entry { Entry }
import ./shop_button { ShopButton }

pub view Receipt(day: Day) {
  task come_into_view {
    Window.focus("receipt")
    Window.scroll_into_view("receipt")
  }

  sale = day.sales.get(day.turn) else return
  sold = Entry(day.girl(), sale, clerking.dose)

  <section class="plaque" id="receipt" tabindex="-1" aria-labelledby="receipt-title">
    <h2 id="receipt-title">"{sold.customer}’s receipt"</h2>
    <dl>
      <Line name="Size sold">{sold.size}</Line>
      <Line name="On the screen">{sold.screen_gap}</Line>
      <Line name="Room, toes flat">{sold.room}</Line>
      <Line name="True fit"><Badge verdict={sold.verdict}/></Line>
      <Line name="Perfect sizes">{sold.perfect_sizes}</Line>
      <Line name="Her dose">"{sold.dose} glimmers"</Line>
    </dl>
    if not day.is_over() {
      <ShopButton class="primary" step={:next_customer}>
        "Next customer"<Icon name={icons.arrow_right}/>
      </ShopButton>
    }
  </section>
}

view Line(name: Str, children: view()) {
  <div><dt>{name}</dt><dd>children()</dd></div>
}
