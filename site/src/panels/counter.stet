// The strip over the pictures. It has the challenges or the customer, and the shop's door.
import icons { Icon }
import ../rules/customer { customers_per_day }
import ../rules/day { Day }
import ../rules/exposure { glimmers_text }
import ../state/clerking
import ./challenges { Challenges }
import ./shop_button { ShopButton }

// The door's class brings this file's styles to another file's button.
pub view Counter() {
  <div class="counter" id="counter">
    if clerking.today is some(day) { <Serving day={day}/> } else { <Challenges/> }
    <ShopButton id="door" class="door" step={if clerking.is_open { :close } else { :start_day }}>
      <Icon name={icons.store}/>
      if clerking.is_open { "Close the shop" } else { "Open the shop" }
    </ShopButton>
  </div>
}

view Serving(day: Day) {
  <section class="plaque" id="customer" aria-label="Customer">
    <h2 id="customer-name" tabindex="-1">
      <small>"Customer {day.turn + 1} of {customers_per_day} "</small>{day.girl().first_name}
    </h2>
    <p class="task">
      if day.is_sold() {
        "Sold. Now you can see how it really fits."
      } else {
        "Find her size, and sell her a pair."
      }
    </p>
    <p class="tally" id="thumbs-left">"Thumbs left "<b>"{day.thumbs_left()}"</b></p>
    <p class="tally" id="dose">
      "Her dose "<b>"{glimmers_text(clerking.dose)} "<small>"glimmers"</small></b>
    </p>
  </section>
}
