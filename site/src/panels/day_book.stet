// The five receipts, and what the day came to.
import icons { Icon }
import extra/data_table
import ../rules/customer { Girl, customers_per_day }
import ../rules/day { Day }
import ../rules/exposure { glimmers_text }
import ../state/metering
import ./badge { Badge }
import ./entry { Entry }
import ./shop_button { ShopButton }

// The book keeps the order in which they came.
const columns = [
  ("customer", "Customer"), ("size", "Size sold"), ("screen_gap", "On the screen"),
  ("room", "Room, toes flat"), ("verdict", "True fit"), ("perfect_sizes", "Perfect sizes"),
  ("dose", "Dose"),
].map(((field, label)) => data_table.column(field, label, sortable: false))

pub view DayBook(day: Day) {
  live doses = day.doses(metering.own_sparks())
  live entries = List.filled_by(day.sales.size, i => Entry(Girl.all[i], day.sales[i], @doses[i]))
  live book = data_table.table(@entries, row => row.customer, columns)

  <section class="plaque" id="day-book" aria-labelledby="day-book-title">
    <div class="summary">
      <h2 id="day-book-title">"The day book"</h2>
      <p>
        "Perfect fits: "
        <b>"{@entries.count(row => row.verdict == :perfect)} of {customers_per_day}"</b>
      </p>
      <p>"Total dose: "<b>"{glimmers_text(@doses.sum())} glimmers"</b></p>
      <ShopButton class="primary" step={:start_day}>
        <Icon name={icons.sunrise}/>"Another day"
      </ShopButton>
    </div>
    <data_table.Table table={@book} label="The day’s receipts">
      view cell(row, field) {
        match field {
          "verdict" => <Badge verdict={row.verdict}/>
          "customer" if row.was_thumbed => <span>
            "{row.customer} "<small class="thumbed">"thumbed"</small>
          </span>
          else => "{@book.cell_text(row, field)}"
        }
      }
    </data_table.Table>
  </section>
}
