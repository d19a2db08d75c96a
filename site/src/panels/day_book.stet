// The five receipts, and what the day came to.
import fields
import icons { Icon }
import extra/data_table
import ../rules/customer { Girl, customers_per_day }
import ../rules/day { Day, Sale }
import ../rules/exposure { glimmers_text }
import ../rules/fit { Verdict }
import ../rules/setup { size_text }
import ../rules/space { length_text }
import ../state/metering
import ./counter
import ./double_press { raise_shield }
import ./receipt { perfect_sizes_text }

data Entry {
  customer: Text,
  size: Text,
  screen_gap: Text,
  room: Text,
  verdict: Verdict,
  perfect_sizes: Text,
  dose: Text,
  was_thumbed: Bool,
}

Entry is fields.Fields

fn entry(girl: Girl, sale: Sale, dose: Int) -> Entry {
  Entry {
    customer: girl.first_name,
    size: size_text(sale.setup.size),
    screen_gap: length_text(fit.apparent_gap(sale.setup)),
    room: length_text(fit.room(sale.setup)),
    verdict: fit.true_verdict(sale.setup),
    perfect_sizes: perfect_sizes_text(sale.setup),
    dose: glimmers_text(dose),
    was_thumbed: sale.was_thumbed,
  }
}

// The book keeps the order in which they came.
const columns = [
  ("customer", "Customer"), ("size", "Size sold"), ("screen_gap", "On the screen"),
  ("room", "Room, toes flat"), ("verdict", "True fit"), ("perfect_sizes", "Perfect sizes"),
  ("dose", "Dose"),
].map(((field, label)) => data_table.column(field, label, sortable: false))

pub view DayBook(day: Day) {
  live doses = day.doses(metering.own_sparks())
  live entries = List.filled_by(day.sales.size, i => entry(Girl.all[i], day.sales[i], @doses[i]))
  live book = data_table.table(@entries, row => row.customer, columns)

  <section class="plaque" id="day-book" aria-labelledby="day-book-title">
    <div class="summary">
      <h2 id="day-book-title">"The day book"</h2>
      <p>
        "Perfect fits: "
        <b>"{@entries.count(row => row.verdict == :perfect)} of {customers_per_day}"</b>
      </p>
      <p>"Total dose: "<b>"{glimmers_text(@doses.sum())} glimmers"</b></p>
      <button
        class="primary"
        on.click={
          raise_shield(event)
          counter.start_day()
        }
      >
        <Icon name={icons.sunrise}/>"Another day"
      </button>
    </div>
    <data_table.Table table={@book} label="The day’s receipts">
      view cell(row, field) {
        match field {
          "verdict" => <span class="verdict verdict-{row.verdict.name}">{row.verdict.label}</span>
          "customer" if row.was_thumbed => <span>
            "{row.customer} "<small class="thumbed">"thumbed"</small>
          </span>
          else => "{@book.cell_text(row, field)}"
        }
      }
    </data_table.Table>
  </section>
}
