// A sale as it's written down, on its receipt and in the day book.
import fields
import ../rules/customer { Girl }
import ../rules/day { Sale }
import ../rules/exposure { glimmers_text }
import ../rules/fit { Verdict }
import ../rules/setup { size_text }
import ../rules/space { length_text }

pub data Entry {
  customer: Text,
  size: Text,
  screen_gap: Text,
  room: Text,
  verdict: Verdict,
  perfect_sizes: Text,
  dose: Text,
  was_thumbed: Bool,
}

pub Entry is fields.Fields

pub fn Entry.new(girl: Girl, sale: Sale, dose: Int) -> Entry {
  Entry {
    customer: girl.first_name,
    size: size_text(sale.setup.size),
    screen_gap: length_text(fit.apparent_gap(sale.setup)),
    room: length_text(fit.room(sale.setup)),
    verdict: fit.true_verdict(sale.setup),
    perfect_sizes: fit.perfect_sizes(sale.setup).map(size => size_text(size)).join(" and "),
    dose: glimmers_text(dose),
    was_thumbed: sale.was_thumbed,
  }
}
