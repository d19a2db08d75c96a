import test_tabs
import ../helpers { drawn, open_page, open_with_beam_on, set_worked_example, words }

with test_tabs

test "the causes add up to the gap on the screen, and their bars lie end to end" {
  tab = open_with_beam_on()
  set_worked_example(tab)
  expect words(tab, "#ledger li b")
    == "2.0 mm | +3.0 mm | 5.0 mm | +4.0 mm | +2.5 mm | +14.2 mm | 25.7 mm"
  starts = Cause.all.map(cause => drawn(tab, ".cause-{cause.name} .bar", "x"))
  widths = Cause.all.map(cause => drawn(tab, ".cause-{cause.name} .bar", "width"))
  expect starts == ["0", "20", "0", "50", "90", "115", "0"]
  expect widths == ["20", "30", "50", "40", "25", "142", "257"]
  expect ["x", "width"].map(name => drawn(tab, ".cause-apparent .perfect", name)) == ["120", "60"]
}

test "low nails take room away when the tube is past the toes" {
  tab = open_with_beam_on()
  set_worked_example(tab)
  tab.type("Tube position", "260")
  expect words(tab, ".cause-low_nails b") == "−13.5 mm"
  expect drawn(tab, ".cause-low_nails .bar", "x") == "-21"
}

test "the machine’s part is unknown while the beam is off" {
  tab = open_page()
  tab.type("Shoe size", "17")
  expect words(tab, "#ledger li b") == "−6.0 mm | +6.0 mm | 0.0 mm | ? | ? | ? | ?"
}

test "the chart stretches to hold the widest gap" {
  tab = open_with_beam_on()
  expect drawn(tab, ".cause-apparent svg", "viewBox") == "-70 0 390 10"
  set_worked_example(tab)
  tab.type("Shoe size", "25")

  // The nail lands at 100 + 106 × 290 / 201 = 252.9, and the bone at 192.6.
  expect drawn(tab, ".cause-apparent .bar", "width") == "603"
  expect drawn(tab, ".cause-apparent svg", "viewBox") == "-70 0 673 10"
}
