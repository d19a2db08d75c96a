import random
import test_tabs { BrowserTab, css, wait }
import ../helpers { look_and_leave_on, open_page, open_page_and_shop, wall_total, words }

with test_tabs

fn column(tab: BrowserTab, place: Int) -> Text {
  words(tab, "#day-book tbody tr > :nth-child({place})")
}

fn totals(tab: BrowserTab) -> Text { words(tab, "#day-book .summary b") }

// `fitting` is what the clerk does with each customer, once she has the size on that she'll be
// sold.
fn serve(tab: BrowserTab, sizes: [Int], fitting: fn(Int)) {
  for turn, size in sizes {
    if turn > 0 { tab.click("Next customer") }
    tab.type("Shoe size", "{size}")
    fitting(turn)
    expect tab.count(css("#day-book")) == 0
    tab.click("Sell this pair")
  }
}

test "a day of trusting the screen fits nobody" {
  set_time_limit(120s)
  tab = open_page_and_shop()
  serve(tab, [18, 20, 17, 18, 20], _ => look_and_leave_on(tab))
  expect column(tab, 1) == "Mabel | Ruth | Ida | Pearl | June"
  expect column(tab, 2) == "9 | 10 | 8½ | 9 | 10"
  expect column(tab, 3) == "15.0 mm | 15.8 mm | 15.7 mm | 16.9 mm | 17.4 mm"
  expect column(tab, 4) == "6.0 mm | 2.0 mm | 6.0 mm | 1.0 mm | 5.0 mm"
  expect column(tab, 5) == "Too snug | Pinching | Too snug | Pinching | Pinching"
  expect column(tab, 6) == "10 and 10½ | 11½ and 12 | 9½ and 10 | 10½ and 11 | 11 and 11½"
  expect column(tab, 7) == "0.34 | 0.34 | 0.34 | 0.34 | 0.34"
  expect totals(tab) == "0 of 5 | 1.70 glimmers"

  tab.click("Another day")
  expect words(tab, "#customer :is(h2, b)") == "Customer 1 of 5 Mabel | 2 | 0.00 glimmers"
  expect wall_total(tab) == "1.70" and tab.count(css("#day-book, #receipt")) == 0
  tab.click("Close the shop")
  expect words(tab, ".medal") == "1 | 2 | 3 | 4 | 5"
}

test "a day in the dark fits everybody" {
  set_time_limit(120s)
  tab = open_page_and_shop()
  serve(tab, [20, 24, 19, 21, 23], turn => if turn < 2 { tab.click("Press with your thumb") })

  // A press after the sale isn't marked.
  tab.click("Press with your thumb")
  expect column(tab, 1) == "Mabel thumbed | Ruth thumbed | Ida | Pearl | June"
  expect column(tab, 4) == "14.0 mm | 18.0 mm | 14.0 mm | 13.0 mm | 17.0 mm"
  expect totals(tab) == "5 of 5 | 0.00 glimmers"

  tab.type("Tube position", "70")
  tab.type("Tube depth", "160")
  tab.click("Switch the beam on")
  tab.click("Another day")
  expect words(tab, "#thumbs-left b") == "2" and tab.is_focused(css("#customer h2"))
  expect words(tab, "#controls .slider b") == "9½ · 182 mm | 150 mm | 240 mm"
  expect tab.is_visible("Switch the beam on") and tab.is_visible("Press with your thumb")
}

test "the total is summed before it's rounded, and takes in looks after the last sale" {
  set_time_limit(120s)
  tab = open_page_and_shop()

  // That's one pulse each, of 78 sparks.
  tab.type("Tube depth", "160")
  serve(tab, [19, 19, 19, 19, 19], _ => tab.click("Switch the beam on"))
  expect column(tab, 7) == "0.07 | 0.07 | 0.07 | 0.07 | 0.07"
  expect totals(tab) == "1 of 5 | 0.39 glimmers" and wall_total(tab) == "0.39"

  tab.type("Shoe size", "22")
  look_and_leave_on(tab)
  expect column(tab, 7) == "0.07 | 0.07 | 0.07 | 0.07 | 0.85"
  expect totals(tab) == "1 of 5 | 1.17 glimmers" and wall_total(tab) == "1.17"
}

fn soles_of_day(tab: BrowserTab) -> List<Text> {
  var soles = List<Text>()
  serve(tab, [19, 19, 19, 19, 19], _ => soles.push(words(tab, ".locked p:first-child b")))
  soles
}

test "only the first day after a load has the same five" {
  set_time_limit(120s)
  tab = open_page_and_shop()
  first = soles_of_day(tab)
  expect first == ["6 mm", "8 mm", "20 mm", "14 mm", "10 mm"]
  tab.click("Another day")
  second = soles_of_day(tab)
  tab.click("Close the shop")
  tab.click("Open the shop")
  third = soles_of_day(tab)
  expect second != first and third != first and third != second
  tab.reload()
  tab.click("Open the shop")
  expect soles_of_day(tab) == first
}

test "a first day that's closed early is still the first" {
  set_time_limit(120s)
  tab = open_page_and_shop()
  tab.click("Close the shop")
  tab.click("Open the shop")
  expect soles_of_day(tab) != ["6 mm", "8 mm", "20 mm", "14 mm", "10 mm"]
}

fn glimmers(sparks: Int) -> Text { "{sparks / 1000}.{(sparks % 1000 / 10).zero_pad(2)}" }

// Takes a look at a random depth, which ends with `stop`, and gives what it should cost.
fn look_at_random(tab: BrowserTab, edit dice: random.Rng, stop: fn()) -> Int {
  (depth, pulses) = (160 + dice.below(121), 1 + dice.below(6))
  tab.type("Tube depth", "{depth}")
  tab.click("Switch the beam on")
  wait(100ms * pulses - 50ms)
  stop()
  wait(300ms)
  pulses * (2_000_000 / (depth * depth))
}

// This presses the shop's buttons by key, since a click's place needs Chromium, which is slow.
test "two days' doses and the wall agree with a plain model, while another tab looks too" {
  set_time_limit(120s)
  var dice = random.new(each(1, 2, 3))
  (tab, other) = (open_page(), open_page())
  var wall = look_at_random(tab, edit dice, () => tab.press_in("Open the shop", "enter"))
  for _ in 0..2 {
    var doses = List<Int>()
    for turn in 0..5 {
      var dose = look_at_random(tab, edit dice, () => tab.press_in("Sell this pair", "enter"))
      wall += look_at_random(other, edit dice, () => other.click("Switch the beam off"))
      dose += look_at_random(
        tab,
        edit dice,
        () => tab.press_in(if turn < 4 { "Next customer" } else { "Switch the beam off" }, "enter"),
      )
      doses.push(dose)
      wall += dose
    }

    expect column(tab, 7) == doses.map(glimmers).join(" | ")
    expect totals(tab).ends_with("| {glimmers(doses.sum())} glimmers")
    expect tab.stored(:local, "exposure") == "\{\"sparks\":{wall}\}"
    wall += look_at_random(tab, edit dice, () => tab.press_in("Another day", "enter"))
  }
}
