import random
import test_tabs { BoundingBox, BrowserTab, css, wait }
import ../helpers {
  drawn, open_page_and_shop, open_with_beam_on, sell_and_move_on, set_worked_example, still_toes,
  words,
}
import ../rules/optics { Tube }
import ../rules/setup { Setup }
import ./shapes { Spot }
import ./tracing { drawn_setups, set_to }

with test_tabs

fn open_with_ruler() -> BrowserTab {
  tab = open_with_beam_on()
  set_worked_example(tab)
  tab.click("Ruler")
  tab.click("Foot")
  wait(2s)
  tab
}

fn reading(tab: BrowserTab, picture: Str) -> Text { words(tab, "#{picture} .ruler .label") }

fn measure(tab: BrowserTab, picture: Str, from: (F64, F64), to: (F64, F64)) {
  tab.point_at(css("#{picture} svg"), from.0, from.1)
  tab.pointer_down()
  tab.point_at(css("#{picture} svg"), to.0, to.1)
  tab.pointer_up()
}

test "the ruler starts on each gap and follows it, but can't read a dark screen" {
  tab = open_with_ruler()
  expect words(tab, ".ruler .label") == "Ruler: 5.0 mm | Ruler: 25.7 mm | Ruler: 5.0 mm"
  expect drawn(tab, "#screen .ruler > g", "transform") == "translate(192.6,0.0) rotate(0.0)"
  expect drawn(tab, "#screen .jaws", "d").contains("H25.7")
  ticks = drawn(tab, "#screen .ticks", "d")
  expect ticks.replace(",0 v6.00", "").replace(",0 v4.20", "") == "M0 M5 M10 M15 M20 M25 M30 "
  expect words(tab, "#screen .ruler text[transform^='translate(20 ']") == "20"
  tab.type("Shoe size", "20")
  tab.click("Switch the beam off")
  expect words(tab, ".ruler .label") == "Ruler: 9.0 mm | Ruler: 9.0 mm"
}

test "a rough drag clings to the shadows, from above or from the side" {
  set_time_limit(120s)
  tab = open_with_ruler()
  measure(tab, "screen", (220.0, 2.0), (191.0, -2.0))
  expect drawn(tab, "#screen .ruler > g", "transform") == "translate(218.3,0.0) rotate(180.0)"
  measure(tab, "cutaway", (190.0, -92.0), (221.0, -88.0))
  expect reading(tab, "screen") == "Ruler: 25.7 mm" and reading(tab, "cutaway") == "Ruler: 25.7 mm"
}

test "the ruler measures anywhere, and stays there until it's put away" {
  set_time_limit(120s)
  tab = open_with_ruler()
  measure(tab, "outline", (220.0, 0.0), (250.0, 40.0))
  tab.point_at(css("#outline svg"), 100.0, 60.0)
  tab.type("Shoe size", "20")
  expect reading(tab, "outline") == "Ruler: 50.0 mm"
  tab.click("Ruler")
  expect tab.count(css(".ruler")) == 0
  tab.click("Ruler")
  expect reading(tab, "outline") == "Ruler: 9.0 mm"
}

test "a ruler that's been moved outlasts a customer, until it's put away" {
  set_time_limit(120s)
  tab = open_page_and_shop()
  tab.click("Switch the beam on")
  tab.click("Ruler")
  expect words(tab, ".segmented [aria-pressed=true]") == "Toes"
  tab.press_in(css("#screen svg"), "right")
  expect words(tab, "#screen .label") == "Looks like 20.5 mm | Ruler: 21.5 mm"

  sell_and_move_on(tab)
  tab.click("Switch the beam on")
  expect words(tab, "#screen .label") == "Looks like 10.3 mm | Ruler: 21.5 mm"
  tab.click("Ruler")
  expect words(tab, ".segmented [aria-pressed=true]") == "Foot"
  tab.click("Ruler")
  expect reading(tab, "screen") == "Ruler: 10.3 mm"
}

test "a tap on a bone leaves the ruler alone" {
  set_time_limit(120s)
  tab = open_with_ruler()
  tab.click(css("#outline [data-bone=Cuboid]"))
  expect tab.value("Bone to follow") == "Cuboid" and reading(tab, "outline") == "Ruler: 5.0 mm"
}

test "a second finger is ignored, and an interrupted drag is undone" {
  set_time_limit(120s)
  tab = open_with_ruler()
  outline = css("#outline svg")
  tab.finger_down(outline, 182.0, 0.0)
  tab.finger_move(outline, 0.0, 10.0)
  tab.finger_down(outline, 250.0, 0.0, finger: 2)
  tab.finger_move(outline, 270.0, 30.0, finger: 2)
  tab.finger_up(finger: 2)
  expect reading(tab, "outline") == "Ruler: 182.3 mm"
  tab.cancel_touch()
  expect reading(tab, "outline") == "Ruler: 5.0 mm"
}

test "with the beam off there are no shadows to cling to" {
  set_time_limit(120s)
  tab = open_with_ruler()
  tab.click("Switch the beam off")
  measure(tab, "cutaway", (190.0, -90.0), (221.0, -90.0))
  expect reading(tab, "cutaway") == "Ruler: 31.0 mm"
}

test "the ruler is true, and lies where it was dragged, at every zoom and on a phone" {
  set_time_limit(120s)
  tab = open_with_ruler()
  if each(false, true) { tab.resize(375, 2400) }
  for zoom in ["Toes", "Foot", "Shop"] {
    tab.click(zoom)
    wait(2s)
    for picture in ["cutaway", "screen", "outline"] {
      // These are clear of every landmark, and each differs from where the ruler was left.
      x = if picture == "screen" { 236.0 } else { 204.0 }
      for (rise, angle) in [(16.0, "53.1"), (-16.0, "-53.1")] {
        measure(tab, picture, (x, 4.0), (x + 12.0, 4.0 + rise))
        expect reading(tab, picture) == "Ruler: 20.0 mm"
        expect drawn(tab, "#{picture} .ruler > g", "transform")
          == "translate({x.to_fixed(1)},4.0) rotate({angle})"
        expect drawn(tab, "#{picture} .jaws", "d").contains("H20.0 ")
      }
    }
  }
}

test "the keyboard reaches a picture, and its ruler, only while the ruler is out" {
  tab = open_with_ruler()
  tab.press_in("Shop", "shift+tab")
  tab.press("right")
  expect reading(tab, "outline") == "Ruler: 6.0 mm"
  tab.press("ctrl+right")
  expect reading(tab, "outline") == "Ruler: 6.0 mm"
  tab.click("Ruler")
  expect tab.count(css("figure [tabindex]")) == 0
}

test "the keyboard moves either end of any ruler in any direction, and it reads true" {
  set_time_limit(120s)
  tab = open_with_ruler()
  var dice = random.new(1)
  arrows = [("left", -1.0, 0.0), ("right", 1.0, 0.0), ("up", 0.0, -1.0), ("down", 0.0, 1.0)]
  gaps = [
    ("cutaway", 177.0, 182.0, -28.5), ("screen", 192.6, 218.3, 0.0), ("outline", 177.0, 182.0, 0.0),
  ]
  for (picture, back, front, level) in gaps {
    var xs = [back, front], ys = [level, level]
    for _ in 0..30 {
      (key, dx, dy) = arrows[dice.below(4)]
      end = dice.below(2)
      tab.press_in(css("#{picture} svg"), if end == 0 { "shift+{key}" } else { key })
      xs[end] += dx
      ys[end] += dy
      expect reading(tab, picture) == "Ruler: {(xs[1] - xs[0]).hypot(ys[1] - ys[0]).to_fixed(1)} mm"
      expect drawn(tab, "#{picture} .ruler > g", "transform")
        .starts_with("translate({xs[0].to_fixed(1)},{ys[0].to_fixed(1)})")
    }
  }
}

// From past the toes, a near tube throws the front nail's shadow 16.6 mm behind the bone's.
fn open_on_overlap() -> BrowserTab {
  tab = open_with_beam_on()
  tab.click("Ruler")
  tab.type("Shoe size", "17")
  tab.type("Sole thickness", "24")
  tab.type("Tube position", "260")
  tab.type("Tube depth", "160")
  wait(2s)
  tab
}

test "a ruler that rests on a negative gap calls it an overlap" {
  tab = open_on_overlap()
  expect words(tab, "#screen .gap .label") == "Looks like −16.6 mm"
  expect words(tab, ".ruler .label") == "Ruler: 0.0 mm | Ruler: 16.6 mm overlap | Ruler: 0.0 mm"
}

// What a ruler should say of the gap that a picture prints, such as "Really 5.0 mm, toes curled".
fn reading_for(printed: Str) -> Text {
  figure = printed.cut_text(" mm").0.cut_last(' ').1 else panic("there's no figure")
  if figure.strip_prefix("−") is some(overlap) { return "Ruler: {overlap} mm overlap" }
  "Ruler: {figure} mm"
}

test "each resting ruler says what its picture prints, sign and all" {
  set_time_limit(120s)
  tab = open_with_ruler()

  // These take the apparent gap through zero.
  sweep = List.filled_by(8, step => Setup { tube: Tube { along: 250 + step, depth: 161 } })
  var seen = Set<Text>()
  for setup in drawn_setups(30) + sweep {
    set_to(tab, setup)
    real = reading_for(words(tab, "#outline .gap .label"))
    apparent = reading_for(words(tab, "#screen .gap .label"))
    expect words(tab, ".ruler .label") == "{real} | {apparent} | {real}"
    _ = seen.add(apparent)
  }

  expect seen.has("Ruler: 0.0 mm") and seen.has("Ruler: 0.1 mm overlap")
}

test "a ruler that's been moved gives a plain length, even back on the overlap" {
  set_time_limit(120s)
  tab = open_on_overlap()
  screen = css("#screen svg")
  if each(false, true) {
    tab.press_in(screen, "left")
    expect reading(tab, "screen") == "Ruler: 17.6 mm"
    tab.press("right")
  } else {
    tab.point_at(screen, 143.0, 0.0)
    tab.pointer_down()
    expect reading(tab, "screen") == "Ruler: 16.6 mm overlap"
    tab.point_at(screen, 127.0, 0.0)
    expect reading(tab, "screen") == "Ruler: 16.6 mm"
    tab.pointer_up()
  }

  expect reading(tab, "screen") == "Ruler: 16.6 mm"
  tab.click("Ruler")
  tab.click("Ruler")
  expect reading(tab, "screen") == "Ruler: 16.6 mm overlap"
}

// Where an SVG transform's turns and scales take a direction.
fn transformed(direction: Spot, transform: Str) -> Spot {
  var to = direction
  for step in transform.split(')').list().reversed() {
    (name, some(inside)) = step.trim().cut('(') else continue
    numbers = inside.split(' ').list().filter_map(word => word.to_float())
    if name == "scale" {
      to = Spot { x: to.x * numbers[0], y: to.y * numbers[numbers.size - 1] }
    }

    if name == "rotate" {
      (sin, cos) = (numbers[0].to_radians().sin(), numbers[0].to_radians().cos())
      to = Spot { x: to.x * cos - to.y * sin, y: to.x * sin + to.y * cos }
    }
  }

  to
}

// A ruler's first and last numbers aren't mirrored, and lean by no more than a right angle.
fn expect_upright(tab: BrowserTab, picture: Str) {
  ruler = "#{picture} .ruler"
  around = drawn(tab, "{ruler} > g", "transform") + drawn(tab, "{ruler} > g > g", "transform")
  for which in ["first", "last"] {
    transform = around + drawn(tab, "{ruler} g text:{which}-of-type", "transform")
    along = transformed(Spot { x: 1.0, y: 0.0 }, transform)
    down = transformed(Spot { x: 0.0, y: 1.0 }, transform)
    expect along.x > -0.001
    expect along.x * down.y - along.y * down.x > 0.0
  }
}

test "the numbers are upright on an overlap, and after a drag from right to left" {
  set_time_limit(120s)
  expect_upright(open_on_overlap(), "screen")

  tab = open_with_beam_on()
  tab.click("Ruler")
  wait(2s)
  measure(tab, "outline", (182.0, 0.0), (132.0, 0.0))
  expect reading(tab, "outline") == "Ruler: 50.0 mm"
  expect_upright(tab, "outline")
}

test "the numbers are upright in every picture, whichever way the ruler points" {
  set_time_limit(120s)
  tab = open_with_ruler()
  for picture in ["cutaway", "screen", "outline"] {
    expect_upright(tab, picture)

    // This brings the far end to the zero, and then walks it round a square about that.
    length = if picture == "screen" { 26 } else { 5 }
    walk = [
      ("left", length),
      ("up", 3),
      ("left", 3),
      ("down", 6),
      ("right", 6),
      ("up", 6),
      ("left", 3),
    ]
    for (key, presses) in walk {
      for _ in 0..presses {
        tab.press_in(css("#{picture} svg"), key)
        expect_upright(tab, picture)
      }
    }
  }
}

fn widened(box: BoundingBox, by: F64) -> BoundingBox {
  BoundingBox {
    x: box.x - by,
    y: box.y - by,
    width: box.width + 2.0 * by,
    height: box.height + 2.0 * by,
  }
}

// These are in the order of the pictures.
const front_nails = "#cutaway .nail.front, .nails circle:first-child"

fn expect_nails_in_sight(tab: BrowserTab) {
  nails = tab.bounding_boxes(css(front_nails))
  blades = tab.bounding_boxes(css(".ruler > g"))
  labels = tab.bounding_boxes(css(".ruler .label"))
  expect nails.size == 3 and blades.size == 3 and labels.size == 3
  for i, nail in nails {
    expect not blades[i].overlaps(widened(nail, 0.5))

    // A label's halo isn't part of its box.
    expect not widened(labels[i], 2.5).overlaps(nail)
  }
}

test "the front nail is in sight on an overlap, and under a 14 mm sole" {
  set_time_limit(120s)
  tab = open_with_beam_on()
  tab.click("Ruler")
  tab.type("Sole thickness", "14")
  tab.type("Toe curl", "100")
  wait(2s)
  expect words(tab, ".ruler .label") == "Ruler: 12.0 mm | Ruler: 23.7 mm | Ruler: 12.0 mm"
  expect_nails_in_sight(tab)

  // There the nail's shadow lies within the bone's, so it has to be drawn later.
  overlapping = open_on_overlap()
  expect_nails_in_sight(overlapping)
  expect overlapping.count(css("#screen .bones ~ .nails")) == 1
}

test "a resting ruler leaves the front nail and the gap's figure in sight, and its label whole" {
  set_time_limit(120s)
  tab = open_with_beam_on()
  tab.resize(each(360, 1366), 2400)
  still_toes(tab)
  tab.click("Ruler")
  tab.click(each("Shop", "Foot", "Toes"))
  wait(2s)
  for setup in drawn_setups(8) {
    set_to(tab, setup)
    expect_nails_in_sight(tab)
    frames = tab.bounding_boxes(css("figure > svg"))
    figures = tab.bounding_boxes(css(":is(.gap, .gap-rays) .label"))
    blades = tab.bounding_boxes(css(".ruler rect"))
    for i, label in tab.bounding_boxes(css(".ruler .label")) {
      expect not label.overlaps(figures[i]) and not blades[i].overlaps(figures[i])
      expect frames[i].x <= label.x and label.x + label.width <= frames[i].x + frames[i].width
      expect frames[i].y <= label.y and label.y + label.height <= frames[i].y + frames[i].height
    }
  }
}
