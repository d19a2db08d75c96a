import test_tabs { css, wait }
import ../helpers { open_with_beam_on, still_toes }

with test_tabs

test "every gap, and every figure for one, is whole in its picture at the sliders' ends" {
  set_time_limit(120s)
  tab = open_with_beam_on()
  tab.resize(each(375, 1280), 2400)
  still_toes(tab)
  tab.click("Ruler")
  tab.click(each("Foot", "Toes"))
  wait(2s)

  // The nearest tube and the thinnest sole throw the shadows farthest.
  tab.type("Tube depth", "160")
  tab.type("Sole thickness", "4")
  for (along, curl) in [("70", "0"), ("260", "100")] {
    tab.type("Tube position", along)
    tab.type("Toe curl", curl)
    for size in ["17", "25"] {
      tab.type("Shoe size", size)
      for picture in Picture.all {
        frame = tab.bounding_box(css("#{picture.name} svg"))
        marks = ":is(.gap rect, .gap-mark, :is(.gap, .gap-rays, .ruler) .label)"
        for box in tab.bounding_boxes(css("#{picture.name} {marks}")) {
          expect frame.x <= box.x
          expect box.x + box.width <= frame.x + frame.width
        }
      }
    }
  }
}
