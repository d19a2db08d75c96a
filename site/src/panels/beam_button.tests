import test_tabs { css, wait }
import ../helpers { open_with_still_toes, scroll_to, scrolled }

with test_tabs

const panels = "#wall, #counter, figure, #tools, #ledger, #thumb"

test "neither button moves the page or its panels, in any window and from anywhere on the page" {
  set_time_limit(120s)
  (width, height) = each((320, 568), (430, 930), (844, 390), (768, 1024), (1200, 450), (1366, 768))
  tab = open_with_still_toes(width, height)
  for _ in 0..2 {
    for top in [0.0, 150.0, 700.0, 10_000.0] {
      scroll_to(tab, top)
      (was_at, boxes) = (scrolled(tab), tab.bounding_boxes(css(panels)))
      for button in ["Look inside the shoe", "Switch the beam on"] {
        // A click would scroll the page first, as a finger doesn't.
        tab.fire_event(button, "click")
        wait(200ms)
        expect scrolled(tab) == was_at and tab.bounding_boxes(css(panels)) == boxes
        tab.fire_event("Switch the beam off", "click")
      }
    }

    tab.click(css("#door"))
  }
}
