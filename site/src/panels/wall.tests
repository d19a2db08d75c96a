import test_tabs { BrowserTab, css, wait }
import ../helpers { open_page, wall_total }

with test_tabs

fn tiles_styled(tab: BrowserTab, style: Str) -> Int { tab.count(css(".stain[style*='{style}']")) }

test "the wall turns only while the beam is on, and keeps its color after a reload" {
  set_time_limit(120s)
  tab = open_page()
  tab.type("Tube depth", "200")
  wait(3s)
  expect wall_total(tab) == "0.00" and tiles_styled(tab, "opacity: 0;") == 100

  // That's 50 pulses of 50 sparks.
  tab.click("Switch the beam on")
  wait(4950ms)
  tab.click("Switch the beam off")
  wait(3s)
  expect wall_total(tab) == "2.50"
  expect tiles_styled(tab, "opacity: 1;") == 2 and tiles_styled(tab, "opacity: 0.5;") == 1

  tab.reload()
  wait(1s)
  expect wall_total(tab) == "2.50" and tiles_styled(tab, "opacity: 0;") == 97
}

test "a nearer tube costs more, from the moment that it's moved" {
  tab = open_page()
  tab.type("Tube depth", "280")
  tab.click("Switch the beam on")
  wait(950ms)
  expect wall_total(tab) == "0.25" and tab.is_visible("Rising by 0.25 a second")
  tab.type("Tube depth", "160")
  wait(1s)
  expect wall_total(tab) == "1.03" and tab.is_visible("Rising by 0.78 a second")
}

test "a full wall takes a darker coat" {
  set_time_limit(120s)
  tab = open_page()
  tab.store(:local, "exposure", `{"sparks":103000}`)
  expect wall_total(tab) == "103.00" and tiles_styled(tab, "opacity: 1;") == 100
  expect tiles_styled(tab, "74%") == 97 and tiles_styled(tab, "64%") == 3
}
