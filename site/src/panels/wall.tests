import test_tabs { BrowserTab, css, wait }
import ../helpers { look_and_switch_off, open_page, open_with_beam_on, wall_total }

with test_tabs

fn tiles_styled(tab: BrowserTab, style: Str) -> Int { tab.count(css(".stain[style*='{style}']")) }

test "the wall turns only while the beam is on, and keeps its color after a reload" {
  set_time_limit(120s)
  tab = open_page()
  tab.type("Tube depth", "200")
  wait(3s)
  expect wall_total(tab) == "0.00" and tiles_styled(tab, "opacity: 0;") == 100

  // That's 50 pulses of 50 sparks.
  tab.click("Switch the beam on")
  wait(4950ms)
  tab.click("Switch the beam off")
  wait(3s)
  expect wall_total(tab) == "2.50"
  expect tiles_styled(tab, "opacity: 1;") == 2 and tiles_styled(tab, "opacity: 0.5;") == 1

  tab.reload()
  wait(1s)
  expect wall_total(tab) == "2.50" and tiles_styled(tab, "opacity: 0;") == 97
}

test "a nearer tube costs more, from the moment that it's moved" {
  tab = open_page()
  tab.type("Tube depth", "280")
  tab.click("Switch the beam on")
  wait(950ms)
  expect wall_total(tab) == "0.25" and tab.is_visible("Rising by 0.25 a second")
  tab.type("Tube depth", "160")
  wait(1s)
  expect wall_total(tab) == "1.03" and tab.is_visible("Rising by 0.78 a second")
}

test "flicking the beam on and off isn't free" {
  tab = open_page()
  for _ in 0..3 {
    tab.click("Switch the beam on")
    tab.click("Switch the beam off")
  }

  expect wall_total(tab) == "0.10"
}

test "hiding the tab switches the beam off" {
  tab = open_with_beam_on()
  tab.hide()
  wait(1m)
  tab.show()
  expect wall_total(tab) == "0.03" and tab.is_visible("Switch the beam on")
}

test "two tabs that look at once add to one wall" {
  first = open_with_beam_on()
  wait(30ms)
  second = open_with_beam_on()
  wait(920ms)
  expect wall_total(first) == "0.68" and wall_total(second) == "0.68"
}

test "the count goes on when it can't be saved" {
  tab = open_with_beam_on()
  tab.set_storage_full(true)
  wait(950ms)
  expect wall_total(tab) == "0.34"
}

test "a full wall takes a darker coat" {
  set_time_limit(120s)
  tab = open_page()
  tab.store(:local, "exposure", `{"sparks":103000}`)
  expect wall_total(tab) == "103.00" and tiles_styled(tab, "opacity: 1;") == 100
  expect tiles_styled(tab, "74%") == 97 and tiles_styled(tab, "64%") == 3
}

test "the count doesn't fall when the saved one does" {
  tab = open_with_beam_on()
  wait(950ms)
  tab.store(:local, "exposure", each(`{"sparks":0}`, "damaged"))
  expect wall_total(tab) == "0.34"
  wait(1s)
  tab.reload()
  expect wall_total(tab) == "0.68"
}

test "a count that couldn't be saved is saved once there's room, with the beam off" {
  tab = open_page()
  look_and_switch_off(tab, 1s)
  tab.set_storage_full(true)
  look_and_switch_off(tab, 3s)
  wait(5s)
  expect wall_total(tab) == "1.36" and tab.stored(:local, "exposure") == `{"sparks":340}`
  tab.set_storage_full(false)
  wait(1s)
  expect tab.stored(:local, "exposure") == `{"sparks":1360}`
  tab.reload()
  expect wall_total(tab) == "1.36"
}

test "a saved count that's lowered, damaged or erased is put back, with the beam off" {
  tab = open_page()
  look_and_switch_off(tab, 3s)
  for spoiled in [some(`{"sparks":100}`), some("damaged"), none, some(`{"sparks":-1}`)] {
    tab.store(:local, "exposure", spoiled)
    expect wall_total(tab) == "1.02" and tab.stored(:local, "exposure") == `{"sparks":1020}`
  }

  tab.reload()
  expect wall_total(tab) == "1.02"
}

test "a saved count that's spoiled while the storage is full is put back later" {
  tab = open_page()
  look_and_switch_off(tab, 3s)
  tab.set_storage_full(true)
  tab.store(:local, "exposure", each(`{"sparks":100}`, "damaged"))
  tab.store(:local, "exposure", each(some(`{"sparks":100}`), some(`{"sparks":0}`), none))
  wait(3s)
  tab.set_storage_full(false)
  wait(1s)
  expect wall_total(tab) == "1.02" and tab.stored(:local, "exposure") == `{"sparks":1020}`
}

test "a reload just after the storage is freed loses nothing" {
  tab = open_page()
  tab.set_storage_full(true)
  look_and_switch_off(tab, 3s)
  tab.set_storage_full(false)
  tab.reload()
  expect wall_total(tab) == "1.02"
}

test "a lowered count that the page never heard of is put back in a second, or as it closes" {
  tab = open_page()
  look_and_switch_off(tab, 3s)
  if each(false, true) { tab.hide() }
  tab.store(:local, "exposure", `{"sparks":100}`, is_heard: false)
  if each(false, true) { wait(1s) } else { tab.close() }
  expect wall_total(open_page()) == "1.02"
}

test "a late save doesn't replace a higher count that another tab has saved" {
  tab = open_page()
  tab.set_storage_full(true)
  look_and_switch_off(tab, 1s)
  tab.set_storage_full(false)
  tab.store(:local, "exposure", `{"sparks":5000}`, is_heard: each(true, false))
  wait(1s)
  expect wall_total(tab) == "5.00" and tab.stored(:local, "exposure") == `{"sparks":5000}`
}

test "a look adds to a higher count that the page hasn't heard of" {
  tab = open_page()
  tab.store(:local, "exposure", `{"sparks":5000}`, is_heard: false)
  look_and_switch_off(tab, 1s)
  expect wall_total(tab) == "5.34"
}

test "the page says that it can't save, until it can" {
  notice = "couldn't be saved on this device"
  tab = open_page()
  tab.set_storage_full(true)
  look_and_switch_off(tab, 1s)
  expect tab.screen().contains(notice)
  tab.set_storage_full(false)
  wait(1s)
  expect not tab.screen().contains(notice)
}

test "the largest count that can be saved stays put, and breaks nothing" {
  tab = open_page()
  tab.store(:local, "exposure", `{"sparks":72057594037927900}`)
  look_and_switch_off(tab, 1s)
  tab.reload()
  expect wall_total(tab) == "72057594037927.93"
}
