import random
import test_tabs { TabStorageArea, open_blank_tab, wait }
import ../helpers { look_and_switch_off, open_page, open_with_beam_on, wall_total, words }

with test_tabs

test "two tabs that look at once add to one wall" {
  first = open_with_beam_on()
  wait(30ms)
  second = open_with_beam_on()
  wait(920ms)
  expect wall_total(first) == "0.68" and wall_total(second) == "0.68"
}

test "the count goes on when it can't be saved" {
  tab = open_with_beam_on()
  tab.set_storage_full(true)
  wait(950ms)
  expect wall_total(tab) == "0.34"
}

test "the count doesn't fall when the saved one does" {
  tab = open_with_beam_on()
  wait(950ms)
  tab.store(:local, "exposure", each(`{"sparks":0}`, "damaged"))
  expect wall_total(tab) == "0.34"
  wait(1s)
  tab.reload()
  expect wall_total(tab) == "0.68"
}

test "a count that couldn't be saved is saved once there's room, with the beam off" {
  tab = open_page()
  look_and_switch_off(tab, 1s)
  tab.set_storage_full(true)
  look_and_switch_off(tab, 3s)
  wait(5s)
  expect wall_total(tab) == "1.36" and tab.stored(:local, "exposure") == `{"sparks":340}`
  tab.set_storage_full(false)
  wait(1s)
  expect tab.stored(:local, "exposure") == `{"sparks":1360}`
  tab.reload()
  expect wall_total(tab) == "1.36"
}

test "a saved count that's lowered, damaged or erased is put back, with the beam off" {
  tab = open_page()
  look_and_switch_off(tab, 3s)
  for spoiled in [some(`{"sparks":100}`), some("damaged"), none, some(`{"sparks":-1}`)] {
    tab.store(:local, "exposure", spoiled)
    expect wall_total(tab) == "1.02" and tab.stored(:local, "exposure") == `{"sparks":1020}`
  }

  tab.reload()
  expect wall_total(tab) == "1.02"
}

test "a saved count that's spoiled while the storage is full is put back later" {
  tab = open_page()
  look_and_switch_off(tab, 3s)
  tab.set_storage_full(true)
  tab.store(:local, "exposure", each(`{"sparks":100}`, "damaged"))
  tab.store(:local, "exposure", each(some(`{"sparks":100}`), some(`{"sparks":0}`), none))
  wait(3s)
  tab.set_storage_full(false)
  wait(1s)
  expect wall_total(tab) == "1.02" and tab.stored(:local, "exposure") == `{"sparks":1020}`
}

test "a reload just after the storage is freed loses nothing" {
  tab = open_page()
  tab.set_storage_full(true)
  look_and_switch_off(tab, 3s)
  tab.set_storage_full(false)
  tab.reload()
  expect wall_total(tab) == "1.02"
}

test "a lowered count that the page never heard of is put back in a second, or as it closes" {
  tab = open_page()
  look_and_switch_off(tab, 3s)
  if each(false, true) { tab.hide() }
  tab.store(:local, "exposure", `{"sparks":100}`, is_heard: false)
  if each(false, true) { wait(1s) } else { tab.close() }
  expect wall_total(open_page()) == "1.02"
}

test "a late save doesn't replace a higher count that another tab has saved" {
  tab = open_page()
  tab.set_storage_full(true)
  look_and_switch_off(tab, 1s)
  tab.set_storage_full(false)
  tab.store(:local, "exposure", `{"sparks":5000}`, is_heard: each(true, false))
  wait(1s)
  expect wall_total(tab) == "5.00" and tab.stored(:local, "exposure") == `{"sparks":5000}`
}

test "a look adds to a higher count that the page hasn't heard of" {
  tab = open_page()
  tab.store(:local, "exposure", `{"sparks":5000}`, is_heard: false)
  look_and_switch_off(tab, 1s)
  expect wall_total(tab) == "5.34"
}

test "the page says that it can't save, until it can" {
  notice = "couldn't be saved on this device"
  tab = open_page()
  tab.set_storage_full(true)
  look_and_switch_off(tab, 1s)
  expect tab.screen().contains(notice)
  tab.set_storage_full(false)
  wait(1s)
  expect not tab.screen().contains(notice)
}

test "the largest count that can be saved stays put, and breaks nothing" {
  tab = open_page()
  tab.store(:local, "exposure", `{"sparks":72057594037927900}`)
  look_and_switch_off(tab, 1s)
  tab.reload()
  expect wall_total(tab) == "72057594037927.93"
}

type Which = first | second

table Spoiled | text: Str? {
  lowered     | `{"sparks":0}`
  damaged     | "damaged"
  erased      | none
}

type Step = look(Which) | reload(Which) | hide(Which) | fill_storage | free_storage | spoil(Spoiled)

const every_step: List<Step> = [
  :look(:first), :look(:second), :reload(:first), :reload(:second), :hide(:first), :hide(:second),
  :fill_storage, :free_storage, :spoil(:lowered), :spoil(:damaged), :spoil(:erased),
]

// A page is slow to open, so this takes a few long sessions in place of many generated ones.
test "two tabs keep the exposure that a plain model does, whatever befalls their storage" {
  set_time_limit(120s)
  var steps = every_step + every_step
  var shuffler = random.new(each(1, 2, 3, 4, 5, 6, 7, 8))
  shuffler.shuffle(edit steps)

  tabs = [open_page(), open_page()]
  for tab in tabs { tab.set_frame_rate(1) }
  var shown = [0, 0], on_disk = 0, is_full = false
  for step in steps {
    match step {
      :look(which) => {
        // That's one pulse, of five hundredths of a glimmer.
        tabs[Int(which)].type("Tube depth", "200")
        tabs[Int(which)].click("Switch the beam on")
        tabs[Int(which)].click("Switch the beam off")
        shown[Int(which)] += 5
      }
      :reload(which) => {
        tabs[Int(which)].reload()
        shown[Int(which)] = on_disk
      }
      :hide(which) => {
        tabs[Int(which)].hide()
        tabs[Int(which)].show()
      }
      :fill_storage | :free_storage => {
        is_full = step == :fill_storage
        for tab in tabs { tab.set_storage_full(is_full) }
      }
      :spoil(how) => {
        tabs[0].store(:local, "exposure", how.text)
        tabs[0].store(:unsent, "exposure", how.text)
        on_disk = 0
      }
    }

    // Given room and a second, everyone has the highest count.
    wait(1s)
    if not is_full {
      on_disk = max(shown[0], shown[1])
      shown = [on_disk, on_disk]
    }

    if on_disk > 0 {
      expect tabs[0].stored(:local, "exposure") == "\{\"sparks\":{on_disk * 10}\}"
    }

    for i, tab in tabs { expect wall_total(tab) == "0.{shown[i].zero_pad(2)}" }
  }
}

// Only :unsent outlasts a browser that's killed, as test/killed_browser.py shows.
test "all that's saved is in two areas, and comes back if either is found spoiled" {
  set_time_limit(120s)
  tab = open_page()
  tab.type("Tube position", "130")
  tab.type("Sole thickness", "20")
  tab.click("Switch the beam on")
  wait(950ms)
  keys = tab.stored_keys(:local)
  texts = keys.map(key => tab.stored(:local, key))

  // With its storage full, this page can't put anything back before it goes.
  tab.set_storage_full(true)
  (spoiled, text) = (each(TabStorageArea.local, :unsent), each(some("damaged"), none))
  for key in keys { tab.store(spoiled, key, text) }
  tab.close()

  next = open_blank_tab()
  next.set_storage_full(false)
  next.visit("/")
  expect words(next, "#wall .total b, .medal.earned") == "0.34 | ★"
  for area in [TabStorageArea.local, :unsent] {
    expect keys.map(key => next.stored(area, key)) == texts
  }
}
