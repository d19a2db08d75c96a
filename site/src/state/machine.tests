import random
import test_tabs { wait }
import ../helpers { open_shop, words }

with test_tabs

type Which = first | second

table Spoiled | text: Str? {
  lowered     | `{"sparks":0}`
  damaged     | "damaged"
  erased      | none
}

type Step = look(Which) | reload(Which) | hide(Which) | fill_storage | free_storage | spoil(Spoiled)

const every_step: List<Step> = [
  :look(:first), :look(:second), :reload(:first), :reload(:second), :hide(:first), :hide(:second),
  :fill_storage, :free_storage, :spoil(:lowered), :spoil(:damaged), :spoil(:erased),
]

// A page is slow to open, so this takes a few long sessions in place of many generated ones.
test "two tabs keep the exposure that a plain model does, whatever befalls their storage" {
  set_time_limit(120s)
  var steps = every_step + every_step
  var shuffler = random.new(each(1, 2, 3, 4, 5, 6, 7, 8))
  shuffler.shuffle(edit steps)

  tabs = [open_shop(), open_shop()]
  for tab in tabs { tab.set_frame_rate(1) }
  var shown = [0, 0], on_disk = 0, is_full = false
  for step in steps {
    match step {
      :look(which) => {
        // That's one pulse, of five hundredths of a glimmer.
        tabs[Int(which)].type("Tube depth", "200")
        tabs[Int(which)].click("Switch the beam on")
        tabs[Int(which)].click("Switch the beam off")
        shown[Int(which)] += 5
      }
      :reload(which) => {
        tabs[Int(which)].reload()
        shown[Int(which)] = on_disk
      }
      :hide(which) => {
        tabs[Int(which)].hide()
        tabs[Int(which)].show()
      }
      :fill_storage | :free_storage => {
        is_full = step == :fill_storage
        for tab in tabs { tab.set_storage_full(is_full) }
      }
      :spoil(how) => {
        tabs[0].store(:local, "exposure", how.text)
        tabs[0].store(:unsent, "exposure", how.text)
        on_disk = 0
      }
    }

    // Given room and a second, everyone has the highest count.
    wait(1s)
    if not is_full {
      on_disk = max(shown[0], shown[1])
      shown = [on_disk, on_disk]
    }

    if on_disk > 0 {
      expect tabs[0].stored(:local, "exposure") == "\{\"sparks\":{on_disk * 10}\}"
    }

    for i, tab in tabs {
      expect words(tab, "#wall .total b") == "0.{shown[i].zero_pad(2)}"
    }
  }
}
