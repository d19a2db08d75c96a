import random
import sim { always }
import test_tabs { BrowserTab, wait }
import ../helpers { open_page, still_toes, wall_total }

with test_tabs

type Which = first | second

table Spoiled | text: Str? {
  lowered     | `{"sparks":0}`
  damaged     | "damaged"
  erased      | none
}

type Step = look(Which) | reload(Which) | hide(Which) | fill_storage | free_storage | spoil(Spoiled)

const every_step: List<Step> = [
  :look(:first), :look(:second), :reload(:first), :reload(:second), :hide(:first), :hide(:second),
  :fill_storage, :free_storage, :spoil(:lowered), :spoil(:damaged), :spoil(:erased),
]

// A page is slow to open, so this takes a few long sessions in place of many generated ones.
test "two tabs keep the exposure that a plain model does, whatever befalls their storage" {
  set_time_limit(120s)
  var steps = every_step + every_step
  var shuffler = random.new(each(1, 2, 3, 4, 5, 6, 7, 8))
  shuffler.shuffle(edit steps)

  tabs = [open_page(), open_page()]
  for tab in tabs { tab.set_frame_rate(1) }
  var shown = [0, 0], on_disk = 0, is_full = false
  for step in steps {
    match step {
      :look(which) => {
        // That's one pulse, of five hundredths of a glimmer.
        tabs[Int(which)].type("Tube depth", "200")
        tabs[Int(which)].click("Switch the beam on")
        tabs[Int(which)].click("Switch the beam off")
        shown[Int(which)] += 5
      }
      :reload(which) => {
        tabs[Int(which)].reload()
        shown[Int(which)] = on_disk
      }
      :hide(which) => {
        tabs[Int(which)].hide()
        tabs[Int(which)].show()
      }
      :fill_storage | :free_storage => {
        is_full = step == :fill_storage
        for tab in tabs { tab.set_storage_full(is_full) }
      }
      :spoil(how) => {
        tabs[0].store(:local, "exposure", how.text)
        tabs[0].store(:unsent, "exposure", how.text)
        on_disk = 0
      }
    }

    // Given room and a second, everyone has the highest count.
    wait(1s)
    if not is_full {
      on_disk = max(shown[0], shown[1])
      shown = [on_disk, on_disk]
    }

    if on_disk > 0 {
      expect tabs[0].stored(:local, "exposure") == "\{\"sparks\":{on_disk * 10}\}"
    }

    for i, tab in tabs { expect wall_total(tab) == "0.{shown[i].zero_pad(2)}" }
  }
}

test "the count doesn't fall, even for a moment, when a long look ends" {
  set_time_limit(120s)
  tab = open_page()
  still_toes(tab)
  tab.type("Tube depth", "160")
  tab.click("Switch the beam on")
  wait(129_950ms)
  expect wall_total(tab) == "101.40"
  always(
    () => wall_total(tab) == "101.40",
    () => {
      tab.click("Switch the beam off")
      wait(2s)
      tab.reload()
      wait(2s)
    },
  )
}

test "a page that's left alone for eleven minutes never switches its beam on" {
  set_time_limit(120s)
  tab = open_page()
  tab.set_frame_rate(1)
  wait(11m)
  expect tab.is_visible("Switch the beam on") and wall_total(tab) == "0.00"
}

fn hundredths(tab: BrowserTab) -> Int {
  wall_total(tab).replace(".", "").to_int() else panic("the wall shows no count")
}

// Everything that a visitor can do with the beam off, apart from switching it on.
fn potter_about(tab: BrowserTab) {
  for button in ["Switch the beam on", "Look inside the shoe"] {
    tab.hover(button)
    tab.focus(button)
  }

  for button in ["Ruler", "Shop", "Hint", "Press with your thumb", "Lift your thumb", "Ruler"] {
    tab.click(button)
  }

  for slider in ["Shoe size", "Sole thickness", "Tube position", "Tube depth", "Toe curl"] {
    for key in ["home", "end"] { tab.press_in(slider, key) }
  }

  tab.type("Bone to follow", "Cuboid")
  tab.hide()
  wait(1m)
  tab.show()
}

// Claims can't stop the count's own file from putting back an earlier copy of it. So this starts
// low and high, and stops the saves, which leaves a count that falls nothing to come back from.
test "however high the count, it never falls, and only a look lights the beam or raises it" {
  set_time_limit(120s)
  tab = open_page()
  still_toes(tab)
  sparks = each(0, 1 << 55)
  tab.store(:local, "exposure", "\{\"sparks\":{sparks}\}")
  tab.set_storage_full(true)
  for button in ["Switch the beam on", "Look inside the shoe"] {
    before = hundredths(tab)
    always(
      () => hundredths(tab) >= before,
      () => {
        tab.click(button)
        wait(5s)
      },
    )

    after = hundredths(tab)
    expect after > before >= sparks / 10
    always(
      () => hundredths(tab) == after,
      () => {
        if button == "Switch the beam on" { tab.click("Switch the beam off") } else { tab.hide() }
        tab.show()
        always(
          () => tab.is_visible("Switch the beam on"),
          () => {
            potter_about(tab)
            wait(1h)
          },
        )
      },
    )
  }
}
