import sim { always }
import test_tabs { BrowserTab, wait }
import ../helpers { open_page, open_with_beam_on, still_toes, wall_total }

with test_tabs

test "flicking the beam on and off isn't free" {
  tab = open_page()
  for _ in 0..3 {
    tab.click("Switch the beam on")
    tab.click("Switch the beam off")
  }

  expect wall_total(tab) == "0.10"
}

test "hiding the tab switches the beam off" {
  tab = open_with_beam_on()
  tab.hide()
  wait(1m)
  tab.show()
  expect wall_total(tab) == "0.03" and tab.is_visible("Switch the beam on")
}

test "the count doesn't fall, even for a moment, when a long look ends" {
  set_time_limit(120s)
  tab = open_page()
  still_toes(tab)
  tab.type("Tube depth", "160")
  tab.click("Switch the beam on")
  wait(129_950ms)
  expect wall_total(tab) == "101.40"
  always(
    () => wall_total(tab) == "101.40",
    () => {
      tab.click("Switch the beam off")
      wait(2s)
      tab.reload()
      wait(2s)
    },
  )
}

test "a page that's left alone for eleven minutes never switches its beam on" {
  set_time_limit(120s)
  tab = open_page()
  tab.set_frame_rate(1)
  wait(11m)
  expect tab.is_visible("Switch the beam on") and wall_total(tab) == "0.00"
}

fn hundredths(tab: BrowserTab) -> Int {
  wall_total(tab).replace(".", "").to_int() else panic("the wall shows no count")
}

// Everything that a visitor can do with the beam off, apart from switching it on.
fn potter_about(tab: BrowserTab) {
  for button in ["Switch the beam on", "Look inside the shoe"] {
    tab.hover(button)
    tab.focus(button)
  }

  for button in ["Ruler", "Shop", "Hint", "Press with your thumb", "Lift your thumb", "Ruler"] {
    tab.click(button)
  }

  for slider in ["Shoe size", "Sole thickness", "Tube position", "Tube depth", "Toe curl"] {
    for key in ["home", "end"] { tab.press_in(slider, key) }
  }

  tab.type("Bone to follow", "Cuboid")
  tab.hide()
  wait(1m)
  tab.show()
}

// Claims can't stop the count's own file from putting back an earlier copy of it. So this starts
// low and high, and stops the saves, which leaves a count that falls nothing to come back from.
test "however high the count, it never falls, and only a look lights the beam or raises it" {
  set_time_limit(120s)
  tab = open_page()
  still_toes(tab)
  sparks = each(0, 1 << 55)
  tab.store(:local, "exposure", "\{\"sparks\":{sparks}\}")
  tab.set_storage_full(true)
  for button in ["Switch the beam on", "Look inside the shoe"] {
    before = hundredths(tab)
    always(
      () => hundredths(tab) >= before,
      () => {
        tab.click(button)
        wait(5s)
      },
    )

    after = hundredths(tab)
    expect after > before >= sparks / 10
    always(
      () => hundredths(tab) == after,
      () => {
        if button == "Switch the beam on" { tab.click("Switch the beam off") } else { tab.hide() }
        tab.show()
        always(
          () => tab.is_visible("Switch the beam on"),
          () => {
            potter_about(tab)
            wait(1h)
          },
        )
      },
    )
  }
}
