// Whatever happens to the storage, the stars that show are the ones that were won.
import random
import test_tabs { BrowserTab, css, wait }
import ../helpers { medals_after_a_moment, open_page, still_toes, win_by_thumb }
import ../rules/challenge { Challenge }

with test_tabs

test "a star that couldn't be saved is saved once there's room, or as the page closes" {
  tab = open_page()
  tab.set_storage_full(true)
  win_by_thumb(tab)
  tab.set_storage_full(false)
  if each(true, false) { wait(1s) } else { tab.close() }
  expect medals_after_a_moment(open_page()) == "1234★"
}

test "a tab that hasn't heard of a star doesn't take it away by saving its own" {
  tab = open_page()
  win_by_thumb(tab)
  tab.store(:local, "progress", `{"won":["lost_sale"]}`)
  expect medals_after_a_moment(tab) == "12★4★"
  tab.reload()
  expect medals_after_a_moment(tab) == "12★4★"
}

type Step = win(Challenge) | reload | fill_storage | free_storage | spoil(Text?)

const every_step: List<Step> = [
  :win(:perfect_lie), :win(:shadows_alone), :win(:lost_sale), :win(:honest_screen),
  :win(:rule_of_thumb), :reload, :reload, :fill_storage, :fill_storage, :free_storage,
  :free_storage, :spoil(`{"won":[]}`), :spoil("damaged"), :spoil(none),
]

// The size, and the tube's position and depth, that win with a 20 mm sole.
table answer(challenge: Challenge) -> (Int, Int, Int) {
  :perfect_lie   => (19, 130, 240)
  :shadows_alone => (19, 70, 160)
  :lost_sale     => (22, 260, 160)
  :honest_screen => (22, 238, 160)
  :rule_of_thumb => (22, 150, 240)
}

fn win(tab: BrowserTab, challenge: Challenge) {
  (size, along, depth) = answer(challenge)
  tab.click(css("[role=tab]", showing: challenge.title))
  tab.type("Sole thickness", "20")
  tab.type("Shoe size", "{size}")
  tab.type("Tube position", "{along}")
  tab.type("Tube depth", "{depth}")
  switch = css(if challenge == :rule_of_thumb { "#thumb .primary" } else { "#beam" })
  tab.click(switch)
  wait(700ms)
  tab.click(switch)
}

test "two tabs keep the stars that a plain model does, whatever befalls their storage" {
  set_time_limit(120s)
  var steps = copy every_step
  var dice = random.new(each(1, 2, 3, 4, 5))
  dice.shuffle(edit steps)

  tabs = [open_page(), open_page()]
  for tab in tabs { still_toes(tab) }
  var shown = [List<Challenge>(), List<Challenge>()], on_disk = List<Challenge>(), is_full = false
  for step in steps {
    which = dice.below(2)
    match step {
      :win(challenge) => {
        win(tabs[which], challenge)
        shown[which].push(challenge)
      }
      :reload => {
        tabs[which].reload()
        still_toes(tabs[which])
        shown[which] = on_disk
      }
      :fill_storage | :free_storage => {
        is_full = step == :fill_storage
        for tab in tabs { tab.set_storage_full(is_full) }
      }
      :spoil(text) => {
        tabs[which].store(:local, "progress", text)
        tabs[which].store(:unsent, "progress", text)
        on_disk = []
      }
    }

    // Given room and a second, everyone has every star.
    wait(1s)
    if not is_full {
      on_disk = Challenge.all.filter(it => shown[0].has(it) or shown[1].has(it))
      shown = [on_disk, on_disk]
    }

    for i, tab in tabs {
      expect tab.texts(css(".medal")).map(medal => medal == "★")
        == Challenge.all.map(it => shown[i].has(it))
    }
  }
}
