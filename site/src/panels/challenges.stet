// The challenge that's being tried, and those that have been won.
import icons { Icon }
import widgets/tabs
import ../rules/challenge { Challenge }
import ../state/clerking
import ../state/fitting
import ../state/machine
import ../state/stars

var current = Challenge.perfect_lie

live is_met =
  not clerking.is_open and @current.is_met(fitting.current, machine.beam(), fitting.is_thumb_down)

live next = Challenge.all.first_where(it => not is_won(it))

fn is_won(which: Challenge) -> Bool { stars.earned.has(which) }

// The answer has to be held for a moment, so that sweeping a slider past it doesn't count.
task award {
  run while @is_met and not is_won(@current)
  restart on @current

  await sleep(600ms)
  stars.give(@current)
}

pub view Challenges() {
  <section class="plaque" class.won={is_won(@current)} id="challenge" aria-label="Challenges">
    <tabs.Tabs
      id="challenges"
      aria-label="Challenges"
      items={Challenge.all}
      selected={@current}
      on.select={@current = value}
    >
      view label(which) {
        <span class="medal" class.earned={is_won(which)} aria-hidden="true">
          if is_won(which) { "★" } else { "{Int(which) + 1}" }
        </span>
        <span class="sr-only">
          {which.title} if is_won(which) { ", won" }
        </span>
      }
    </tabs.Tabs>
    <tabs.Panel id="challenges"><Brief key={@current}/></tabs.Panel>
  </section>
}

view Brief() {
  var shows_hint = false

  <div class="brief">
    <div>
      <p class="goal"><b>"{@current.title}. "</b>{@current.goal}</p>
      <p class="aside" role="status">
        if is_won(@current) { {@current.lesson()} } else if @shows_hint { {@current.hint()} }
      </p>
    </div>
    if not is_won(@current) {
      <button aria-pressed={@shows_hint} on.click={@shows_hint = not @shows_hint}>
        <Icon name={icons.lightbulb}/>"Hint"
      </button>
    } else if @next is some(next) {
      <button class="primary" on.click={@current = next}>
        "Next"<Icon name={icons.arrow_right}/>
      </button>
    } else {
      <b class="all-won">"All five won!"</b>
    }
  </div>
}
