// The last panel, which measures the fit with no rays at all.
import icons { Icon }
import ../pictures/pressing { Pressing }
import ../rules/day { Day }
import ../rules/fit { Verdict }
import ../rules/setup { Setup }
import ../rules/space { length_text }
import ../state/clerking
import ../state/fitting
import ./badge { Badge }
import ./tray

pub view Thumb() {
  verdict = fit.true_verdict(fitting.current)

  <section class="plaque" id="thumb">
    <button class="plain picture" aria-pressed={fitting.is_thumb_down} on.click={toggle()}>
      <Pressing/>
    </button>
    <div class="words">
      <h2>"Or you could use a thumb"</h2>
      <p>
        "Press on the end of the shoe and feel for the toe. A good fit leaves about a thumb’s width. "
        "No sole or tube can fool it, and it never turns a tile."
      </p>
      if clerking.today is some(day) { <p class="allowance">{allowance(day)}</p> }
      <button class="primary" on.click={toggle()}>
        <Icon name={icons.fingerprint_pattern}/>
        if fitting.is_thumb_down { "Lift your thumb" } else { "Press with your thumb" }
      </button>
      <div class="finding" role="status">
        if fitting.is_thumb_down {
          <p class="measure">"Room with her toes flat"</p>
          <p class="reading" id="reading">
            <b>{length_text(fit.room(fitting.current))}</b>
            <Badge verdict={verdict}/>
          </p>
          <p class="feeling">{knuckles(fitting.current)} {advice(verdict)}</p>
        } else if clerking.today?.thumb == :refused {
          <Refusal/>
        }
      </div>
    </div>
  </section>
}

// The press may have been well above its answer, or at the window's foot.
action toggle() {
  restart if running

  fitting.toggle_thumb()
  await next_draw()
  tray.bring_into_sight(if fitting.is_thumb_down { "reading" } else { "refusal" })
}

fn allowance(day: Day) -> Text {
  terms = if day.is_sold() {
    "After a sale, the thumb is free."
  } else if day.is_thumb_free() {
    "She’s covered, in every size."
  } else {
    "One covers a customer in every size."
  }

  "{day.thumbs_left().with_noun("thumb", "thumbs")} left today. {terms}"
}

view Refusal() {
  <p id="refusal">
    <b>"No more thumbs today. "</b>
    "The shop wants its machine used, and you’ve thumbed two customers already. "
    "Sell her a pair, and then you can press."
  </p>
}

fn knuckles(setup: Setup) -> Text {
  if setup.actual_curl() == 0 { return "Her toes are flat. " }
  room = fit.room(setup)
  laid_flat = if room < 0 {
    "need {length_text(-room)} more shoe"
  } else {
    "leave {length_text(room)}"
  }

  "Her toes are bunched, and the gap that you feel is {length_text(fit.real_gap(setup))}. "
    + "Laid flat, they’d {laid_flat}. "
}

table advice(verdict: Verdict) -> Str {
  :pinching => "“Ow,” she says. Fetch a bigger pair."
  :snug     => "They’d do today, and hurt by spring."
  :perfect  => "There it is: room to wiggle."
  :loose    => "She’d walk right out of them. Fetch a smaller pair."
}
