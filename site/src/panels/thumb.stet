// The last panel, which measures the fit with no rays at all.
import icons { Icon }
import ../pictures/picture { from_side }
import ../pictures/side { ShodFoot }
import ../rules/day { Day }
import ../rules/fit { Verdict }
import ../rules/press
import ../rules/setup { Setup }
import ../rules/shoe
import ../rules/space { Point, length_text, mm }
import ../state/clerking
import ../state/fitting
import ./badge { Badge }
import ./tray

pub view Thumb() {
  verdict = fit.true_verdict(fitting.current)

  <section class="plaque" id="thumb">
    <button class="plain picture" aria-pressed={fitting.is_thumb_down} on.click={toggle()}>
      <Pressing/>
    </button>
    <div class="words">
      <h2>"Or you could use a thumb"</h2>
      <p>
        "Press on the end of the shoe and feel for the toe. A good fit leaves about a thumb’s width. "
        "No sole or tube can fool it, and it never turns a tile."
      </p>
      if clerking.today is some(day) { <p class="allowance">{allowance(day)}</p> }
      <button class="primary" on.click={toggle()}>
        <Icon name={icons.fingerprint_pattern}/>
        if fitting.is_thumb_down { "Lift your thumb" } else { "Press with your thumb" }
      </button>
      <div class="finding" role="status">
        if fitting.is_thumb_down {
          <p class="measure">"Room with her toes flat"</p>
          <p class="reading" id="reading">
            <b>{length_text(fit.room(fitting.current))}</b>
            <Badge verdict={verdict}/>
          </p>
          <p class="feeling">{knuckles(fitting.current)} {advice(verdict)}</p>
        } else if clerking.today?.thumb == :refused {
          <Refusal/>
        }
      </div>
    </div>
  </section>
}

// The press may have been well above its answer, or at the window's foot.
action toggle() {
  restart if running

  fitting.toggle_thumb()
  await next_draw()
  tray.bring_into_sight(if fitting.is_thumb_down { "reading" } else { "refusal" })
}

fn allowance(day: Day) -> Text {
  terms = if day.is_sold() {
    "After a sale, the thumb is free."
  } else if day.is_thumb_free() {
    "She’s covered, in every size."
  } else {
    "One covers a customer in every size."
  }

  "{day.thumbs_left().with_noun("thumb", "thumbs")} left today. {terms}"
}

view Refusal() {
  <p id="refusal">
    <b>"No more thumbs today. "</b>
    "The shop wants its machine used, and you’ve thumbed two customers already. "
    "Sell her a pair, and then you can press."
  </p>
}

fn knuckles(setup: Setup) -> Text {
  if setup.actual_curl() == 0 { return "Her toes are flat. " }
  room = fit.room(setup)
  laid_flat = if room < 0 {
    "need {length_text(-room)} more shoe"
  } else {
    "leave {length_text(room)}"
  }

  "Her toes are bunched, and the gap that you feel is {length_text(fit.real_gap(setup))}. "
    + "Laid flat, they’d {laid_flat}. "
}

table advice(verdict: Verdict) -> Str {
  :pinching => "“Ow,” she says. Fetch a bigger pair."
  :snug     => "They’d do today, and hurt by spring."
  :perfect  => "There it is: room to wiggle."
  :loose    => "She’d walk right out of them. Fetch a smaller pair."
}

view Pressing() {
  live cap = if fitting.is_thumb_down {
    press.dented_cap(fitting.current)
  } else {
    shoe.toe_cap(fitting.current)
  }

  live pressed = press.thumb_tip(fitting.current).raised(2 * mm)

  // Waiting over the middle of the gap would give the gap away.
  live hover_x = if clerking.is_covered {
    fitting.current.shoe_length() - press.thumb_width / 2
  } else {
    @pressed.x
  }

  live tip = if fitting.is_thumb_down {
    @pressed
  } else {
    Point { x: @hover_x, y: 0, z: fitting.current.insole() + 38 * mm }
  }

  <svg
    viewBox="85 {-fitting.current.sole - 98} 170 124"
    role="img"
    aria-label="A thumb over the end of the shoe"
  >
    <rect x="0" y="-150" width="340" height="150" fill="url(#pink-tiles)"/>
    <rect class="floor" x="0" width="340" height="80"/>
    <ShodFoot cap={@cap}/>
    <g class="hand" transform="translate({from_side(@tip).text()})"><Hand/></g>
  </svg>
}

// A fist with its thumb down, whose tip is at the origin.
view Hand() {
  <path
    class="skin inked"
    d="M-7.5,-9 C-7.5,3 7.5,3 7.5,-9 C7.5,-20 8,-28 12,-36 L10,-86 C-10,-90 -24,-86 -44,-90 L-52,-54 C-30,-48 -8,-44 -7.5,-9 Z"
  />
  for finger in reverse 0..4 {
    <rect
      class="skin inked"
      x={2 + finger}
      y={-47 - 13 * finger}
      width={38 - 3 * finger}
      height="14"
      rx="7"
    />
  }
  <path class="cuff inked" d="M-36,-98 L-46,-47 L-150,-62 V-140 Z M-52,-104 L-61,-49"/>
  <path class="crease" d="M-4,-20 q4,-1.5 8,0 M-4,-23 q4,-1.5 8,0"/>
  <path class="thumbnail" d="M-4.5,-12 q4.5,-3 9,0 v6 c0,5.5 -9,5.5 -9,0 Z"/>
}
