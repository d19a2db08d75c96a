// Builds the gap on the screen up from the shoe's real room, one cause at a time.
import ../rules/fit { least_perfect, most_perfect }
import ../rules/setup { Setup }
import ../rules/space { length_text, mm }
import ../state/clerking
import ../state/fitting
import ../state/machine

table Cause   | title: Str {
  room        | "Room in the shoe"
  curl        | "Curled toes"
  real        | "The real gap"
  flesh       | "Invisible flesh"
  enlargement | "Enlargement"
  low_nails   | "Low nails"
  apparent    | "The gap on the screen"
}

fn note_on(cause: Cause) -> Text {
  match cause {
    :room if clerking.is_covered => "Its length, less that of her foot."
    :room => "Its length, less the {fitting.current.foot} mm of her foot."
    :curl => "Scrunching them draws the tips back."
    :flesh => "The screen shows the bone, and not its cushion."
    :enlargement => "Every shadow is bigger than the thing that casts it."
    :low_nails => "Being nearer the tube, they spread farther than bone."
    :real | :apparent => ""
  }
}

fn Cause.needs_beam(self) -> Bool { self is not :room | :curl | :real }

fn Cause.is_total(self) -> Bool { self is :room | :real | :apparent }

data Bar { key cause: Cause, from: Int, to: Int }

// A total starts from zero, and any other bar from the end of the one before it.
fn bars_of(setup: Setup) -> List<Bar> {
  illusion = fit.illusion(setup)
  var bars = List<Bar>(), reached = 0
  for cause in Cause.all {
    length = match cause {
      :room => fit.room(setup)
      :curl => illusion.curl
      :real => fit.real_gap(setup)
      :flesh => illusion.flesh
      :enlargement => illusion.enlargement
      :low_nails => illusion.low_nails
      :apparent => fit.apparent_gap(setup)
    }

    from = if cause.is_total() { 0 } else { reached }
    reached = from + length
    bars.push(Bar { cause, from, to: reached })
  }

  bars
}

fn Bar.figure(self) -> Text {
  sign = if @cause.is_total() or @to < @from { "" } else { "+" }
  sign + length_text(@to - @from)
}

// Before a sale the bars are empty, so that not even the axis tells of them.
live rows = if clerking.is_covered {
  Cause.all.map(cause => Bar { cause, from: 0, to: 0 })
} else {
  bars_of(fitting.current)
}

live shows_all = machine.is_on or clerking.is_sold

// The axis holds still for ordinary gaps, and stretches for wild ones.
live axis_start = min(-7 * mm, @rows.map(bar => bar.to).min() else 0)
live axis_end = max(32 * mm, @rows.map(bar => bar.to).max() else 0)

pub view Ledger() {
  <section class="plaque" id="ledger">
    <h2>"Where does the room come from?"</h2>
    <p>
      "The clerk judges from the big toe’s bone to the nail in front of it, and calls "
      <mark>"{least_perfect / mm} to {most_perfect / mm} mm"</mark>
      " a perfect fit. "
      if clerking.is_covered {
        "Sell her a pair to see what the machine added."
      } else if @shows_all {
        "Only the first bar is room that she can grow into."
      } else {
        "Switch the beam on to see what the machine adds."
      }
    </p>
    <ol>
      for bar in @rows { <Row bar={bar}/> }
    </ol>
  </section>
}

view Row(bar: Bar) {
  is_known = not clerking.is_covered and (@shows_all or not bar.cause.needs_beam())

  <li class="cause-{bar.cause.name}">
    <div><span class="title">{bar.cause.title}</span><small>{note_on(bar.cause)}</small></div>
    <svg
      viewBox="{@axis_start} 0 {@axis_end - @axis_start} 10"
      preserveAspectRatio="none"
      aria-hidden="true"
    >
      <rect class="perfect" x={least_perfect} width={most_perfect - least_perfect} height="10"/>
      if is_known {
        <rect
          class="bar"
          x={min(bar.from, bar.to)}
          y="2.5"
          width={(bar.to - bar.from).abs()}
          height="5"
        />
      }
      <path class="inked" d="M0,0 V10"/>
    </svg>
    <b>
      if is_known { {bar.figure()} } else { "?" }
    </b>
  </li>
}
