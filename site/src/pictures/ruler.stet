// A millimeter ruler, drawn at the picture's own scale.
import ../rules/optics { screen_height }
import ../rules/space { in_mm, length_text, mm }
import ../state/viewing
import ./picture { Picture }
import ./shapes { Spot }
import ./span { Span }
import ./stage { Label, clear_of_sides }

// How the ruler lies against the line that it measures. `side` is 1 if it hangs below that line,
// and −1 if it stands above it. The other two are in millimeters.
data Stance { side: F64, standoff: F64, jaw: F64 }

// At rest it keeps clear of the front nail. From the side, that's at least 8 mm under the gap. From
// above, it's at one end of the gap, and its shadow's radius is under 2 mm.
fn stance_in(picture: Picture, is_resting: Bool) -> Stance {
  jaw = 9.0 * viewing.pixel(picture)
  if not is_resting { return Stance { side: 1.0, standoff: 0.0, jaw } }
  if picture == :cutaway {
    return Stance { side: -1.0, standoff: 0.0, jaw: min(jaw, 5.0) }
  }

  Stance { side: 1.0, standoff: jaw + 3.0, jaw }
}

pub view Ruler(picture: Picture, span: Span, is_resting: Bool) {
  pixel = viewing.pixel(picture)
  angle = span.from.angle_to(span.to)
  measured = span.from.distance_to(span.to)
  length = max(30, (span.length() / mm / 10 + 1) * 10)
  (tick, numbered) = spacing(pixel)
  stance = stance_in(picture, is_resting)

  // A ruler that runs backward is turned over, which keeps its side, and its numbers upright.
  heading = span.heading()
  overlap = if is_resting and heading < 0.0 { " overlap" } else { "" }

  <g class="ruler">
    <g transform="translate({span.from.text()}) rotate({angle.to_degrees().to_fixed(1)})">
      <g transform="scale(1 {heading * stance.side}) translate(0 {stance.standoff})">
        <rect
          x={-7.0 * pixel}
          width={F64(length) + 17.0 * pixel}
          height={24.0 * pixel}
          rx={2.0 * pixel}
        />
        <path class="ticks" d={ticks(length, tick, pixel)}/>
        for at in 0..=length by numbered {
          <text
            transform="translate({at} {16.6 * pixel}) scale({heading * pixel} {stance.side * pixel})"
            y="3.4"
          >
            "{at}"
          </text>
        }
        <path class="jaws" d="M0,{-stance.jaw} V0 H{measured.to_fixed(1)} V{-stance.jaw}"/>
      </g>
    </g>
    <Label
      picture={picture}
      at={reading_spot(picture, span, stance)}
      words="Ruler: {length_text(span.length())}{overlap}"
    />
  </g>
}

// The millimeters between ticks, and between numbers, that leave them room to be read.
fn spacing(pixel: F64) -> (Int, Int) {
  if pixel < 0.45 { return (1, 10) }
  if pixel < 0.7 { return (5, 10) }
  if pixel < 1.3 { (5, 20) } else { (10, 100) }
}

fn ticks(length: Int, step: Int, pixel: F64) -> Text {
  var path = ""
  for at in 0..=length by step {
    height = if at % 10 == 0 { 10.0 } else if at % 5 == 0 { 7.0 } else { 4.0 }
    path.add("M{at},0 v{(height * pixel).to_fixed(2)} ")
  }

  path
}

// The reading goes beside the ruler, but stays in view when the ruler doesn't.
fn reading_spot(picture: Picture, span: Span, stance: Stance) -> Spot {
  (frame, pixel) = (viewing.frame(picture), viewing.pixel(picture))
  angle = span.from.angle_to(span.to)
  middle = span.from.step(angle, span.from.distance_to(span.to) / 2.0)
  outward = span.heading() * stance.side
  x = middle.x - outward * 80.0 * pixel * angle.sin()
  var y = middle.y + outward * (stance.standoff + 36.0 * pixel) * angle.cos() + 5.0 * pixel

  // From across the shop there's no room above a standing ruler, so it goes under the shoe.
  if stance.side < 0.0 and y < in_mm(-screen_height) { y = 20.0 * pixel }
  Spot {
    x: clear_of_sides(picture, x),
    y: y.clamp(frame.top + 18.0 * pixel, frame.top + frame.height - 8.0 * pixel),
  }
}
