// A millimeter ruler, drawn at the picture's own scale.
import ../rules/space { length_text, mm }
import ../state/viewing
import ./picture { Picture }
import ./shapes { Spot }
import ./span { Span }
import ./stage { Label, clear_of_sides }

pub view Ruler(picture: Picture, span: Span, is_resting: Bool) {
  pixel = viewing.pixel(picture)
  angle = span.from.angle_to(span.to)
  measured = span.from.distance_to(span.to)
  length = max(30, (span.length() / mm / 10 + 1) * 10)
  (tick, numbered) = spacing(pixel)
  overlap = if is_resting and span.heading() < 0.0 { " overlap" } else { "" }

  // A ruler that runs backward is turned over, so that it still hangs down with its numbers
  // upright.
  heading = span.heading()

  <g class="ruler">
    <g transform="translate({span.from.text()}) rotate({angle.to_degrees().to_fixed(1)})">
      <g transform="scale(1 {heading})">
        <rect
          x={-7.0 * pixel}
          width={F64(length) + 17.0 * pixel}
          height={24.0 * pixel}
          rx={2.0 * pixel}
        />
        <path class="ticks" d={ticks(length, tick, pixel)}/>
        for at in 0..=length by numbered {
          <text transform="translate({at} {16.6 * pixel}) scale({heading * pixel} {pixel})" y="3.4">
            "{at}"
          </text>
        }
        <path class="jaws" d="M0,{-9.0 * pixel} V0 H{measured.to_fixed(1)} V{-9.0 * pixel}"/>
      </g>
    </g>
    <Label
      picture={picture}
      at={reading_spot(picture, span)}
      words="Ruler: {length_text(span.length())}{overlap}"
    />
  </g>
}

// The millimeters between ticks, and between numbers, that leave them room to be read.
fn spacing(pixel: F64) -> (Int, Int) {
  if pixel < 0.45 { return (1, 10) }
  if pixel < 0.7 { return (5, 10) }
  if pixel < 1.3 { (5, 20) } else { (10, 100) }
}

fn ticks(length: Int, step: Int, pixel: F64) -> Text {
  var path = ""
  for at in 0..=length by step {
    height = if at % 10 == 0 { 10.0 } else if at % 5 == 0 { 7.0 } else { 4.0 }
    path.add("M{at},0 v{(height * pixel).to_fixed(2)} ")
  }

  path
}

// The reading goes beside the ruler, but stays in view when the ruler doesn't.
fn reading_spot(picture: Picture, span: Span) -> Spot {
  (frame, pixel) = (viewing.frame(picture), viewing.pixel(picture))
  angle = span.from.angle_to(span.to)
  middle = span.from.step(angle, span.from.distance_to(span.to) / 2.0)
  x = middle.x - 80.0 * pixel * angle.sin() * span.heading()
  y = middle.y + (36.0 * angle.cos() * span.heading() + 5.0) * pixel
  Spot {
    x: clear_of_sides(picture, x),
    y: y.clamp(frame.top + 18.0 * pixel, frame.top + frame.height - 8.0 * pixel),
  }
}
