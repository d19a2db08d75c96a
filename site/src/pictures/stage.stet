// The frame that each of the three pictures is drawn in, with its title and its gap.
import ../panels/badge { Badge }
import ../rules/fit { Verdict }
import ../state/fitting
import ../state/measuring
import ../state/viewing
import ./picture { Picture }
import ./ruler { Ruler }
import ./shapes { Spot }

pub view Stage(picture: Picture, verdict: Verdict? = none, children: view()) {
  <figure class="plaque stage-{picture.name}" id={picture.name}>
    <figcaption>
      <h2>{picture.title}</h2>
      if verdict is some(given) { <Badge verdict={given}/> }
    </figcaption>
    <svg
      viewBox={viewing.frame(picture).view_box()}
      role="img"
      aria-label={picture.title}
      class.measuring={measuring.can_measure(picture)}
      tabindex={if measuring.can_measure(picture) { 0 } else { none }}
      on.keydown={measuring.nudge(picture, event)}
      on.pointerdown={measuring.press(picture, event)}
      on.pointermove={measuring.move(event)}
      on.pointerup={measuring.release(event)}
      on.pointercancel={measuring.cancel(event)}
    >
      children()
      if measuring.can_measure(picture) {
        <Ruler
          picture={picture}
          span={measuring.span_in(picture)}
          is_resting={measuring.is_resting(picture)}
        />
      }
    </svg>
  </figure>
}

// Words that stay the same size at any zoom.
pub view Label(picture: Picture, at: Spot, words: Str) {
  scale = viewing.pixel(picture)

  <text class="label" transform="translate({at.text()}) scale({scale})">{words}</text>
}

// Moves a figure's middle in from the picture's sides, far enough for a phone's larger type.
pub fn clear_of_sides(picture: Picture, x: F64) -> F64 {
  (frame, margin) = (viewing.frame(picture), 92.0 * viewing.pixel(picture))
  x.clamp(frame.left + margin, frame.left + frame.width - margin)
}

// A stripe down a picture from above, which is as wide as the gap.
pub view GapStripe(picture: Picture, words: Str) {
  frame = viewing.frame(picture)
  pixel = viewing.pixel(picture)
  (back, front) = picture.gap(fitting.current)
  top = frame.top + 24.0 * pixel

  <g class="gap">
    <rect
      x={min(back.x, front.x)}
      y={top}
      width={back.distance_to(front).to_fixed(1)}
      height={8.0 - top}
    />
    <path d="M{back.x},8 V{top} H{front.x} V8"/>
    <Label
      picture={picture}
      at={Spot { x: clear_of_sides(picture, (back.x + front.x) / 2.0), y: top - 6.0 * pixel }}
      words={words}
    />
  </g>
}
