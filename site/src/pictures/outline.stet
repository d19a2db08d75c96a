// The foot and the shoe from above, at their true size.
import ../rules/fit
import ../rules/setup { Setup }
import ../rules/space { in_mm, length_text }
import ../state/clerking
import ../state/fitting
import ./parts { Bones, Footprint, Nails, Tiles, shoe_path }
import ./ray { Ray }
import ./stage { GapStripe, Stage }

pub view Outline() {
  <Stage
    picture={:outline}
    verdict={if clerking.is_covered { none } else { fit.true_verdict(fitting.current) }}
  >
    <Tiles id="pink-tiles" size={20.0} glaze="#fde6e7" grout="#fff"/>
    <rect x="-100" y="-60" width="440" height="160" fill="url(#pink-tiles)"/>
    <path class="upper" d={shoe_path(:outline, fitting.current)}/>
    if clerking.is_covered {
      <ClosedShoe/>
    } else {
      <path class="insole" d={shoe_path(:outline, fitting.current)}/>
      <Footprint picture={:outline}/>
      <Nails picture={:outline}/>
      <GapStripe picture={:outline} words={gap_words(fitting.current)}/>
      <Bones picture={:outline}/>
    }
    <Ray picture={:outline}/>
  </Stage>
}

// The leather, with her sock, the laces and the seam of the toe cap.
view ClosedShoe() {
  seam = in_mm(fitting.current.shoe_length()) - 46.0

  <g class="closed">
    <path class="leather" d={shoe_path(:outline, fitting.current)}/>
    <ellipse class="sock inked" cx="40" cy="10" rx="32" ry="20"/>
    <path class="laces" d="M80,2 l11,22 v-22 l11,24 v-24 M80,22 l11,-20 M91,24 l11,-22"/>
    <path class="seam" d="M{seam},-18 q-12,38 0,76"/>
  </g>
}

// Curling can open a wide gap in a shoe that pinches, which would be puzzling if it weren't said.
fn gap_words(setup: Setup) -> Text {
  curled = if setup.actual_curl() > 0 { ", toes curled" } else { "" }
  "Really {length_text(fit.real_gap(setup))}{curled}"
}
