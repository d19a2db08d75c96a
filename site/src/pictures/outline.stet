// The foot and the shoe from above, at their true size.
import ../rules/fit
import ../rules/setup { Setup }
import ../rules/space { length_text }
import ../state/fitting
import ./parts { Bones, Footprint, Nails, Tiles, shoe_path }
import ./ray { Ray }
import ./stage { GapStripe, Stage }

pub view Outline() {
  <Stage picture={:outline} verdict={fit.true_verdict(fitting.current)}>
    <Tiles id="pink-tiles" size={20.0} glaze="#fde6e7" grout="#fff"/>
    <rect x="-100" y="-60" width="440" height="160" fill="url(#pink-tiles)"/>
    <path class="upper" d={shoe_path(:outline, fitting.current)}/>
    <path class="insole" d={shoe_path(:outline, fitting.current)}/>
    <Footprint picture={:outline}/>
    <Nails picture={:outline}/>
    <GapStripe picture={:outline} words={gap_words(fitting.current)}/>
    <Bones picture={:outline}/>
    <Ray picture={:outline}/>
  </Stage>
}

// Curling can open a wide gap in a shoe that pinches, which would be puzzling if it weren't said.
fn gap_words(setup: Setup) -> Text {
  curled = if setup.actual_curl() > 0 { ", toes curled" } else { "" }
  "Really {length_text(fit.real_gap(setup))}{curled}"
}
