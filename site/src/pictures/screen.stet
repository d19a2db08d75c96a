// The glowing screen, which shows only shadows, and those only while the beam is on.
import browser
import icons { Icon }
import ../panels/beam_button { BeamButton }
import ../rules/fit
import ../rules/optics { screen_back, screen_front }
import ../rules/space { in_mm, length_text }
import ../state/fitting
import ../state/machine
import ./parts { Bones, Footprint, Nails, Tiles, shoe_path }
import ./ray { Ray }
import ./stage { GapStripe, Stage }

pub view Screen() {
  <div class="viewer">
    <Stage
      picture={:screen}
      verdict={if machine.is_on { fit.screen_verdict(fitting.current) } else { none }}
    >
      <Tiles id="dark-tiles" size={20.0} glaze="#082622" grout="#0f342e"/>
      <rect x="-100" y="-60" width="480" height="180" fill="url(#dark-tiles)"/>
      if machine.is_on { <Shadows/> }
    </Stage>
    if not machine.is_on {
      <div class="dark-screen">
        <BeamButton class="look" on.click={focus_switch()}>
          <Icon name={icons.zap}/>"Look inside the shoe"
        </BeamButton>
        <p>"The screen is dark until the beam is on. Every look has a price."</p>
      </div>
    }
  </div>
}

// The screen's button is about to go, so the focus moves to the one that turns the beam off again.
// `Window.focus` would scroll to that, and away from the screen.
fn focus_switch() { document.element("button#beam").focus(prevent_scroll: true) }

view Shadows() {
  <clipPath id="glass">
    <rect x={in_mm(screen_back)} y="-60" width={in_mm(screen_front - screen_back)} height="180"/>
  </clipPath>
  <g class="shadows" clip-path="url(#glass)">
    <radialGradient id="phosphor">
      <stop offset="0" stop-color="#b8ffcf"/>
      <stop offset="0.5" stop-color="#6fe9a4" stop-opacity="0.92"/>
      <stop offset="1" stop-color="#1d9a6c" stop-opacity="0.1"/>
    </radialGradient>
    <ellipse cx="125" cy="24" rx="270" ry="125" fill="url(#phosphor)"/>
    <path class="sole" d={shoe_path(:screen, fitting.current)}/>
    <Footprint picture={:screen}/>
    <Bones picture={:screen}/>

    // A nail is denser than bone, so its shadow shows even where the two overlap.
    <Nails picture={:screen}/>
    <GapStripe
      picture={:screen}
      words="Looks like {length_text(fit.apparent_gap(fitting.current))}"
    />
    <Ray picture={:screen}/>
  </g>
}
