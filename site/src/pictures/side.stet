// The foot in its shoe, seen from the side. The shoe is cut open, unless it's still to be sold.
import ../rules/anatomy
import ../rules/setup { FootLength }
import ../rules/shoe
import ../rules/space { Point, in_mm, mm }
import ../state/clerking
import ../state/fitting
import ./parts { ToeFlesh }
import ./picture { Picture, from_side }
import ./shapes { line_through }

// `cap` is the leather over the toes.
pub view ShodFoot(cap: List<Point>) {
  sole = fitting.current.sole
  length = in_mm(fitting.current.shoe_length())
  upper =
    line_through(cap.map(from_side)) + " V{-sole} H0 v-22 q1,-18 7,-30 q34,14 62,-16 q16,22 40,29 Z"

  if clerking.is_covered { <ClosedShoe upper={upper}/> } else { <OpenShoe upper={upper}/> }
  <rect class="sole inked" x="-5" y={-sole} width={length + 10.0} height={sole} rx="2"/>

  // The nails on the far side of the sole are hidden.
  for i, nail in shoe.nails(fitting.current).filter(nail => nail.y >= 0) key i {
    <path class="nail" class.front={i == 0} d="M{from_side(nail).text()} v-2.6 m-1.2,2.6 h2.4"/>
  }
}

view ClosedShoe(upper: Str) {
  lifted = "translate(0 {-fitting.current.sole})"

  <g class="closed">
    <path class="sock inked" transform={lifted} d="M12,-40 L9,-111 H70 L66,-40 Z"/>
    <path class="upper" d={upper}/>
    <path class="laces" transform={lifted} d="M75,-62 l-4,5 M84,-53 l-4,6 M94,-46 l-3,6"/>
  </g>
}

view OpenShoe(upper: Str) {
  sole = fitting.current.sole
  (toe, end) = Picture.cutaway.gap(fitting.current)

  <path class="upper" d={upper}/>
  <path class="lining" d={upper}/>
  <g class="gap">
    <rect x={toe.x} y={-sole - 10} width={toe.distance_to(end).to_fixed(1)} height="10"/>
  </g>
  <Flesh/>
}

const heel_and_shin = "M14,0 C4,0 1,-8 1,-17 C1,-34 13,-44 13,-66 L9,-111 H70 L65,-76"

// The shin has to meet her sock, so only what's in front of it stretches.
fn foot_and_shin(foot: FootLength) -> Text {
  x = [100, 133, 138, 128, 118, 108, 88, 72, 44].map(
    usual => in_mm(anatomy.stretched(usual * mm, foot))
  )
  "{heel_and_shin} C66,-54 {x[0]},-40 {x[1]},-22 C{x[2]},-14 {x[3]},0 {x[4]},0 H{x[5]}"
    + " C{x[6]},0 {x[7]},-7 {x[8]},0 Z"
}

view Flesh() {
  lifted = "translate(0 {-fitting.current.sole})"
  edge = foot_and_shin(fitting.current.foot)

  <path class="flesh-edge" transform={lifted} d={edge}/>
  for posed in fitting.posed.toes { <ToeFlesh posed={posed} picture={:cutaway}/> }
  <path class="flesh" transform={lifted} d={edge}/>
}
