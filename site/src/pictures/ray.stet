// The golden ray through the bone that's being followed.
import ../state/clerking
import ../state/fitting
import ../state/following
import ../state/machine
import ../state/viewing
import ./picture { Picture, from_above, from_side }
import ./shapes { line_through }

// From above, a ray runs from the cross that marks the tube, past the bone, to its shadow.
pub view Ray(picture: Picture) {
  if not machine.is_on { return }

  tube = fitting.current.tube
  pixel = viewing.pixel(picture)

  if picture != :cutaway {
    <path
      class="cross"
      transform="translate({from_above(tube.focus()).text()}) scale({pixel})"
      d="M-8,-2 h6 v-6 h4 v6 h6 v4 h-6 v6 h-4 v-6 h-6 Z"
    />
  }

  if clerking.is_covered and picture != :screen { return }

  bone = following.bone else return
  points = [tube.focus(), bone.tip(), tube.shadow(bone.tip())]
  spots =
    points.map(point => if picture == :cutaway { from_side(point) } else { from_above(point) })

  <g class="ray">
    <path class="halo" d={line_through(spots)}/>
    <path class="line" d={line_through(spots)}/>
    <circle class="at-bone" cx={spots[1].x} cy={spots[1].y} r={3.5 * pixel}/>
    <circle class="at-shadow" cx={spots[2].x} cy={spots[2].y} r={5.0 * pixel}/>
  </g>
}
