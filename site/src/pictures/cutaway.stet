// The cabinet from the side, with the rays fanning up from its tube.
import ../rules/fit
import ../rules/optics { screen_back, screen_front, screen_height }
import ../rules/shoe
import ../rules/space { Point, in_mm, length_text }
import ../state/clerking
import ../state/fitting
import ../state/machine
import ../state/measuring
import ../state/viewing
import ./parts { Bones }
import ./picture { from_side }
import ./ray { Ray }
import ./scenery { Shop }
import ./shapes { Spot, line_through }
import ./side { ShodFoot }
import ./stage { Label, Stage }
import ./tube { XRayTube }

const screen_left = in_mm(screen_back)
const screen_right = in_mm(screen_front)
const screen_y = in_mm(-screen_height)
const fan_rays = 14

live focus = from_side(fitting.current.tube.focus())
live shows_shadows = machine.is_on and not clerking.is_covered

// Where the ray through a point lands.
fn landing(point: Point) -> Spot { from_side(fitting.current.tube.shadow(point)) }

pub view Cutaway() {
  <Stage picture={:cutaway}>
    <Shop/>
    <Cabinet/>
    if machine.is_on { <Fan/> }
    <ShodFoot cap={shoe.toe_cap(fitting.current)}/>
    if not clerking.is_covered { <Bones picture={:cutaway}/> }
    <g class="overlay">
      <ScreenEdge/>
      if @shows_shadows { <GapRays/> }
    </g>
    <Ray picture={:cutaway}/>
    <XRayTube/>
    if viewing.zoom != :shop and not measuring.is_out { <Names/> }
  </Stage>
}

view Cabinet() {
  <rect class="casing inked" x="-78" y="-108" width="386" height="434" rx="16"/>
  <rect class="chamber" x="-66" y="-97" width="362" height="411" rx="7"/>
  <rect class="shaft" class.lit={machine.is_on} x="128" y="-112" width="167" height="16"/>
  <rect class="plate" x="-66" y="0" width="362" height="5"/>
}

// The screen is seen edge on, with a dark mark for each shadow. The heel's can run off its end.
view ScreenEdge() {
  <rect
    class="glass"
    class.lit={machine.is_on}
    x={screen_left}
    y={screen_y - 7.0}
    width={screen_right - screen_left}
    height="7"
  />
  if @shows_shadows {
    for bone in fitting.posed.bones {
      back = landing(Point { ..bone.back.center, x: bone.back.center.x - bone.back.radius })
      start = Spot { ..back, x: max(back.x, screen_left) }
      <path class="bone-mark" d="M{start.text()} v-7 H{landing(bone.tip()).x} v7"/>
    }
  }
}

view Fan() {
  <path class="fan" d="M{@focus.text()} L{screen_left},{screen_y} H{screen_right} Z"/>
  for i in 0..=fan_rays {
    x = screen_left + (screen_right - screen_left) * F64(i) / F64(fan_rays)
    <path class="fan-ray" d={line_through([@focus, Spot { x, y: screen_y }])}/>
  }
}

// The two rays that the clerk goes by. One grazes the big toe's bone, and one the front nail.
view GapRays() {
  bone = landing(fitting.current.bone_tip())
  nail = landing(fitting.current.front_nail())
  nail_head = from_side(fitting.current.front_nail())

  <g class="gap-rays">
    <path class="wedge" d={line_through([bone, @focus, nail])}/>
    <path class="gap-mark" d="M{bone.text()} v-22 H{nail.x} v22"/>
    <circle cx={nail_head.x} cy={nail_head.y} r="3"/>
    <Label
      picture={:cutaway}
      at={Spot { x: min((bone.x + nail.x) / 2.0, 235.0), y: screen_y - 27.0 }}
      words="Looks like {length_text(fit.apparent_gap(fitting.current))}"
    />
  </g>
}

view Names() {
  pixel = viewing.pixel(:cutaway)
  nail = from_side(fitting.current.front_nail())

  <Label picture={:cutaway} at={Spot { x: -32.0, y: screen_y + 17.0 }} words="Screen"/>
  <Label
    picture={:cutaway}
    at={Spot { x: nail.x + 42.0 * pixel, y: 5.0 + 15.0 * pixel }}
    words="Front nail"
  />
  <Label
    picture={:cutaway}
    at={Spot { x: @focus.x - 86.0, y: @focus.y + 5.0 }}
    words="Drag the tube"
  />
}
