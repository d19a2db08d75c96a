// The pieces that more than one picture draws.
import ../rules/foot { Bone, PosedToe }
import ../rules/optics { Tube }
import ../rules/anatomy { Ball }
import ../rules/shoe
import ../rules/setup { Setup }
import ../state/fitting
import ../state/following
import ./picture { Picture }
import ./shapes { dumbbell, line_through, loop_through }

pub view Bones(picture: Picture) {
  <g class="bones bones-{picture.name}">
    for bone in fitting.posed.bones.reversed() {
      <path
        class="bone"
        class.lesser={bone.id is :toe(toe, _) and toe != :big}
        class.followed={following.chosen == bone.id}
        on.pointerdown={following.follow(bone.id)}
        data-bone={bone.id.label()}
        d={bone_path(bone, picture, fitting.current.tube)}
      />
    }
  </g>
}

fn bone_path(bone: Bone, picture: Picture, tube: Tube) -> Text {
  waist = match bone.id {
    :tarsal(_) => 1.1
    :toe(_, :long) => 0.2
    :toe(_, :first) => 0.4
    :toe(_, _) => 0.65
  }

  dumbbell(picture.disc(bone.back, tube), picture.disc(bone.front, tube), waist)
}

// A toe is a thick line with round ends. A thinner one on top of it leaves an inked edge.
pub view ToeFlesh(posed: PosedToe, picture: Picture) {
  joints = [posed.root, posed.knuckle, posed.end]
  path = line_through(joints.map(joint => picture.place(joint, fitting.current.tube)))
  tip = picture.disc(Ball { center: posed.end, radius: posed.toe.flesh }, fitting.current.tube)

  <path class="toe-edge" data-toe={posed.toe.name} d={path} stroke-width={2.0 * tip.radius}/>
  <path class="toe" d={path} stroke-width={2.0 * tip.radius - 1.2}/>
}

// The flesh from above. The sole of the foot is drawn again over the toes, to hide their roots.
pub view Footprint(picture: Picture) {
  live sole = loop_through(
    foot.footprint(fitting.current).map(point => picture.place(point, fitting.current.tube))
  )

  <g class="footprint footprint-{picture.name}">
    <path class="flesh-edge" d={@sole}/>
    for posed in fitting.posed.toes { <ToeFlesh posed={posed} picture={picture}/> }
    <path class="flesh" d={@sole}/>
  </g>
}

// The inside of the shoe from above, as a path.
pub fn shoe_path(picture: Picture, setup: Setup) -> Text {
  loop_through(shoe.nails(setup).map(nail => picture.place(nail, setup.tube)))
}

pub view Nails(picture: Picture) {
  <g class="nails nails-{picture.name}">
    for i, nail in shoe.nails(fitting.current) key i {
      head = picture.disc(Ball { center: nail, radius: 12 }, fitting.current.tube)
      <circle cx={head.center.x} cy={head.center.y} r={head.radius}/>
    }
  </g>
}

// A pattern of square tiles, which starts at the heel.
pub view Tiles(id: HtmlName, size: F64, glaze: Literal, grout: Literal) {
  <pattern id={id} width={size} height={size} patternUnits="userSpaceOnUse">
    <rect width={size} height={size} fill={grout}/>
    <rect
      x={size * 0.025}
      y={size * 0.025}
      width={size * 0.95}
      height={size * 0.95}
      rx={size * 0.08}
      fill={glaze}
    />
  </pattern>
}
