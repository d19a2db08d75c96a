// A list of the bones, for those who can't touch one, and the story of the chosen one's ray.
import ../rules/foot { Bone }
import ../rules/optics { Tube }
import ../rules/setup { Setup, nail_height }
import ../rules/space { length_text }
import ../state/clerking
import ../state/fitting
import ../state/following
import ../state/machine

const bone_ids = foot.pose(Setup {}, none).bones.map(bone => bone.id)

pub view BonePicker() {
  <select
    aria-label="Bone to follow"
    value={following.chosen?.label() else ""}
    on.change={following.follow(bone_ids.first_where(id => id.label() == value))}
  >
    <option value="">"No bone"</option>
    for i, id in bone_ids key i { <option value={id.label()}>{id.label()}</option> }
  </select>
  <p id="ray-story">
    if following.bone is some(bone) {
      if not machine.is_on {
        "Switch the beam on to follow this bone’s ray."
      } else if clerking.is_covered {
        "Until the sale, its ray shows only on the screen."
      } else {
        {story(bone, fitting.current.tube)}
      }
    } else if clerking.is_covered {
      "Touch any bone on the lit screen to follow its ray."
    } else {
      "Touch any bone, in any picture, to follow its ray."
    }
  </p>
}

fn story(bone: Bone, tube: Tube) -> Text {
  tip = bone.tip()
  shift = tube.shadow(tip).x - tip.x
  side = if shift < 0 { "behind" } else { "ahead of" }
  "Its shadow lands {length_text(shift.abs())} {side} it. "
    + "It spreads {tube.magnification(tip.z).to_fixed(2)}× from the tube (✚), "
    + "but the nails spread {tube.magnification(nail_height).to_fixed(2)}×."
}
