// A button that flips the beam's switch. app.stet lets nothing else switch the beam on.
import ../rules/exposure { Beam }
import ../state/machine

fn flipped(beam: Beam) -> Beam {
  if beam == :on { :off } else { :on }
}

pub view BeamButton(children: view(), ...button) {
  to = flipped(machine.beam())

  <button on.click={if to == :on { machine.switch_on() } else { machine.switch_off() }} ...>
    children()
  </button>
}
