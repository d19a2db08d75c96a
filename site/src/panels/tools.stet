// The strip of tools under the pictures.
import icons { Icon }
import ../pictures/camera { Zoom }
import ../state/clerking
import ../state/measuring
import ../state/viewing
import ./bone_picker { BonePicker }
import ../state/fitting

pub view Tools() {
  <section class="plaque" id="tools" aria-label="Tools">
    <div class="segmented" role="group" aria-label="Zoom">
      for zoom in Zoom.all {
        <button aria-pressed={viewing.zoom == zoom} on.click={viewing.zoom_to(zoom)}>
          {zoom.label}
        </button>
      }
    </div>
    <button aria-pressed={measuring.is_out} on.click={measuring.toggle()}>
      <Icon name={icons.ruler}/>"Ruler"
    </button>
    <label>
      <input
        type="checkbox"
        role="switch"
        checked={fitting.is_wiggling}
        on.change={fitting.set_wiggling(checked)}
      />
      "Wiggle"
    </label>
    <BonePicker/>
    if measuring.is_out {
      <p>
        "The ruler starts on each picture’s gap. Drag across a picture to measure anything else. "
        "Or tab to one: the arrow keys move the ruler’s far end, and with Shift its zero."
        if clerking.is_covered { " Until the sale, it works only on the lit screen." }
      </p>
    }
  </section>
}
