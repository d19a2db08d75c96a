// The strip of tools under the pictures.
import ../pictures/camera { Zoom }
import ../state/viewing
import ./bone_picker { BonePicker }

pub view Tools() {
  <section class="plaque" id="tools" aria-label="Tools">
    <div class="segmented" role="group" aria-label="Zoom">
      for zoom in Zoom.all {
        <button aria-pressed={viewing.zoom == zoom} on.click={viewing.zoom_to(zoom)}>
          {zoom.label}
        </button>
      }
    </div>
    <BonePicker/>
  </section>
}
