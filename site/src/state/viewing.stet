// How closely the pictures look.
import ../pictures/camera { Frame, Zoom }
import ../pictures/picture { Picture }
import ../pictures/shapes { Spot }
import ./fitting
import ./machine

pub var zoom = Zoom.shop
var closeness = 0.0

pub fn zoom_to(chosen: Zoom) { @zoom = chosen }

pub fn frame(picture: Picture) -> Frame { camera.frame_of(picture, @closeness, fitting.current) }

// About how many millimeters a pixel covers on a laptop, by which labels keep their size.
pub fn pixel(picture: Picture) -> F64 {
  frame(picture).width / if picture == :cutaway { 390.0 } else { 600.0 }
}

// The event has to be one that the picture's <svg> heard.
pub fn spot_under(picture: Picture, event: PointerEvent) -> Spot {
  shown = frame(picture)
  scale = shown.width / event.width
  Spot { x: shown.left + event.x * scale, y: shown.top + event.y * scale }
}

// From across the shop the rays are too small to follow, so the beam draws the camera in.
task lean_in {
  run while machine.is_on

  if @zoom == :shop { @zoom = :foot }
}

task glide {
  restart on @zoom

  (from, to) = (@closeness, @zoom.closeness)
  if from != to and not Window.matches_media("(prefers-reduced-motion: reduce)") {
    start = await Window.next_frame()
    loop {
      share = (await Window.next_frame() - start) / 700.0
      if share >= 1.0 { break }
      @closeness = from + (to - from) * share * share * (3.0 - 2.0 * share)
    }
  }

  @closeness = to
}
