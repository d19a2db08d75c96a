// Which part of its scene each picture shows.
import ../rules/setup { Setup }
import ./picture { Picture }

pub table Zoom | label: Str | closeness: F64 {
  shop         | "Shop"     | 0.0
  foot         | "Foot"     | 1.0
  toes         | "Toes"     | 2.0
}

pub data Frame { left: F64, top: F64, width: F64, height: F64 }

pub fn Frame.view_box(self) -> Text { "{@left} {@top} {@width} {@height}" }

// `closeness` is that of a Zoom, or lies between two of them while the camera is moving.
pub fn frame_of(picture: Picture, closeness: F64, setup: Setup) -> Frame {
  usual = resting_frame(picture, :foot, setup)
  other = resting_frame(picture, if closeness < 1.0 { :shop } else { :toes }, setup)
  share = (closeness - 1.0).abs()
  Frame {
    left: usual.left + (other.left - usual.left) * share,
    top: usual.top + (other.top - usual.top) * share,
    width: usual.width + (other.width - usual.width) * share,
    height: usual.height + (other.height - usual.height) * share,
  }
}

// The screen and the outline are always at one scale, so that they can be compared by eye.
fn resting_frame(picture: Picture, zoom: Zoom, setup: Setup) -> Frame {
  end = picture.gap(setup).1.x
  match (picture, zoom) {
    (:cutaway, :shop) => Frame { left: -330.0, top: -1000.0, width: 1100.0, height: 1364.0 }
    (:cutaway, :foot) => Frame { left: -85.0, top: -164.0, width: 400.0, height: 496.0 }
    (:cutaway, :toes) => Frame { left: end - 85.0, top: -140.0, width: 162.5, height: 201.5 }
    (:screen, :toes) => Frame { left: end - 105.0, top: -24.0, width: 144.0, height: 60.0 }
    (:screen, _) => Frame { left: -65.0, top: -46.0, width: 360.0, height: 150.0 }
    (:outline, :toes) => Frame { left: end - 105.0, top: -21.0, width: 144.0, height: 43.2 }
    (:outline, _) => Frame { left: -65.0, top: -38.0, width: 360.0, height: 108.0 }
  }
}

test "the screen and the outline share a scale, and every gap is in view" (setup: Setup, step: u8) {
  closeness = 2.0 * F64(step) / 255.0
  expect frame_of(:screen, closeness, setup).width == frame_of(:outline, closeness, setup).width
  for picture in Picture.all {
    frame = frame_of(picture, closeness, setup)
    (back, front) = picture.gap(setup)
    for spot in [back, front] {
      expect frame.left < spot.x < frame.left + frame.width
      expect frame.top < spot.y < frame.top + frame.height
    }
  }
}
