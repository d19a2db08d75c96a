// Which part of its scene each picture shows.
import ./picture { Picture }

pub data Frame { left: F64, top: F64, width: F64, height: F64 }

pub fn Frame.view_box(self) -> Text { "{@left} {@top} {@width} {@height}" }

// The screen and the outline are always at one scale, so that they can be compared by eye.
pub fn frame_of(picture: Picture) -> Frame {
  match picture {
    :cutaway => Frame { left: -85.0, top: -170.0, width: 400.0, height: 496.0 }
    :screen => Frame { left: -65.0, top: -46.0, width: 360.0, height: 150.0 }
    :outline => Frame { left: -65.0, top: -38.0, width: 360.0, height: 108.0 }
  }
}

// About how many millimeters a pixel covers on a laptop, by which labels keep their size.
pub fn pixel(picture: Picture, frame: Frame) -> F64 {
  frame.width / if picture == :cutaway { 380.0 } else { 610.0 }
}
