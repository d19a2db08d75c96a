// A hand over the end of the shoe, which dents it while the thumb is down.
import ../rules/press
import ../rules/shoe
import ../rules/space { Point, mm }
import ../state/clerking
import ../state/fitting
import ./picture { from_side }
import ./side { ShodFoot }

pub view Pressing() {
  live cap = if fitting.is_thumb_down {
    press.dented_cap(fitting.current)
  } else {
    shoe.toe_cap(fitting.current)
  }

  live pressed = press.thumb_tip(fitting.current).raised(2 * mm)

  // Waiting over the middle of the gap would give the gap away.
  live hover_x = if clerking.is_covered {
    fitting.current.shoe_length() - press.thumb_width / 2
  } else {
    @pressed.x
  }

  live tip = if fitting.is_thumb_down {
    @pressed
  } else {
    Point { x: @hover_x, y: 0, z: fitting.current.insole() + 38 * mm }
  }

  <svg
    viewBox="85 {-fitting.current.sole - 98} 170 124"
    role="img"
    aria-label="A thumb over the end of the shoe"
  >
    <rect x="0" y="-150" width="340" height="150" fill="url(#pink-tiles)"/>
    <rect class="floor" x="0" width="340" height="80"/>
    <ShodFoot cap={@cap}/>
    <g class="hand" transform="translate({from_side(@tip).text()})"><Hand/></g>
  </svg>
}

// A fist with its thumb down, whose tip is at the origin.
view Hand() {
  <path
    class="skin inked"
    d="M-7.5,-9 C-7.5,3 7.5,3 7.5,-9 C7.5,-20 8,-28 12,-36 L10,-86 C-10,-90 -24,-86 -44,-90 L-52,-54 C-30,-48 -8,-44 -7.5,-9 Z"
  />
  for finger in reverse 0..4 {
    <rect
      class="skin inked"
      x={2 + finger}
      y={-47 - 13 * finger}
      width={38 - 3 * finger}
      height="14"
      rx="7"
    />
  }
  <path class="cuff inked" d="M-36,-98 L-46,-47 L-150,-62 V-140 Z M-52,-104 L-61,-49"/>
  <path class="crease" d="M-4,-20 q4,-1.5 8,0 M-4,-23 q4,-1.5 8,0"/>
  <path class="thumbnail" d="M-4.5,-12 q4.5,-3 9,0 v6 c0,5.5 -9,5.5 -9,0 Z"/>
}
