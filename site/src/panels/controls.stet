// The machine's switches and sliders.
import icons { Icon }
import ../rules/optics { Along, Depth, Tube, least_along, least_depth, most_along, most_depth }
import ../rules/setup {
  Curl, HalfSizes, Setup, Sole, least_size, least_sole, most_curl, most_size, most_sole, size_text,
}
import ../rules/space { mm }
import ../state/clerking
import ../state/fitting { move_tube }
import ../state/machine
import ../state/usual_child
import ./beam_button { BeamButton }
import ./shop_button { ShopButton }
import ./tray { Tray }

// Another control may add a row to the tray, and tray.css says what has to change then.
pub view Controls() {
  now = fitting.current

  <Tray>
    <BeamSwitch/>
    <Slider
      label="Shoe size"
      reading="{size_text(now.size)} · {now.shoe_length() / mm} mm"
      least={least_size}
      most={most_size}
      at={now.size}
      ends={("small", "large")}
      on.slide={fitting.try_on(value)}
    />
    if clerking.is_open {
      <Locked/>
    } else {
      <Slider
        label="Sole thickness"
        reading="{now.sole} mm"
        least={least_sole}
        most={most_sole}
        at={now.sole}
        ends={("thin", "thick")}
        on.slide={usual_child.set_sole(value)}
      />
    }
    <Slider
      label="Tube position"
      reading="{now.tube.along} mm"
      least={least_along}
      most={most_along}
      at={now.tube.along}
      ends={("toward the heel", "past the toes")}
      on.slide={move_tube(Tube { ..fitting.current.tube, along: value })}
    />
    <Slider
      label="Tube depth"
      reading="{now.tube.depth} mm"
      least={least_depth}
      most={most_depth}
      at={now.tube.depth}
      ends={("near", "far")}
      on.slide={move_tube(Tube { ..fitting.current.tube, depth: value })}
    />
    if not clerking.is_open {
      <Slider
        label="Toe curl"
        reading={curl_text(now)}
        least={0}
        most={most_curl}
        at={now.curl}
        ends={("flat", "scrunched")}
        on.slide={usual_child.set_curl(value)}
      />
    }
    if clerking.today is some(day) { <Sell is_sold={day.is_sold()}/> }
  </Tray>
}

// Its class brings this file's styles to another file's button.
view BeamSwitch() {
  <BeamButton id="beam" class="beam" class.lit={machine.is_on}>
    <Icon name={icons.power}/>
    if machine.is_on { "Switch the beam off" } else { "Switch the beam on" }
  </BeamButton>
}

// As with BeamSwitch, its class brings this file's styles.
view Sell(is_sold: Bool) {
  <ShopButton id="sell" class="sell" step={:sell} disabled={is_sold}>
    <Icon name={icons.receipt_text}/>
    if is_sold { "Sold" } else { "Sell this pair" }
  </ShopButton>
}

// A customer's sole and curl have no sliders, since even a disabled one would show where it's set.
view Locked() {
  <div class="locked" role="group" aria-label="Locked">
    <Fixed label="Sole thickness" reading="{fitting.current.sole} mm"/>
    <Fixed
      label="Toe curl"
      reading={if clerking.is_covered { "hidden" } else { curl_text(fitting.current) }}
    />
  </div>
}

view Fixed(label: Str, reading: Str) {
  <p class="name"><span><Icon name={icons.lock}/>"{label} "</span><b>{reading}</b></p>
}

fn curl_text(setup: Setup) -> Text {
  if setup.actual_curl() > setup.curl {
    "forced to {setup.actual_curl()}%"
  } else {
    "{setup.curl}%"
  }
}

view Slider(
  label: Str,
  reading: Str,
  least: Int,
  most: Int,
  at: Int,
  ends: (Text, Text),
  on.slide: Int,
) {
  <label class="slider">
    <span class="name">{label} <b>{reading}</b></span>
    <input
      type="range"
      aria-label={label}
      aria-valuetext={reading}
      min={least}
      max={most}
      value={at}
      on.input={on.slide(value)}
    />
    <span class="ends" aria-hidden="true"><span>{ends.0}</span><span>{ends.1}</span></span>
  </label>
}
