// The page's own count. Any code can make a lower Exposure, as by reading one from the storage. But
// a Meter can't be read from anywhere, and app.stet lets the page make only one.
import ./exposure { Beam, Exposure }
import ./optics { Depth }

pub type Meter { pub readonly reading: Exposure }
  claim every method { @reading.sparks >= old @reading.sparks }

pub fn Meter.new() -> Meter {
  claim result.reading.sparks == 0

  Meter { reading: Exposure() }
}

pub fn Meter.pulse(edit self, beam: Beam, depth: Depth) { @reading.pulse(beam, depth) }

pub fn Meter.catch_up(edit self, other: Exposure) { @reading.catch_up(other) }
