// The page's own count. Any code can make a lower Exposure, as by reading one from the storage. But
// a Meter can't be read from anywhere, and app.stet lets the page make only one.
import ./exposure { Beam, Exposure }
import ./optics { Depth }

// `own` is the part of the reading that this tab's pulses have added since the page was loaded.
pub type Meter { pub readonly reading: Exposure, pub readonly own: Size = 0 }
  claim every method { @reading.sparks >= old @reading.sparks }
  claim every method { @own >= old @own }
  claim @own <= @reading.sparks

pub fn Meter.new() -> Meter {
  claim result.reading.sparks == 0

  Meter { reading: Exposure() }
}

pub fn Meter.pulse(edit self, beam: Beam, depth: Depth) {
  claim @own - old @own == @reading.sparks - old @reading.sparks

  earlier = @reading.sparks
  @reading.pulse(beam, depth)
  @own += @reading.sparks - earlier
}

pub fn Meter.catch_up(edit self, other: Exposure) {
  claim @own == old @own

  @reading.catch_up(other)
}
