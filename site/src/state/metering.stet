// The count on the wall. Only this file can change it, so keep other code out of here.
import ../rules/exposure { Beam, Exposure, most_sparks, sparks_per_pulse }
import ../rules/meter { Meter }
import ../rules/optics { Depth }

var only_meter = Meter()

pub fn spent() -> Exposure {
  claim result == @only_meter.reading

  @only_meter.reading
}

// What this tab has put on the wall since the page was loaded.
pub fn own_sparks() -> Size {
  claim result == @only_meter.own

  @only_meter.own
}

pub fn pulse(beam: Beam, depth: Depth) {
  spec price = sparks_per_pulse(depth)
  claim if beam == :off { @only_meter.reading == old @only_meter.reading }
  claim if beam == :on {
    @only_meter.reading.sparks == min(old @only_meter.reading.sparks + price, most_sparks)
  }

  claim @only_meter.own - old @only_meter.own
    == @only_meter.reading.sparks - old @only_meter.reading.sparks

  @only_meter.pulse(beam, depth)
}

pub fn catch_up(count: Exposure) {
  claim @only_meter.reading.sparks == max(old @only_meter.reading.sparks, count.sparks)
  claim @only_meter.own == old @only_meter.own

  @only_meter.catch_up(count)
}
