test "only a beam that's on adds to the exposure" {
  var exposure = Exposure()
  exposure.pulse(:on, 200)
  exposure.pulse(:off, 200)
  exposure.pulse(:on, 160)
  expect exposure.sparks == 50 + 78
}

test "the tiles fill one at a time, and then take a second coat" {
  expect [0, 1, 2, 3].map(turn => Exposure { sparks: 2400 }.stain(turn)) == [1000, 1000, 400, 0]
  expect [0, 1, 99].map(turn => Exposure { sparks: 101_500 }.stain(turn)) == [2000, 1500, 1000]
}

test "the wall holds every spark" (sparks: u32) {
  exposure = Exposure { sparks }
  expect List.filled_by(tile_count, turn => exposure.stain(turn)).sum() == sparks
}

expect glimmers_text(0) == "0.00"
expect glimmers_text(12_059) == "12.05"
