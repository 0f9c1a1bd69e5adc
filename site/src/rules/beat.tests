// The ticks until the sources kick together, if hunters run in the first `running` of them.
fn beat_length(take sources: List<Source>, running: Int) -> Int {
  var beat = Beat(), ticks = 1
  while beat.cue(sources) == :hold_back {
    beat.count_tick(:hold_back, ticks <= running)
    for edit source in sources { source.rested += 1 }
    ticks += 1
  }

  ticks
}

fn fresh(period: Size) -> Source { Source { rested: 0, period } }

test "sources go at the pace of the slowest, unless the colony has yet to pause" {
  expect beat_length([fresh(66), fresh(82)], 40) == 82
  expect beat_length([fresh(66), fresh(82)], 80) == 93
}

test "a source that can't wait for a pause kicks while there's still time for one" {
  expect beat_length([fresh(128), Source { rested: 52, period: 128 }], 115) == 128
  expect beat_length([fresh(128), Source { rested: 53, period: 128 }], 115) == 52
  expect beat_length([fresh(128), Source { rested: 100, period: 128 }], 115) == 28
}

test "a brush is refused only in the last 38 ticks of anyone's three seconds" {
  expect Beat { unpaused: 141 }.allows_brush(:hold_back, [
    fresh(80),
    Source { rested: 141, period: 82 },
  ])
  expect not Beat { unpaused: 142 }.allows_brush(:hold_back, [fresh(80), fresh(82)])
  expect not Beat().allows_brush(:hold_back, [fresh(80), Source { rested: 142, period: 82 }])
  expect Beat { unpaused: 1000 }.allows_brush(:own_time, [fresh(80)])
}
