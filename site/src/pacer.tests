fn ticks_in(edit pacer: Pacer, seconds: Int, pace: Pace, frame_rate: Int) -> Int {
  var ticks = 0
  for _ in 0..seconds * frame_rate { ticks += pacer.ticks_due(1.0 / F64(frame_rate), pace) }
  ticks
}

test "slow is a tenth of the speed on any screen, and lost time is never made up" {
  var pacer = Pacer()
  frame_rate = each(20, 60, 75, 144)
  expect 59 <= ticks_in(edit pacer, 10, :slow, frame_rate) <= 61
  expect ticks_in(edit pacer, 60, :frozen, frame_rate) == 0
  expect ticks_in(edit pacer, 1, :full, frame_rate) == 60
}

test "a long gap between frames is skipped" {
  var pacer = Pacer()
  expect 6 <= pacer.ticks_due(3600.0, each(Pace.full, Pace.slow)) <= 7
}
