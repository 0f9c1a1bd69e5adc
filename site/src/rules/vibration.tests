import ./silk

fn after(ticks: Int, web: Web, take vibration: Vibration) -> Vibration {
  for _ in 0..ticks { vibration = vibration.spread(web) }
  vibration
}

fn plucked(web: Web, knot: KnotId, strength: Loudness) -> Vibration {
  var vibration = Vibration(web)
  vibration.pluck(knot, strength)
  vibration
}

fn strengths(vibration: Vibration) -> List<Int> {
  vibration.knots.map(motion => motion.tremor.strength)
}

test "a pulse takes time to travel, and weakens as it goes" {
  web = silk.row(4, length: 2 * tremor_speed)
  expect strengths(after(3, web, plucked(web, 0, 5000))) == [5000, 4660, 0, 0]
  expect strengths(after(4, web, plucked(web, 0, 5000))) == [5000, 4660, 4320, 0]
}

test "neither a pulse nor footsteps cross a cut" {
  var web = silk.row(4)
  web.set_whole(1, false)
  var vibration = plucked(web, 0, 5000)
  vibration.tread(1, 5000)
  shaken = after(10, web, vibration)
  expect strengths(shaken) == [5000, 4800, 0, 0]
  expect shaken.knots.map(motion => motion.din > 0) == [true, true, false, false]
}

test "a pulse goes the long way round a cut" {
  var web = silk.row(5)
  web.tie(4, 0, 200)
  expect strengths(after(10, web, plucked(web, 0, 5000))) == [5000, 4800, 4600, 4600, 4800]

  web.set_whole(0, false)
  expect strengths(after(10, web, plucked(web, 0, 5000))) == [5000, 4200, 4400, 4600, 4800]
}

test "any web falls still when it's left alone" (ties: List<(u8, u8, u8)>, strength: u16) {
  var web = Web(8)
  for (start, end, length) in ties { web.tie(start % 8, end % 8, Int(length) + 1) }
  var vibration = plucked(web, 0, strength % 10_000)
  vibration.tread(1, strength)
  expect after(200, web, vibration).knots.all(motion => motion == Motion {})
}

test "footsteps even out along whole strands and fade, and are never felt as a signal" {
  var web = silk.row(4)
  web.tie(1, 3, 200)
  web.set_whole(3, false)
  var vibration = Vibration(web)
  vibration.tread(1, 900)
  vibration.tread(1, 60)
  expect vibration.knots.map(motion => motion.din) == [0, 960, 0, 0]
  expect after(1, web, vibration).knots.map(motion => motion.din) == [450, 300, 300, 0]
  expect strengths(after(each(0..5), web, vibration)) == [0, 0, 0, 0]
}

test "a pluck leaves footsteps as they were, and gives way to a louder pulse" {
  var vibration = plucked(silk.row(2), 0, 5000)
  vibration.tread(0, 70)
  vibration.pluck(0, 4000)
  expect vibration.knots[0] == Motion { tremor: Tremor { strength: 5000 }, din: 70 }

  vibration.pluck(0, 6000)
  expect vibration.knots[0] == Motion { tremor: Tremor { strength: 6000 }, din: 70 }
}
