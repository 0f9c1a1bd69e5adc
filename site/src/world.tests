// A quarter of the usual sheet, 80 by 50 centimeters.
pub fn small_world(seed: Int = 1) -> World { World(seed, 1.6, area: 4000) }

pub fn run(edit world: World, ticks: Int) {
  for _ in 0..ticks { world.step() }
}

fn loudness_at(world: World, at: Vec2) -> Int {
  knot = world.sheet.knot_near(at, 5) else panic("there's no silk there")
  world.sheet.vibration.knots[knot].tremor.loudness()
}

test "a tickle is felt nearby first, and goes on until the finger is lifted" {
  var world = small_world()
  world.tickle_at(vec2(-20, 0))
  run(edit world, 10)
  expect loudness_at(world, vec2(-12, 0)) > 0 and loudness_at(world, vec2(20, 0)) == 0

  run(edit world, 200)
  expect loudness_at(world, vec2(20, 0)) > 0

  world.stop_tickling()
  run(edit world, 100)
  expect loudness_at(world, vec2(-20, 0)) == 0
}

test "tickling the air beside the sheet does nothing" {
  var world = small_world()
  world.tickle_at(vec2(60, 0))
  run(edit world, 5)
  expect world.sheet.vibration.knots.all(motion => motion.tremor.loudness() == 0)
}
