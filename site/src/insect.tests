import shading { vec2 }
import ./world { run, small_world }

test "an insect sticks where it's dropped, and its kicks set off the hunt" {
  var world = small_world()
  world.drop(each(Kind.all), vec2(10, 5))
  run(edit world, falling_ticks + 12)
  expect world.insects[0].stage == :struggling
  expect (world.insects[0].at - vec2(10, 5)).length() < sticking_reach
  expect world.colony.count(:rushing) > 30
}

test "an insect that misses the silk flies off unnoticed" {
  var world = small_world()
  world.drop(:moth, vec2(70, 0))
  run(edit world, falling_ticks + 1)
  expect world.insects[0].stage == :fleeing

  run(edit world, fleeing_ticks)
  expect world.insects.is_empty() and world.colony.count(:listening) == 0
}
