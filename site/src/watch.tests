import shading { vec2 }
import ./pacer { Pacer }
import ./world { is_same }

fn poses_at(spots: [Vec2]) -> List<Pose> {
  spots.map(at => Pose { at, heading: vec2(1, 0), size: 1, lean: vec2(0, 0) })
}

test "a tap chooses the nearest spider, if that's within five centimeters" {
  poses = poses_at([vec2(0, 0), vec2(3, 0), vec2(20, 0)])
  expect spider_near(vec2(1.4, 0), poses) == 0
  expect spider_near(vec2(1.6, 0), poses) == 1
  expect spider_near(vec2(23, 4), poses) == 2
  expect spider_near(vec2(23, 4.1), poses) is none
  expect spider_near(vec2(0, 0), []) is none
}

fn play_tick(edit world: World) {
  match world.ticks {
    0 => world.drop(:moth, vec2(0, 0))
    120 => world.cut(vec2(-20, -30), vec2(-20, 30))
    300 => world.drop(:fly, vec2(40, 10))
    else => {}
  }

  world.step()
}

test "following three spiders, with Slow, Freeze and Step, leaves the world just the same" {
  set_time_limit(120s)
  var alone = World(1, 1.6), world = World(1, 1.6)
  while alone.ticks < 1500 { play_tick(edit alone) }

  var watch = Watch(0, world), pacer = Pacer(), frames = 0
  while world.ticks < 1500 {
    frames += 1
    if frames is 100 | 900 { watch.turn_to(frames, world) }
    if frames % 150 == 0 { watch.is_slow = not watch.is_slow }
    if frames % 70 == 0 { watch.ask_for_step() }
    if frames % 70 == 9 { watch.is_frozen = false }
    for _ in 0..watch.take_steps() + pacer.ticks_due(1.0 / 60.0, watch.pace()) {
      pacer.remember(world)
      play_tick(edit world)
      watch.observe(world)
    }
  }

  expect is_same(world, alone) and frames > 2500 and world.colony.larder.caught > 0
}
