import shading { vec2 }
import ./grip { grip_of }
import ./testing/worlds { run_until, small_world }
import ./world { World, run }

test "an insect sticks where it's dropped, and its kicks set off the hunt" {
  var world = small_world()
  world.drop(each(Kind.all), vec2(10, 5))
  run(edit world, falling_ticks + 12)
  expect world.insects[0].stage == :struggling
  expect (world.insects[0].at - vec2(10, 5)).length() < sticking_reach
  expect world.colony.count(:rushing) > 30
}

test "an insect that misses the silk flies off unnoticed" {
  var world = small_world()
  world.drop(:moth, vec2(70, 0))
  run(edit world, falling_ticks + 1)
  expect world.insects[0].stage == :fleeing

  run(edit world, fleeing_ticks)
  expect world.insects.is_empty() and world.colony.count(:listening) == 0
}

pub fn held_by(holders: Size, kind: Kind) -> Insect {
  stage: Stage = if holders < kind.holders { :struggling } else { :wrapped }
  Insect { kind, portions: kind.portions, at: vec2(0, 0), angle: 0, stage, grip: grip_of(holders) }
}

pub fn knot_of(insect: Insect) -> KnotId { insect.knot }

// Whether the next tick is its last.
pub fn is_leaving(insect: Insect) -> Bool {
  insect.stage is :eaten | :fleeing and insect.ticks + 1 >= insect.stage_ticks()
}

// Whether it has only one more tick's fight in it.
pub fn is_tiring(insect: Insect) -> Bool { insect.ticks + 1 >= insect.kind.stamina }

test "a catch is shared among those who held it, and they get all of it" {
  var world = small_world(each(1..=3))
  world.drop(:fly, vec2(10, 5))
  run_until(edit world, :eaten)
  (fly, bellies) = (copy world.insects[0], copy world.colony.larder.bellies)
  expect fly.grip.holders.size >= Kind.fly.holders
  expect Set.of(fly.grip.holders).size == fly.grip.holders.size
  expect fly.shares.sum() == fly.portions and world.colony.larder.caught == fly.portions
  for id, belly in bellies { expect (belly > 0) == fly.grip.holders.has(id) }

  run(edit world, eating_ticks)
  expect world.insects.is_empty() and world.colony.count(:holding) == 0
  expect world.colony.larder.caught == fly.portions
}

test "an insect that's too strong for the colony gets away, and feeds nobody" {
  var world = small_world()
  expect world.colony.spiders.size < Kind.dragonfly.holders
  world.drop(:dragonfly, vec2(0, 0))
  run_until(edit world, :fleeing)
  expect world.colony.count(:holding) == 0 and world.colony.larder.caught == 0
  expect world.sheet.gaps.size > 3
}

test "an insect that's cut loose flies off, and its holders let go" {
  var world = small_world()
  world.drop(:moth, vec2(0, 0))
  run(edit world, 200)
  expect world.colony.count(:holding) > 0

  spot = world.sheet.drape.spots[world.insects[0].knot]
  world.cut(spot, spot)
  world.step()
  expect world.insects[0].stage == :fleeing and world.colony.count(:holding) == 0
}

test "once an insect is overcome, a cut neither frees it nor changes who shares it" {
  var world = small_world()
  world.drop(:fly, vec2(0, 0))
  run_until(edit world, :wrapped)
  sharers = copy world.insects[0].grip.holders
  for x in -10..=10 { world.cut(vec2(F32(x), -20), vec2(F32(x), 20)) }
  run_until(edit world, :eaten)
  for id, belly in world.colony.larder.bellies { expect (belly > 0) == sharers.has(id) }
}

test "spiders that have eaten sit out the next hunt, until they're hungry again" {
  var world = small_world()
  world.drop(:fly, vec2(0, 0))
  run_until(edit world, :eaten)
  sharers = copy world.insects[0].grip.holders
  run(edit world, eating_ticks)
  world.tickle_at(vec2(0, 0))
  run(edit world, 20)
  fed = sharers.filter(id => world.colony.larder.bellies[id] > 0)
  expect fed.size > 30 and fed.all(id => not world.colony.spiders[id].mood.is_hunting)

  run(edit world, 3600)
  expect world.colony.larder.bellies.sum() == 0
}

test "on the full sheet, all two thousand stop between one kick and the next" {
  var world = World(1, 1.6), still_ticks = 0, kicks = 0
  world.drop(each(Kind.all), vec2(-20, 5))
  run(edit world, falling_ticks + 1)
  while kicks < 3 {
    world.step()
    if world.colony.count(:rushing) == 0 { still_ticks += 1 }
    if world.insects[0].thrash < 1 { continue }
    expect still_ticks >= 12
    (still_ticks, kicks) = (0, kicks + 1)
  }

  expect world.colony.spiders.size == 2000
}
