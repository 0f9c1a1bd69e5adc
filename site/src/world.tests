import ./census { Census }
import ./insect { Stage }
import ./testing/worlds { play_to, small_world }

// A world in which a colony has just taken one turn, with the silk shaking as it is now.
pub fn after_one_turn(take sheet: Sheet, take colony: Colony) -> World {
  var rng = random.new(1)
  colony.step(edit sheet, edit rng)
  World { sheet, colony, rng }
}

// Whether every spider, strand, insect and belly is the same, and so is the luck that's to come.
pub fn is_same(take one: World, take other: World) -> Bool {
  one.colony == other.colony
    and one.sheet == other.sheet
    and one.insects == other.insects
    and one.ticks == other.ticks
    and one.rng.float() == other.rng.float()
}

// No insect comes by itself meanwhile.
pub fn run(edit world: World, ticks: Int) {
  for _ in 0..ticks {
    world.quiet_ticks = 0
    world.step()
  }
}

fn loudness_at(world: World, at: Vec2) -> Int {
  knot = world.sheet.knot_near(at, 5) else panic("there's no silk there")
  world.sheet.vibration.knots[knot].tremor.loudness()
}

test "a tickle is felt nearby first, and goes on until the finger is lifted" {
  var world = small_world()
  world.tickle_at(vec2(-20, 0))
  run(edit world, 10)
  expect loudness_at(world, vec2(-12, 0)) > 0 and loudness_at(world, vec2(20, 0)) == 0

  run(edit world, 200)
  expect loudness_at(world, vec2(20, 0)) > 0

  world.stop_tickling()
  run(edit world, 100)
  expect loudness_at(world, vec2(-20, 0)) == 0
}

// The place is on a strand that's east of the cut, but the nearest knot to it is on the west.
test "a tickle beside a cut shakes the strand under the finger, and nothing across the cut" {
  var world = small_world(9)
  world.cut(vec2(12, -40), vec2(12, 40))
  world.tickle_at(vec2(12.79, 4.61))
  run(edit world, 20)
  expect loudness_at(world, vec2(20, 5)) > 0 and loudness_at(world, vec2(4, 5)) == 0
}

test "tickling the air beside the sheet does nothing" {
  var world = small_world()
  world.tickle_at(vec2(60, 0))
  run(edit world, 5)
  expect world.sheet.vibration.knots.all(motion => motion.tremor.loudness() == 0)
}

test "left to itself, the colony goes on catching insects" {
  set_time_limit(120s)
  var world = World.mid_hunt(1, 1.6), catches = Set<Int>()
  for _ in 0..120 * ticks_per_second {
    world.step()
    catches.add(world.colony.larder.caught)
  }

  expect catches.size > 4
}

test "however many insects are dropped, only so many are held" {
  var world = small_world()
  for k in 0..30 {
    // They're far enough apart that the hole which one tears doesn't free another.
    world.drop(:moth, vec2(F32(k / 3) * 6 - 27, F32(k % 3) * 10 - 10))
    run(edit world, 4)
  }

  run(edit world, 100)
  expect world.insects.size == 8
  expect world.colony.count(:holding) == world.insects.sum(insect => insect.grip.holders.size)
}

test "a ninth insect makes the oldest tear free, and only that one" {
  var world = small_world()
  for k in 0..9 {
    expect world.insects.all(insect => insect.stage == :struggling)
    world.drop(:dragonfly, vec2(F32(k / 3) * 20 - 20, F32(k % 3) * 12 - 12))
    run(edit world, 30)
  }

  expect world.insects[0].stage == :fleeing
  expect world.insects[1..].count(insect => insect.stage == :struggling) == 8
}

test "an insect that misses the silk takes no other's place" {
  var world = small_world()
  for k in 0..8 {
    world.drop(:dragonfly, vec2(F32(k / 3) * 20 - 20, F32(k % 3) * 12 - 12))
    run(edit world, 30)
  }

  world.drop(:fly, vec2(70, 0))
  run(edit world, 30)
  expect world.insects.count(insect => insect.stage == :struggling) == 8
  expect world.insects[8].stage == :fleeing and world.sheet.gaps.is_empty()
}

test "a web of any shape has a place for every spider" {
  world = World(each(0..12), each(0.45, 1, 2.4))
  expect world.colony.spiders.size == 2000
  expect world.sheet.web.links.all(tied => not tied.is_empty())
}

test "a game of drops, a cut and a stroke goes just so" {
  set_time_limit(120s)
  var world = World(2, 1.6)
  world.drop(:moth, vec2(20, 0))
  play_to(edit world, 120)
  world.cut(vec2(0, -60), vec2(0, 20))
  world.drop(:fly, vec2(-40, 10))
  play_to(edit world, 300)
  world.tickle_at(vec2(-75, -20))
  for tick in 1..=300 {
    world.step()
    world.tickle_at(vec2(F32(tick) * 0.5 - 75, -20))
  }

  world.stop_tickling()
  expect Census.of(world) is Census { rushing: 6, listening: 1634, .. }
  expect census.news(world.insects) == "238 spiders have hold of the moth. It takes 520."
  expect world.sheet.gaps.size == 48

  play_to(edit world, 1300)
  expect Census.of(world) is Census { rushing: 0, listening: 1147, fed: 627, .. }
  expect census.news(world.insects)
    == "The moth made 1,495 portions: 455 spiders × 3 + 65 spiders × 2."

  play_to(edit world, 1800)
  expect Census.of(world).fed == 508 and world.sheet.gaps.size == 25
}

// Fails unless the web stays empty until this tick, in which an insect of this kind starts to fall.
fn expect_visitor(edit world: World, tick: Int, kind: Kind) {
  while world.ticks < tick {
    expect world.insects.is_empty()
    world.step()
  }

  expect world.insects.map(insect => (insect.kind, insect.stage)) == [(kind, Stage.falling)]
}

test "an insect blunders in once the web has been empty for seven seconds" {
  var world = World(2, 1.6)
  expect_visitor(edit world, 420, :dragonfly)
}

test "a finger keeps visitors away, even off the silk, and the seven seconds then start afresh" {
  var world = World(2, 1.6)
  play_to(edit world, 400)
  world.tickle_at(vec2(0, 70))
  play_to(edit world, 1000)
  world.stop_tickling()
  expect_visitor(edit world, 1420, :moth)
}

test "an insect reaches farther for the silk than a finger does" {
  for (y, plucked) in [(52, 1), (53, 0)] {
    var world = World(2, 1.6)
    world.tickle_at(vec2(0, F32(y)))
    expect world.sheet.vibration.knots.count(motion => motion.tremor.loudness() > 0) == plucked
  }

  for (y, stage) in [(53, Stage.struggling), (54, Stage.fleeing)] {
    var world = World(2, 1.6)
    world.drop(:fly, vec2(0, F32(y)))
    play_to(edit world, 24)
    expect world.insects[0].stage == stage
  }
}
