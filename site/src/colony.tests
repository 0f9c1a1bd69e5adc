import shading { Vec2, vec2 }
import ./rules/silk { KnotId }
import ./sheet { sheet_of }
import ./testing/worlds { small_world }
import ./world { World, run }

pub fn colony_of(spiders: List<Spider>, sheet: Sheet) -> Colony {
  var rng = random.new(1)
  poses = spiders.map(spider => Pose(spider, sheet, edit rng))
  Colony { spiders, poses, larder: Larder(spiders.size) }
}

fn count_within(world: World, at: Vec2, radius: F32) -> Int {
  world.colony.spiders.count(spider => (world.sheet.spot_of(spider.place) - at).length() < radius)
}

// The number of spiders that are rushing, at each tick.
fn watch(edit world: World, ticks: Int) -> List<Int> {
  var counts = List<Int>()
  for _ in 0..ticks {
    world.step()
    counts.push(world.colony.count(:rushing))
  }

  counts
}

test "the crowd advances in rushes, and between them everybody holds still" {
  var world = small_world(each(1..=3))
  world.tickle_at(vec2(0, 0))
  spells = watch(edit world, 320).chunks_by(count => count > 0)
  rushes = spells.filter(spell => spell[0] > 0 and (spell.max() else 0) > 100)
  pauses = spells.filter(spell => spell[0] == 0 and spell.size >= 15)
  expect rushes.size == 4 and pauses.size == 4
}

test "it's their footsteps that stop them, since the signal is still there" {
  var world = small_world()
  world.tickle_at(vec2(0, 0))
  _ = watch(edit world, 40)
  no_crowds = Crowds(world.sheet.web)
  masked = world.colony.spiders.count(spider => {
    feeling = senses.feel(world.sheet.web, world.sheet.vibration, no_crowds, spider.place)
    spider.mood == :listening and feeling.signal() > 1000 and feeling.din * 3 > feeling.signal()
  })

  expect masked > 250
}

test "hunters close in on a tickle, and go home once it has stopped" {
  var world = small_world()
  at = vec2(-10, 0)
  usual = count_within(world, at, 12)
  world.tickle_at(at)
  run(edit world, 600)
  expect count_within(world, at, 12) > usual * 3

  world.stop_tickling()
  run(edit world, 1200)
  expect count_within(world, at, 12) < usual * 3 / 2
}

test "with nothing to feel, nobody hunts" {
  var world = small_world()
  expect watch(edit world, 300).all(count => count == 0)
  expect world.colony.count(:strolling) > 0 and world.colony.count(:listening) == 0
}

test "nobody beyond a cut right across the sheet feels the hunt, or joins it" {
  var world = small_world(each(1..=3))
  world.cut(vec2(0, -40), vec2(0, 40))
  world.drop(:dragonfly, vec2(-5, 0))
  for _ in 0..400 {
    world.step()
    for spider in world.colony.spiders {
      expect spider.place.is_at_knot() or world.sheet.web.is_whole(spider.place.link)
      if world.sheet.drape.rest[spider.place.link.to].x > 0 {
        expect spider.mood is :resting | :strolling
      }
    }
  }

  expect world.colony.count(:holding) > 30
}

// How far the spiders that start east of the middle go, on average, after a tickle that's due west.
fn journey(take world: World) -> Vec2 {
  before = copy world.colony.poses
  world.tickle_at(vec2(-8, -12))
  run(edit world, 240)

  var total = vec2(0, 0), count: F32 = 0
  for id, pose in before {
    if (pose.at - vec2(8, -12)).length() > 6 { continue }
    total += world.colony.poses[id].at - pose.at
    count += 1
  }

  total / count
}

test "a cut turns hunters aside, and they make for its end" {
  var world = small_world()
  direct = journey(world)
  expect direct.x < -5 and direct.y.abs() < 2

  world.cut(vec2(0, -40), vec2(0, 12))
  detour = journey(world)
  expect detour.y > 5 and detour.y > detour.x.abs() * 2
}

// A pulse from knot 0 reaches a hunter on knot 3 by way of knot 1, and a little more faintly by way
// of knot 2. Returns the knot that it makes for, once four others have set off from a place.
fn choice_behind(from: KnotId, to: KnotId, along: Size) -> KnotId {
  var sheet = sheet_of(
    [vec2(0, 0), vec2(4, 0), vec2(4, 2), vec2(8, 0), vec2(4, -4)],
    [(0, 1), (0, 2), (1, 3), (2, 3), (1, 4)],
  )

  sheet.pluck(0, 9000, 0)
  for _ in 0..8 { sheet.step() }

  var rng = random.new(1)
  link = sheet.web.links[from].first_where(link => link.to == to) else panic("no such strand")
  last = sheet.web.links[3][0].reversed()
  places = List.filled(4, Place { link, along }) + [Place { link: last, along: last.length }]
  var colony = colony_of(places.map(place => Spider(place, edit rng)), sheet)
  colony.step(edit sheet, edit rng)
  expect colony.count(:rushing) == 5
  colony.spiders[4].place.link.to
}

test "a hunter isn't turned aside by a crowd on a strand that it doesn't touch" {
  expect choice_behind(4, 1, 100) == 1
}

test "a hunter goes round a crowd that's on the strand ahead, or on the knot at its end" {
  expect choice_behind(3, 1, 100) == 2
  expect choice_behind(4, 1, 399) == 2
}
