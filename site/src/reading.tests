import shading { vec2 }
import ./colony { colony_of }
import ./rules/senses { Place }
import ./rules/vibration { tremor_speed }
import ./sheet { sheet_of }
import ./spider { Mood, hunter }
import ./testing/screen { Screen }
import ./testing/worlds { opening_twin, run_until }
import ./watch
import ./world { after_one_turn, run }

// A spider on a knot feels footsteps of 400, and a signal along its one strand. `crowd` other
// hunters are on the knot at the far end.
fn after_feeling(signal: Loudness, mood: Mood, crowd: Size) -> Reading {
  var sheet = sheet_of([vec2(0, 0), vec2(1.705, 0)], [(0, 1)])
  if signal > 0 { sheet.pluck(1, signal + tremor_speed, 0) }
  sheet.step()
  sheet.tread(0, 400)

  link = sheet.web.links[0][0]
  ahead = List.filled(crowd, hunter(Place { link, along: link.length }, :listening))
  spiders = [hunter(Place { link: link.reversed(), along: link.length }, mood)] + ahead
  reading = Reading.of(after_one_turn(sheet, colony_of(spiders, sheet)), 0)
  expect reading.signal == signal and reading.footsteps == 400
  expect reading.has_run == (reading.doing == :running)
  reading
}

test "a listener says what it's waiting for, and blames a crowd only if nothing else stops it" {
  crowd = each(0, 4)
  expect after_feeling(0, :listening, crowd).sentence() == "It listens, and feels no signal."
  expect after_feeling(400, :listening, crowd).sentence()
    == "Footsteps drown the signal, so it holds still."
  expect after_feeling(each(401, 2000), :listening, crowd).sentence()
    == "It waits for a signal over 5 times the footsteps."
  expect after_feeling(2001, :listening, crowd).sentence()
    == if crowd == 0 { "It runs toward the signal." } else { "It waits for room." }
}

test "a runner keeps going while the signal is any louder than the footsteps, if there's room" {
  expect after_feeling(401, :rushing, 3).sentence() == "It runs toward the signal."
  expect after_feeling(401, :rushing, 4).sentence() == "It waits for room."
  expect after_feeling(400, :rushing, 0).sentence()
    == "Footsteps drown the signal, so it holds still."
}

fn words(world: World, id: SpiderId) -> (Text, Text) {
  reading = Reading.of(world, id)
  (reading.sentence(), reading.belly_words())
}

// This seed's moth has 1,326 portions, and just 520 spiders catch it.
test "a holder names its own insect, and its own share" {
  set_time_limit(120s)
  var world = World(180, 1.6)
  world.drop(:moth, vec2(-30, 0))
  run(edit world, 350)
  world.drop(:dragonfly, vec2(60, 0))
  while world.insects[0].grip.holders.size < 287 { world.step() }
  (early, late) = (world.insects[0].grip.holders[285], world.insects[0].grip.holders[286])
  expect words(world, early) == ("It has hold of the moth.", "Hungry")

  run_until(edit world, :wrapped)
  expect world.insects[0].grip.holders.size == 520
  expect words(world, early) == ("It's wrapping the moth.", "Hungry")
  expect words(world, world.insects[1].grip.holders[0])
    == ("It has hold of the dragonfly.", "Hungry")

  run_until(edit world, :eaten)
  expect words(world, early) == ("It got 3 of the moth's 1,326 portions.", "3 portions")
  expect words(world, late) == ("It got 2 of the moth's 1,326 portions.", "2 portions")

  while world.insects[0].kind == :moth { world.step() }
  expect words(world, early).0 == "It's fed, and sits out the hunt."
  expect words(world, late).0 == "It's fed, and sits out the hunt."

  while world.colony.larder.bellies[late] > 1 { world.step() }
  expect words(world, late) == ("It's fed, and sits out the hunt.", "1 portion")
}

test "in the tick when it digests its last portion, a spider is still fed" {
  set_time_limit(120s)
  var world = opening_twin()
  id = watch.spider_near(Screen.of(world).place_at(vec2(278.9, 154.1)), world.colony.poses)
    else panic("nobody")
  for _ in 0..2254 { world.step() }
  reading = Reading.of(world, id)
  expect world.colony.larder.bellies[id] == 0
    and reading.signal == 5176
    and reading.footsteps == 552
  expect words(world, id) == ("It's fed, and sits out the hunt.", "1 portion")

  world.step()
  expect Reading.of(world, id).signal == 5063
  expect words(world, id) == ("It runs toward the signal.", "Hungry")
}

test "in the tick when a cut costs hungry spiders their hold, each has just let go" {
  set_time_limit(120s)
  var world = World(2, 1.6)
  world.drop(:moth, vec2(-45, -15))
  run(edit world, 400)
  holders = copy world.insects[0].grip.holders
  world.cut(vec2(-48, -70), vec2(-48, 70))
  world.step()
  parted = holders.filter(id => not world.insects[0].grip.holders.has(id))
  expect holders.size == 229 and parted.size == 85
  for id in parted { expect words(world, id) == ("It has just let go.", "Hungry") }

  world.step()
  for id in 0..2000 { expect words(world, id).0 != "It has just let go." }
}

test "beyond a cut, a spider feels nothing of a hunt, and rests or strolls" {
  set_time_limit(120s)
  var world = World(1, 1.6), said = Set<Text>()
  world.cut(vec2(0, -60), vec2(0, 60))
  world.drop(:moth, vec2(20, 0))
  ids = List.filled_by(2000, id => id)
  id = ids.min_by(id => (world.colony.poses[id].at - vec2(-20, 0)).length()) else panic("nobody")
  for _ in 0..900 {
    world.step()
    reading = Reading.of(world, id)
    expect reading.signal == 0 and world.colony.spiders[id].memory.feeling.clues.is_empty()
    said.add(reading.sentence())
  }

  expect said == Set.of<Text>(["It rests.", "It strolls."])
  expect world.colony.count(:holding) > 100
}
