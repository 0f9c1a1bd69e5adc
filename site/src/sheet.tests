import shading { vec2 }
import ./world { run, small_world }

test "the spiders leave a cut for a while, and then mend all of it" {
  var world = small_world(each(1..=3))
  world.cut(vec2(0, -40), vec2(0, 40))
  cuts = world.sheet.gaps.size
  run(edit world, mending_delay)
  expect world.sheet.web.strands.count(strand => not strand.is_whole) == cuts

  run(edit world, 4000)
  expect world.sheet.gaps.is_empty() and world.sheet.web.strands.all(strand => strand.is_whole)
}

test "a gap with no spider by it stays open" {
  var rng = random.new(1)
  var sheet = Sheet(vec2(40, 25), edit rng)
  sheet.cut(vec2(0, -20), vec2(0, 20), 0)
  nobody = List.filled(sheet.web.knot_count(), false)
  for _ in 0..mending_delay * 2 {
    sheet.step()
    sheet.mend(nobody)
  }

  expect sheet.gaps.size > 5 and sheet.gaps.all(gap => gap.spun == 0)
}

test "a sheet that's cut to shreds holds its shape, and is spun again" {
  var world = small_world()
  for x in -40..=40 { world.cut(vec2(F32(x), -40), vec2(F32(x), 40)) }
  world.drop(:moth, vec2(0, 0))
  run(edit world, 600)
  drape = copy world.sheet.drape
  for knot, spot in drape.spots { expect (spot - drape.rest[knot]).length() < 10 }

  run(edit world, 6000)
  expect world.sheet.gaps.size < world.sheet.web.strands.size / 50
}
