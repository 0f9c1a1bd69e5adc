import shading { vec2 }
import ./rules/silk
import ./testing/worlds { small_world }
import ./world { World, run }

pub fn grip_of(count: Size) -> Grip { Grip { holders: List.filled_by(count, id => id) } }

test "distances go along the silk, and stop at a cut" {
  var web = silk.row(4)
  web.tie(0, 2, 900)
  expect distances_from(web, 0) == [0, 200, 400, 600]

  web.set_whole(1, false)
  expect distances_from(web, 0) == [0, 200, 900, 1100]

  web.set_whole(3, false)
  expect distances_from(web, 0) == [0, 200, none, none]
  expect distance_to(Place { link: web.links[1][0], along: 50 }, web, distances_from(web, 0)) == 150
  expect distance_to(Place { link: web.links[1][1], along: 200 }, web, distances_from(web, 0))
    is none
  expect distance_to(Place { link: web.links[1][1], along: 99 }, web, distances_from(web, 0)) == 299
  expect distance_to(Place { link: web.links[1][1], along: 100 }, web, distances_from(web, 0))
    is none
}

// Hunters are all about the middle of the sheet, and none has hold of anything.
fn crowded_world() -> (World, KnotId) {
  var world = small_world()
  world.tickle_at(vec2(0, 0))
  run(edit world, 260)
  (world, world.sheet.knot_near(vec2(0, 0), 5) else panic("there's no silk there"))
}

// Leaves a knot tied to nothing.
fn cut_around(take web: Web, knot: KnotId) -> Web {
  for link in copy web.links[knot] { web.set_whole(link.strand, false) }
  web
}

test "a holder that's cut off lets go, and one that isn't holds on" {
  (world, knot) = crowded_world()
  var colony = copy world.colony, grip = Grip()
  grip.gather(world.sheet.web, knot, vec2(0, 0), 600, edit colony)
  first = copy grip.holders
  staying = first.filter(id => colony.spiders[id].place.nearest_knot() == knot)
  expect 0 < staying.size < first.size

  grip.gather(cut_around(world.sheet.web, knot), knot, vec2(0, 0), 600, edit colony)
  expect grip.holders == staying and colony.count(:holding) == staying.size
}

// One insect can tear a hole after the spiders have moved, and before the next gathers its holders.
test "nobody takes hold by the far end of a strand that has only just been cut" {
  (world, _) = crowded_world()
  hunter = world.colony.spiders.find_where(spider => {
    spider.mood.is_hunting and spider.place.nearest_knot() == spider.place.link.from
  }) else panic("nobody has just set off")

  knot = world.colony.spiders[hunter].place.link.to
  var colony = copy world.colony, grip = Grip()
  grip.gather(cut_around(world.sheet.web, knot), knot, vec2(0, 0), 1000, edit colony)
  expect not grip.holders.has(hunter)
}
