import shading { vec2 }
import ./reading { Reading }
import ./testing/worlds { small_world }
import ./world { World, run }

fn marks_in(world: World, id: Int) -> List<Mark> {
  marks_of(world.colony.spiders[id], world.sheet.web)
}

fn hunt() -> World {
  var world = World(1, 1.6)
  world.drop(:moth, vec2(0, 0))
  run(edit world, 150)
  world
}

test "a spider between two knots has one strand outlined, until that's cut" {
  var world = hunt()
  id = world.colony.spiders.find_where(it => not it.place.is_at_knot()) else panic("nobody")
  place = world.colony.spiders[id].place
  expect marks_in(world, id).map(mark => mark.link.strand) == [place.link.strand]

  world.cut(world.sheet.spot_of(place), world.sheet.spot_of(place))
  expect marks_in(world, id).is_empty()
}

test "a cut takes away a strand's outline and its arrow, but not what the spider felt" {
  var world = hunt()
  id = world.colony.spiders.find_where(spider => {
    spider.place.is_at_knot()
      and spider.mood == :listening
      and world.sheet.web.links[spider.place.link.to].size == 5
      and spider.memory.feeling.clues.size == 2
      and spider.memory.feeling.clues[0].way.link.length > 300
  }) else panic("nobody")

  (felt, clues) = (Reading.of(world, id), copy world.colony.spiders[id].memory.feeling.clues)
  arrows = clues.map(clue => Mark { link: clue.way.link, arrow: :plain })
  expect marks_in(world, id).size == 5
  expect marks_in(world, id).filter(mark => mark.arrow != :absent) == arrows

  middle = world.sheet.spot_of(clues[0].way.advanced(clues[0].way.link.length * 2 / 3))
  world.cut(middle, middle)
  expect marks_in(world, id).size == 4
  expect marks_in(world, id).filter(mark => mark.arrow != :absent) == [arrows[1]]
  expect Reading.of(world, id) == felt

  world.step()
  expect Reading.of(world, id) != felt
}

test "a runner's bold arrow points the way that it has just gone, and nobody else has one" {
  var world = small_world(), runners = 0
  world.drop(:fly, vec2(0, 0))
  for _ in 0..200 {
    world.step()
    for id, spider in world.colony.spiders {
      bold = marks_in(world, id).filter(mark => mark.arrow == :bold).map(mark => mark.link)
      expect bold == if spider.mood == :rushing { [spider.place.link] } else { [] }
      runners += bold.size
    }
  }

  expect runners > 1000
}
