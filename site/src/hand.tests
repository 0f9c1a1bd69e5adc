import shading { vec2 }
import ./testing/worlds { small_world, tiny_world }
import ./world { is_same }

fn stroke(edit world: World, tool: Tool, points: [Vec2]) {
  var hand = Hand()
  hand.make(:press(tool, points[0]), edit world)
  for point in points[1..] { hand.make(:drag(point), edit world) }
  if points.size == 1 { hand.make(:tap(points[0]), edit world) }
  hand.make(:lift, edit world)

  // A pointer that's only passing over does nothing.
  hand.make(:drag(vec2(-30, 0)), edit world)
}

test "a drag cuts along its path and nowhere else" {
  var world = small_world()
  stroke(edit world, :cut, [vec2(10, -10), vec2(10, 0), vec2(10, 10)])
  expect world.sheet.gaps.size > 10
  for gap in world.sheet.gaps {
    strand = world.sheet.web.strands[gap.strand]
    (start, end) = (world.sheet.drape.spots[strand.start], world.sheet.drape.spots[strand.end])
    expect not strand.is_whole and min(start.x, end.x) < 11 and max(start.x, end.x) > 9
  }
}

test "the other tools cut nothing, and a tap drops one insect" {
  var world = small_world()
  tool = each(Tool.fly, Tool.moth, Tool.dragonfly, Tool.tickle)
  stroke(edit world, tool, [vec2(10, -10), vec2(10, 10)])
  stroke(edit world, tool, [vec2(10, 0)])
  expect world.sheet.gaps.is_empty() and world.tickle is none
  expect world.insects.map(insect => insect.kind.name)
    == if tool == :tickle { [] } else { [tool.name] }
}

test "only a tap with Follow chooses a spider, and it leaves the world alone" {
  var world = small_world(), hand = Hand()
  tool = each(Tool.all)
  hand.make(:press(tool, vec2(10, 0)), edit world)
  expect hand.choice(:drag(vec2(10, 0))) is none
  expect hand.choice(:tap(vec2(10, 0))) == if tool == :follow { vec2(10, 0) } else { none }

  hand.make(:tap(vec2(10, 0)), edit world)
  expect is_same(world, small_world()) == (tool == :follow)
}

// Each move is a tool, where it's pressed, where it's dragged to, and the ticks that then pass.
test "whatever the viewer does, every holder has an insect and every portion is counted" (
  moves: List<(Tool, i8, i8, i8, i8, u8)>,
) {
  set_time_limit(120s)
  var world = tiny_world(1), shared = 0
  for (tool, x, y, to_x, to_y, ticks) in moves.first_items(12) {
    (from, to) = (vec2(F32(x), F32(y)) / 5, vec2(F32(to_x), F32(to_y)) / 5)
    stroke(edit world, tool, if tool == :cut { [from, to] } else { [from] })
    for _ in 0..ticks {
      world.step()
      shared += world.insects
        .filter(it => it.stage == :eaten and it.progress() == 0)
        .sum(it => it.portions)
    }

    holders = world.insects.flat_map(insect => insect.grip.holders)
    expect Set.of(holders).size == holders.size == world.colony.count(:holding)
    expect world.colony.larder.caught == shared
    expect world.sheet.gaps.size == world.sheet.web.strands.count(strand => not strand.is_whole)
  }
}

test "a stroke that's over before the next tick does no more than a tap" {
  var stroked = small_world(), tapped = small_world()
  stroke(edit stroked, :tickle, [vec2(-10, 0), vec2(0, 0), vec2(10, 0)])
  stroke(edit tapped, :tickle, [vec2(-10, 0)])
  stroked.step()
  tapped.step()
  expect is_same(stroked, tapped)
}
