import shading { vec2 }
import ./testing/worlds { small_world }
import ./world { run }

fn ticks_in(edit pacer: Pacer, seconds: Int, pace: Pace, frame_rate: Int) -> Int {
  var ticks = 0
  for _ in 0..seconds * frame_rate { ticks += pacer.ticks_due(1.0 / F64(frame_rate), pace) }
  ticks
}

test "slow is a tenth of the speed on any screen, and lost time is never made up" {
  var pacer = Pacer()
  frame_rate = each(20, 60, 75, 144)
  expect 59 <= ticks_in(edit pacer, 10, :slow, frame_rate) <= 61
  expect ticks_in(edit pacer, 60, :frozen, frame_rate) == 0
  expect ticks_in(edit pacer, 1, :full, frame_rate) == 60
}

test "a long gap between frames is skipped" {
  var pacer = Pacer()
  expect 6 <= pacer.ticks_due(3600.0, each(Pace.full, Pace.slow)) <= 7
}

test "in slow motion a spider moves a little in every frame, and never jumps" {
  var world = small_world(), pacer = Pacer()
  world.tickle_at(vec2(0, 0))
  run(edit world, 15)
  var shown = pacer.poses(world)
  for _ in 0..100 {
    for _ in 0..pacer.ticks_due(1.0 / 60.0, :slow) {
      pacer.remember(world)
      world.step()
    }

    last = replace(edit shown, pacer.poses(world))
    moves = List.filled_by(shown.size, id => (shown[id].at - last[id].at).length())
    expect moves.count(move => move > 0.015) > 30 and moves.all(move => move < 0.1)
    for id, pose in shown { expect (pose.gait - last[id].gait).cos() > 0.98 }
  }

  // Once it's frozen, the picture is of the same tick as the card.
  _ = pacer.ticks_due(1.0 / 60.0, :frozen)
  expect pacer.poses(world) == world.colony.poses
}
