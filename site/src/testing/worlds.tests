// Worlds for tests to play in.
import shading { Vec2 }
import ../insect { Stage }
import ../rules/larder { SpiderId }
import ../world { World, run }

// A quarter of the usual sheet, 80 by 50 centimeters.
pub fn small_world(seed: Int = 1) -> World { World(seed, 1.6, area: 4000) }

// The fewer spiders there are, the less their footsteps mask, and the longer a rush can last.
pub fn tiny_world(seed: Int) -> World { World(seed, 1.6, area: 1500) }

// The world that `open_page` leaves on the screen.
pub fn opening_twin() -> World {
  var twin = World.mid_hunt(1, 1.6)
  run(edit twin, 6)
  twin
}

// The world that `open_quiet_web` leaves on the screen.
pub fn quiet_twin() -> World {
  var twin = World(2, 1.6)
  run(edit twin, 6)
  twin
}

// Runs to the end of a tick. Unlike `run`, it lets insects come by themselves.
pub fn play_to(edit world: World, tick: Int) {
  while world.ticks < tick { world.step() }
}

// Runs until the first insect reaches a stage, and fails if it's gone before that.
pub fn run_until(edit world: World, stage: Stage) {
  while world.insects[0].stage != stage { world.step() }
}

// A spider near a place that has no other close by, so that a tap can't miss it.
pub fn loner_near(twin: World, at: Vec2) -> SpiderId {
  poses = twin.colony.poses
  List
      .filled_by(poses.size, id => id)
      .sorted_by(id => (poses[id].at - at).length())
      .first_where(id => poses.count(pose => (pose.at - poses[id].at).length() < 1.5) == 1)
    else panic("they're all in a heap")
}
