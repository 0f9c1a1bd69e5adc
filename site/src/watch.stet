// The spider that the viewer is following. Nothing here can change the world.
import shading { Vec2 }
import ./pacer { Pace }
import ./pose { Pose }
import ./reading { Reading }
import ./rules/larder { SpiderId }
import ./world { World, ticks_per_second }

// A tap chooses a spider that's within this many centimeters.
const choosing_reach: F32 = 5

pub const trace_ticks = 4 * ticks_per_second

// `trace` has a reading for each tick since the spider was chosen, as far back as it goes.
// The switches are part of the watch, so they go off when it ends. `steps` are the presses of Step
// that the world has yet to take.
pub type Watch {
  pub readonly spider: SpiderId,
  pub readonly trace: List<Reading>,
  pub is_slow: Bool = false,
  pub is_frozen: Bool = false,
  steps: Size = 0,
}
  claim 1 <= @trace.size <= trace_ticks

pub fn Watch.new(spider: SpiderId, world: World) -> Watch {
  Watch { spider, trace: [Reading.of(world, spider)] }
}

// Turns to another spider, and keeps the speed.
pub fn Watch.turn_to(edit self, spider: SpiderId, world: World) {
  if spider != @spider { (@spider, @trace) = (spider, [Reading.of(world, spider)]) }
}

pub fn Watch.pace(self) -> Pace {
  if @is_frozen { :frozen } else if @is_slow { :slow } else { :full }
}

pub fn Watch.ask_for_step(edit self) { (@is_frozen, @steps) = (true, @steps + 1) }

pub fn Watch.take_steps(edit self) -> Size { replace(edit @steps, 0) }

// Call this after each tick.
pub fn Watch.observe(edit self, world: World) {
  if @trace.size == trace_ticks { @trace.remove(0) }
  @trace.push(Reading.of(world, @spider))
}

pub fn Watch.latest(self) -> Reading { @trace[@trace.size - 1] }

pub fn spider_near(at: Vec2, poses: [Pose]) -> SpiderId? {
  distances = poses.map(pose => (pose.at - at).length())
  least = try distances.min()
  if least <= choosing_reach { distances.find(least) } else { none }
}
