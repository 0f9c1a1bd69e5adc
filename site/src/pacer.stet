// Turns the time on the clock into ticks. They're all the same length in the world, so its speed is
// only a matter of how often it gets one.
import ./pose { Pose }
import ./world { World, ticks_per_second }

pub type Pace = full | slow | frozen

const slowdown = 10

// A hidden tab gets no frames, so a frame can make up for only so many ticks.
const longest_gap = 6.25

// Slow motion takes a tick early, and then has `lag` of it left to play, from 1 down to 0.
// `earlier` has the poses from before that tick.
pub type Pacer { unspent: F64 = 0.25, lag: F64 = 0.0, earlier: List<Pose> = [] }

pub fn Pacer.new() -> Pacer { Pacer {} }

// The number of ticks for a frame that comes this long after the last.
pub fn Pacer.ticks_due(edit self, seconds: F64, pace: Pace) -> Size {
  claim if pace == :frozen { result == 0 }

  var ticks: Size = 0
  match pace {
    :full => {
      (@unspent, @lag) = (min(@unspent + seconds * ticks_per_second, longest_gap), 0.0)
      while @unspent >= 1.0 { (@unspent, ticks) = (@unspent - 1.0, ticks + 1) }
    }
    :slow => {
      @lag -= min(seconds * ticks_per_second / slowdown, longest_gap)
      while @lag < 0.0 { (@lag, ticks) = (@lag + 1.0, ticks + 1) }
    }
    :frozen => @lag = 0.0
  }

  ticks
}

// Call this before each tick.
pub fn Pacer.remember(edit self, world: World) {
  if @lag > 0.0 { @earlier = world.colony.poses }
}

// Where the spiders are seen to be, which in slow motion is between two ticks.
pub fn Pacer.poses(self, world: World) -> List<Pose> {
  poses = world.colony.poses
  if @lag == 0.0 { return poses }
  List.filled_by(poses.size, id => poses[id].back_toward(@earlier[id], F32(@lag)))
}
