// The spider that the viewer is following. Nothing here can change the world.
import shading { Vec2 }
import ./pose { Pose }
import ./reading { Reading }
import ./rules/larder { SpiderId }
import ./world { World }

// A tap chooses a spider that's within this many centimeters.
const choosing_reach: F32 = 5

pub type Watch { pub readonly spider: SpiderId, pub readonly latest: Reading }

pub fn Watch.new(spider: SpiderId, world: World) -> Watch {
  Watch { spider, latest: Reading.of(world, spider) }
}

// Call this after each tick.
pub fn Watch.observe(edit self, world: World) { @latest = Reading.of(world, @spider) }

pub fn spider_near(at: Vec2, poses: [Pose]) -> SpiderId? {
  distances = poses.map(pose => (pose.at - at).length())
  least = try distances.min()
  if least <= choosing_reach { distances.find(least) } else { none }
}
