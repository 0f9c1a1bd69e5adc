// How a spider holds itself. A pose shows what its spider does, and has no say in it.
import math
import random { Rng }
import shading { Vec2, mix }
import ./chance { between }
import ./sheet { Sheet }
import ./spider { Mood, Spider }

// `gait` is the angle that the legs have reached in their cycle. `haste` and `poise` run from 0 to
// 1, as it breaks into a run or stretches out its legs to listen. `lean` is how far it hangs to one
// side of its strand, so that two on the same one can both be seen. `focus` is the prey that it
// holds.
pub data Pose {
  at: Vec2,
  heading: Vec2,
  size: F32,
  lean: Vec2,
  gait: F32 = 0,
  haste: F32 = 0,
  poise: F32 = 0,
  fullness: F32 = 0,
  focus: Vec2 = Vec2.zero(),
}

pub fn Pose.new(spider: Spider, sheet: Sheet, edit rng: Rng) -> Pose {
  size = between(edit rng, 0.78, 1.12)
  lean = shading.direction(between(edit rng, 0, 7)) * between(edit rng, 0.1, 0.7)
  Pose {
    at: sheet.spot_of(spider.place) + lean,
    heading: sheet.heading_of(spider.place),
    size,
    lean,
  }
}

pub fn Pose.animate(edit self, spider: Spider, belly: Size, sheet: Sheet) {
  spread: F32 = if spider.mood == :holding { 1.35 } else { 1 }
  moved = (sheet.spot_of(spider.place) + @lean * spread - @at) * 0.6
  @at += moved
  if spider.mood is :rushing | :strolling {
    @gait = (@gait + moved.length().sqrt() * 1.5).floor_mod(math.tau)
    @turn_toward(sheet.heading_of(spider.place))
  } else if spider.mood == :holding {
    @gait = (@gait + 0.15).floor_mod(math.tau)
    @turn_toward(@focus - @at)
  }

  @haste = mix(@haste, haste_of(spider.mood), 0.25)
  @poise = mix(@poise, if spider.mood == :listening { 1 } else { 0 }, 0.2)
  @fullness = mix(@fullness, (F32(belly) / 3).sqrt(), 0.02)
}

// The pose that's a share of the way back to that of a tick ago, for slow motion.
pub fn Pose.back_toward(self, earlier: Pose, share: F32) -> Pose {
  Pose {
    ..self,
    at: @at.mix(earlier.at, share),
    heading: @heading.mix(earlier.heading, share).normalize_or_zero(),
    gait: @gait - (@gait - earlier.gait).floor_mod(math.tau) * share,
    haste: mix(@haste, earlier.haste, share),
    poise: mix(@poise, earlier.poise, share),
  }
}

table haste_of(mood: Mood) -> F32 {
  :rushing => 1
  :holding => 0.12
  else     => 0
}

fn Pose.turn_toward(edit self, heading: Vec2) {
  angle = @heading.cross(heading).atan2(@heading.dot(heading))
  @heading = @heading.rotate(shading.direction(angle * 0.3)).normalize_or_zero()
}
