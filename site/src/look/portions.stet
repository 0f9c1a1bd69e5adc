// The portions of a catch, which fly from it as sparks, one for each.
import gpu
import graphics { RenderPass }
import shading { Quad, Vec2, random, rgb, saturate, sin, smoothstep }
import ../insect { Insect }
import ../world { World }
import ./lens { Lens }

pub const food_light = rgb(0.75, 1, 0.12)

const spark_radius: F32 = 0.42

// The share of the meal that each portion spends in the air.
const flight: F32 = 0.35

data Spark { at: Vec2, brightness: F32 }

pub fn draw(edit pass: RenderPass, world: World, lens: Lens) {
  var sparks = List<Spark>()
  for insect in world.insects {
    for place, share in insect.shares {
      goal = world.colony.poses[insect.grip.holders[place]].at
      for portion in 0..share { sparks.push(spark(insect, goal, place * 16 + portion)) }
    }
  }

  pass.draw_quads(
    gpu.Buffer.of(sparks),
    :add,
    spark => Quad.square(spark.at, spark_radius + lens.pixel),
    (pixel, spark) => {
      nearness = smoothstep(spark_radius + lens.pixel, 0, (pixel.position_2d() - spark.at).length())
      food_light.with_alpha(nearness.powi(3)) * spark.brightness
    },
  )
}

// Each one leaves at its own moment, and swings out wide on the way.
fn spark(insect: Insect, goal: Vec2, seed: Int) -> Spark {
  flown = saturate((insect.progress() - random(seed * 2) * (1 - flight)) / flight)
  outward = goal - insect.at
  arc = sin(flown * 3.14)
  swing = (outward * 0.9 + outward.perpendicular() * (random(seed * 2 + 1) - 0.5)) * arc
  Spark { at: insect.at + outward * flown + swing, brightness: saturate(arc * 3) * 1.7 }
}
