// The forest behind the web, which is far out of focus: mist, the moon and layers of leaves.
import gpu
import graphics { RenderPass }
import shading {
  Camera2d, Quad, Rgb, Rgba, Vec2, exp, mix, noise, random, rgb, sin, smoothstep, vec2,
}

const night = rgb(0.0008, 0.002, 0.007)
const mist = rgb(0.002, 0.016, 0.03)
const moon = rgb(0.012, 0.04, 0.085)

// A leaf that shuts out the mist, or a gap in the canopy that the lens turns into a disc.
data Blur { at: Vec2, radius: F32, angle: F32, color: Rgba, is_leaf: Bool }

// It's too far away to move with the camera, so it has one of its own, whose longer side is 1.
pub fn draw(edit pass: RenderPass, view: Vec2, time: F32) {
  size = view / max(view.x, view.y)
  pass.camera = Camera2d { top_left: vec2(0, 0), size }
  pass.fill(pixel => sky(pixel.position_2d(), time))
  pass.draw_quads(
    gpu.Buffer.of(List.filled_by(130, k => blur(k, size, time))),
    :alpha,
    blur => blur.quad(),
    (pixel, blur) => blur.color_at(pixel.uv * 2 - vec2(1, 1)),
  )
}

fn sky(at: Vec2, time: F32) -> Rgb {
  from_moon = at - vec2(0.2, -0.12)
  beams = noise(vec2(from_moon.x.atan2(from_moon.y) * 7, time * 0.05))
  clouds = noise(at * 3.5 + vec2(time * 0.012, 0))
  night
    + mist * (clouds * exp(from_moon.length() * -0.9))
    + moon * (exp(from_moon.length() * -3.6) * (0.6 + beams))
}

fn blur(k: Int, size: Vec2, time: F32) -> Blur {
  (place, luck) = (vec2(random(k * 4), random(k * 4 + 1)), random(k * 4 + 2))
  sway = sin(time * (0.2 + luck * 0.3) + F32(k))
  at = place * size + vec2(sway * 0.004, 0)
  if k % 2 == 0 {
    angle = 0.6 + random(k * 4 + 3) * 1.8 + sway * 0.05
    return Blur {
      at,
      radius: mix(0.05, 0.13, luck),
      angle,
      color: night.with_alpha(0.5),
      is_leaf: true,
    }
  }

  tint = rgb(0.02, 0.08, 0.14).mix(rgb(0.02, 0.1, 0.07), random(k * 4 + 3))
  alpha = (0.2 + sway * 0.1) * (1.1 - place.y) * (1.2 - luck)
  Blur {
    at,
    radius: mix(0.009, 0.028, luck),
    angle: 0,
    color: tint.with_alpha(alpha),
    is_leaf: false,
  }
}

fn Blur.quad(self) -> Quad { Quad.rectangle(@at, vec2(2, 2) * @radius, @angle) }

fn Blur.color_at(self, point: Vec2) -> Rgba {
  cover = if @is_leaf {
    smoothstep(0.1, -0.08, point.y.abs() - (0.75 - point.x * point.x) * 0.4)
  } else {
    smoothstep(1, 0.8, point.length())
  }

  @color.rgb().with_alpha(@color.a * cover)
}
