// The spiders, which flare like embers as they run and turn amber as they listen. One that
// has eaten glows green.
import gpu
import graphics { RenderPass }
import shading { Quad, Rgb, Rgba, Vec2, direction, mix, rgb, saturate, sin, smoothstep, vec2 }
import ../geometry { distance_to_line, seen_facing }
import ../pose { Pose }
import ./lens { Lens }
import ./portions { food_light }

const resting_color = rgb(0.3, 0.045, 0.02)
const listening_color = rgb(0.48, 0.23, 0.07)
const rushing_color = rgb(4, 0.6, 0.04)

// From here on, a spider faces along x, and 1 is about the length of its body.
const reach: F32 = 1.35

pub fn draw(edit pass: RenderPass, poses: [Pose], lens: Lens) {
  pass.draw_quads(
    gpu.Buffer.of(poses),
    :premultiplied,
    pose => Quad.square(pose.at, pose.size * reach + lens.pixel),
    (pixel, pose) => color_at(pixel.position_2d(), pose, lens),
  )
}

fn color_at(at: Vec2, pose: Pose, lens: Lens) -> Rgba? {
  point = seen_facing(at - pose.at, pose.heading) / pose.size
  if point.length() > reach + lens.pixel { return none }

  swelling = pose.fullness * 0.09
  abdomen = ((point - vec2(-0.3 - swelling, 0)) * vec2(0.82, 1)).length() - 0.27 - swelling
  thorax = ((point - vec2(0.15, 0)) * vec2(0.85, 1)).length() - 0.17
  body = lens.cover(min(abdomen, thorax) * pose.size)
  legs = lens.cover_line(distance_to_legs(point, pose) * pose.size, 0.036 - point.length() * 0.017)

  color = color_of(pose)
  belly = if abdomen < thorax { saturate(pose.fullness * 1.2) } else { 0 }
  body_color = shade_body(color.mix(food_light * 0.8, belly), point, min(abdomen, thorax))
  leg_color = color * (0.4 + sin(point.length() * 21) * 0.2)

  // Its shadow sets it apart from the others in a huddle.
  shadow = smoothstep(0.16, 0, min(abdomen, thorax)) * 0.6
  cover = max(body, legs)
  (leg_color.mix(body_color, body) * cover).with_alpha(max(cover, shadow))
}

// The small ones are younger, and paler.
fn color_of(pose: Pose) -> Rgb {
  age = rgb(1.2, 1.35, 1.5).mix(rgb(0.8, 0.65, 0.6), smoothstep(0.75, 1.15, pose.size))
  resting_color.mix(listening_color, pose.poise).mix(rushing_color, pose.haste) * age
}

// The body is lighter where it bulges, and has a dark, notched stripe down its back.
fn shade_body(color: Rgb, point: Vec2, distance: F32) -> Rgb {
  stripe = smoothstep(0.03, 0, point.y.abs() - 0.03 - sin(point.x * 48) * 0.025)
    * smoothstep(0, -0.1, point.x)
  color * ((0.25 + saturate(distance * -6) * 1.3) * (1 - stripe * 0.6))
}

// The two sides mirror each other, but step in turn. To listen, the front legs reach forward.
fn distance_to_legs(point: Vec2, pose: Pose) -> F32 {
  (mirrored, hip) = (vec2(point.x, point.y.abs()), vec2(0.14, 0.04))
  side: F32 = if point.y < 0 { 3.14 } else { 0 }
  var nearest: F32 = 9
  for k in 0..4 {
    leg = F32(k)
    swing = sin(pose.gait + side + leg * 3.14) * mix(0.1, 0.3, pose.haste)
    angle = 0.72 + leg * 0.53 + swing - pose.poise * saturate(1 - leg * 0.6) * 0.3
    length = 0.36 + (leg - 1.7).abs() * 0.1 + pose.poise * 0.04
    knee = hip + direction(angle) * length
    foot = knee + direction(angle + (leg - 1.5) * mix(0.42, 0.22, pose.poise)) * length
    nearest = min(
      nearest,
      min(distance_to_line(mirrored, hip, knee), distance_to_line(mirrored, knee, foot)),
    )
  }

  nearest
}
