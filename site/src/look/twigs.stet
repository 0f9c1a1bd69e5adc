// The leafy twigs that the sheet is slung between. One reaches in to each anchor.
import gpu
import graphics { RenderPass }
import shading {
  Quad, Rgba, Vec2, direction, mix, noise, random, rgb, saturate, sin, smoothstep, vec2,
}
import ../drape { Drape }
import ../geometry { distance_to_line, seen_facing }
import ./lens { Lens }

const joints = 16
const joint_length: F32 = 3.4

// A leaf or a length of wood, from `base` to `tip`.
data Sprig { base: Vec2, tip: Vec2, width: F32, is_leaf: Bool, shade: F32 = 1 }

pub fn draw(edit pass: RenderPass, drape: Drape, lens: Lens) {
  var sprigs = List<Sprig>()
  for anchor in drape.anchors {
    add_twig(edit sprigs, drape.spots[anchor], anchor, lens.time)
  }

  sprigs.sort_by(sprig => sprig.shade)

  pass.draw_quads(
    gpu.Buffer.of(sprigs),
    :alpha,
    sprig => Quad.stroke(sprig.base, sprig.tip, sprig.width * 1.5 + lens.pixel),
    (pixel, sprig) => sprig.color_at(pixel.position_2d(), lens),
  )
}

// It's traced backward, from its tip toward a branch that's out of sight.
fn add_twig(edit sprigs: List<Sprig>, tip: Vec2, seed: Int, time: F32) {
  side: F32 = if seed % 2 == 0 { 1 } else { -1 }
  var at = tip, heading = tip.normalize_or_zero().rotate(direction(side * 0.95))
  for k in 0..joints {
    (luck, turn) = (random(seed * 40 + k), F32(k % 2) * 2 - 1)
    heading = heading.rotate(direction(turn * 0.14 - side * 0.04))
    next = at + heading * joint_length
    sprigs.push(Sprig { base: next, tip: at, width: 0.2 + F32(k) * 0.035, is_leaf: false })

    angle = turn * mix(1.4, 2.3, luck) + sin(time * 0.7 + luck * 20) * 0.04
    length = min(6 + F32(k) * 1.2, 13) + luck * 3
    leaf = next + heading.rotate(direction(angle)) * length
    sprigs.push(Sprig {
      base: next,
      tip: leaf,
      width: length * 0.19,
      is_leaf: true,
      shade: random(seed + k * 7),
    })

    at = next
  }
}

fn Sprig.color_at(self, at: Vec2, lens: Lens) -> Rgba {
  if @is_leaf { return @leaf_at(at, lens) }
  distance = distance_to_line(at, @base, @tip)
  moonlit =
    saturate((distance_to_line(at + vec2(-0.5, -0.8) * @width, @base, @tip) - distance) / @width)
  bark = rgb(0.008, 0.008, 0.01).mix(rgb(0.06, 0.075, 0.09), moonlit * (0.4 + noise(at * 3) * 0.6))
  bark.with_alpha(lens.cover(distance - @width))
}

// A leaf curves a little and is folded along its midrib, so one half catches more of the moon.
fn Sprig.leaf_at(self, at: Vec2, lens: Lens) -> Rgba {
  point = seen_facing(at - @base, (@tip - @base).normalize_or_zero())
  along = point.x / (@tip - @base).length()
  across = point.y - sin(along * 3.14) * @width * (@shade - 0.5) * 0.8
  blade = saturate((along - 0.07) / 0.93)
  edge = across.abs() - @width * sin(blade.pow(0.8) * 3.14) - 0.06 * (1 - along)

  ribs = sin((along - across.abs() / @width * 0.2) * 52)
  veins = max(smoothstep(0.11, 0.03, across.abs()), smoothstep(0.9, 1, ribs) * 0.5)
  fold = if across > 0 { 1 + across / @width * 0.6 } else { 0.55 }
  light =
    (0.25 + @shade) * (fold * (0.9 + ribs * 0.08) + veins * 0.8 + smoothstep(-0.2, 0, edge) * 0.8)
  color = rgb(0.003, 0.02, 0.016).mix(rgb(0.006, 0.03, 0.034), blade) * light
  color.with_alpha(if 0 < along < 1 { lens.cover(edge) } else { 0 })
}
