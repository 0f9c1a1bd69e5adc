// The shapes and markings of the insects. Each faces along x, and fits in a circle of radius 1.
// Its parts are painted from the bottom up, in colors that are premultiplied by their alpha.
import shading { Rgb, Rgba, Vec2, direction, noise, rgb, saturate, sin, smoothstep, vec2 }
import ../geometry { distance_to_line, seen_facing }
import ./blending { over }

// The point that's being painted. Insects are symmetrical, so `at` folds one side onto the other.
pub data Dab { point: Vec2, pixel: F32, flap: F32 }

pub fn Dab.at(point: Vec2, pixel: F32, flap: F32) -> Dab {
  Dab { point: vec2(point.x, point.y.abs()), pixel, flap }
}

// `distance` is to the shape's edge, and is negative inside it.
fn Dab.paint(self, color: Rgb, distance: F32, opacity: F32 = 1) -> Rgba {
  color.opaque() * (saturate(0.5 - distance / @pixel) * opacity)
}

// An oval that's shaded to look round.
pub fn Dab.bulge(self, color: Rgb, center: Vec2, radii: Vec2) -> Rgba {
  outward = ((@point - center) / radii).length()
  roundness = saturate(1 - outward * outward)
  @paint(color * (0.2 + roundness * 0.7 + roundness.powi(8) * 0.6), (outward - 1) * radii.y)
}

fn Dab.legs(self, color: Rgb, hip: Vec2, length: F32) -> Rgba {
  var nearest: F32 = 1
  for k in 0..3 {
    angle = 0.8 + F32(k) * 0.7 + sin(F32(k) * 2 + @flap * 5) * 0.2
    knee = hip + direction(angle) * length
    foot = knee + direction(angle + F32(k) * 0.6 - 0.7) * length
    nearest =
      min(nearest, min(distance_to_line(@point, hip, knee), distance_to_line(@point, knee, foot)))
  }

  @paint(color, nearest - length * 0.05)
}

// A point of a wing. `along` goes from 0 at the root to 1 at the tip, `fan` is its angle from the
// wing's middle, and `edge` is its distance from the outline.
data Wing { along: F32, fan: F32, edge: F32 }

// A wing looks narrower as it's raised.
fn Dab.wing(self, root: Vec2, angle: F32, length: F32, width: F32) -> Wing {
  flat = vec2(@point.x, @point.y / (1 - @flap * 0.6))
  point = seen_facing(flat - root, direction(angle + @flap * 0.15))
  along = point.x / length
  outward = vec2(along * 2 - 1, point.y / (width * (0.55 + saturate(along) * 0.7))).length()
  Wing { along, fan: point.y.atan2(point.x + 0.06), edge: (outward - 1) * width }
}

// A clear wing, with veins, and a sheen that changes color along it.
fn Dab.glassy(self, wing: Wing, veins: F32) -> Rgba {
  ribs = smoothstep(0.75, 1, sin(wing.fan * veins))
  cells = smoothstep(0.85, 1, sin(wing.along * veins + (wing.fan * veins * 0.16).floor() * 2))
  lines = max(max(ribs, cells * 0.6), smoothstep(-0.02, 0, wing.edge))
  sheen =
    rgb(0.35, 0.6, 0.95).mix(rgb(0.9, 0.55, 0.9), 0.5 + 0.5 * sin(wing.along * 6 + wing.fan * 5))
  @paint(sheen * (0.45 + lines * 0.7), wing.edge, 0.5 + lines * 0.45)
}

pub fn fly(dab: Dab) -> Rgba {
  bands = 0.8 + 0.3 * sin(dab.point.x * 42)
  var color = dab.legs(rgb(0.2, 0.3, 0.4), vec2(0.15, 0.05), 0.36)
  color = over(dab.bulge(rgb(0.05, 0.4, 1.2) * bands, vec2(-0.28, 0), vec2(0.4, 0.26)), color)
  color = over(dab.glassy(dab.wing(vec2(0.18, 0.1), 2.45, 1, 0.2), 19), color)
  color = over(dab.bulge(rgb(0.08, 0.8, 0.7), vec2(0.18, 0), vec2(0.27, 0.22)), color)
  over(dab.bulge(rgb(1.1, 0.1, 0.1), vec2(0.5, 0.1), vec2(0.13, 0.11)), color)
}

// A luna moth: pale green, with an eyespot on each wing and a tail on the hind ones.
pub fn moth(dab: Dab) -> Rgba {
  tail = dab.wing(vec2(-0.2, 0.1), 2.85, 0.8, 0.055)
  var color =
    dab.paint(rgb(0.45, 0.75, 0.35).mix(rgb(0.9, 0.6, 0.4), saturate(tail.along)), tail.edge)
  color = over(moth_wing(dab, dab.wing(vec2(0.1, 0), 2.3, 0.78, 0.25), 0.7), color)
  color = over(moth_wing(dab, dab.wing(vec2(0.14, 0), 1.42, 1, 0.29), 1), color)

  feeler = dab.wing(vec2(0.3, 0.01), 0.55, 0.3, 0.035)
  color =
    over(dab.paint(rgb(0.9, 0.6, 0.2), feeler.edge, 0.6 + 0.4 * sin(feeler.along * 50)), color)
  fur = rgb(1, 0.97, 0.8) * (0.75 + noise(dab.point * vec2(25, 70)) * 0.4)
  color = over(dab.bulge(fur, vec2(-0.08, 0), vec2(0.27, 0.075)), color)
  over(dab.bulge(fur, vec2(0.19, 0), vec2(0.15, 0.09)), color)
}

fn moth_wing(dab: Dab, wing: Wing, brightness: F32) -> Rgba {
  spot = vec2(wing.along - 0.6, wing.fan * 0.6).length()
  veins = 1 - smoothstep(0.8, 1, sin(wing.fan * 30)) * 0.3
  color = (rgb(0.85, 1.05, 0.7).mix(rgb(0.25, 0.7, 0.3), saturate(wing.along * 1.3)) * veins)
    .mix(rgb(0.45, 0.16, 0.22), smoothstep(-0.035, -0.012, wing.edge))
    .mix(rgb(0.15, 0.04, 0.08), smoothstep(0.085, 0.07, spot))
    .mix(rgb(1.2, 0.85, 0.25), smoothstep(0.055, 0.04, spot))
  dab.paint(color * brightness, wing.edge)
}

pub fn dragonfly(dab: Dab) -> Rgba {
  segments =
    rgb(0.01, 0.04, 0.15).mix(rgb(0.1, 0.55, 1.6), smoothstep(-0.8, -0.3, sin(dab.point.x * 55)))
  var color = dab.legs(rgb(0.15, 0.25, 0.35), vec2(0.36, 0.02), 0.12)
  color = over(dab.glassy(dab.wing(vec2(0.25, 0), 1.8, 0.95, 0.115), 52), color)
  color = over(dab.glassy(dab.wing(vec2(0.35, 0), 1.4, 0.93, 0.095), 52), color)
  color = over(dab.bulge(segments, vec2(-0.36, 0), vec2(0.68, 0.045)), color)
  color = over(dab.bulge(rgb(0.2, 1, 0.45), vec2(0.31, 0), vec2(0.16, 0.08)), color)
  over(dab.bulge(rgb(0.15, 0.8, 1.4), vec2(0.51, 0.045), vec2(0.06, 0.055)), color)
}

// The silk that a catch is bound in, which is wound on turn by turn as `wrapping` goes to 1.
pub fn bundle(dab: Dab, wrapping: F32) -> Rgba {
  turns =
    max(noise(vec2(dab.point.dot(vec2(46, 17)), 3)), noise(vec2(dab.point.dot(vec2(41, -22)), 9)))
  silk = rgb(0.8, 0.95, 1.15) * (0.35 + turns)
  dab.bulge(silk, vec2(0, 0), vec2(0.62, 0.26 + turns * 0.02))
    * smoothstep(1, 1.15, turns + wrapping * 1.15)
}
