// Beads of dew on the knots, which twinkle by moonlight and flash as a pulse goes through.
import gpu
import graphics { RenderPass }
import shading { Quad, Rgb, Rgba, Vec2, exp, random, rgb, sin, smoothstep, vec2 }
import ../sheet { Sheet }
import ./lens { Lens }
import ./threads { signal_light }

data Bead { at: Vec2, radius: F32, light: Rgb }

pub fn draw(edit pass: RenderPass, sheet: Sheet, lens: Lens) {
  var beads = List<Bead>()
  for knot in 0..sheet.web.knot_count() by 3 {
    if not sheet.is_tied(knot) { continue }
    (luck, tremor) = (random(knot), sheet.vibration.knots[knot].tremor)
    twinkle = (0.5 + 0.5 * sin(lens.time * (0.3 + luck) + F32(knot))).powi(12)
    flash = exp(F32(tremor.lead) / -700) * F32(tremor.strength) / 1200
    light = rgb(0.3, 0.5, 0.8) * (0.5 + twinkle * 2.2) + signal_light * flash
    beads.push(Bead { at: sheet.drape.spots[knot], radius: 0.09 + luck.powi(3) * 0.2, light })
  }

  pass.draw_quads(
    gpu.Buffer.of(beads),
    :add,
    bead => Quad.square(bead.at, bead.radius + lens.pixel),
    (pixel, bead) => bead.color_at(pixel.position_2d(), lens),
  )
}

// A drop is dim in the middle, with a bright rim and a glint on the side toward the moon.
fn Bead.color_at(self, at: Vec2, lens: Lens) -> Rgba {
  point = (at - @at) / @radius
  glint = smoothstep(0.5, 0.1, (point + vec2(0.25, 0.35)).length())
  shine = 0.15 + min(point.length_squared(), 1) * 0.4 + glint * 1.5
  (@light * shine).with_alpha(lens.cover((point.length() - 1) * @radius))
}
