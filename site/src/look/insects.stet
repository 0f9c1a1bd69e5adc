// The insects, as they fall, flap and fly away. anatomy.stet has their shapes.
import gpu
import graphics { RenderPass }
import shading { Quad, Rgba, Vec2, direction, sin, smoothstep }
import ../geometry { seen_facing }
import ../insect { Insect, Kind }
import ./anatomy { Dab }
import ./blending { over }
import ./lens { Lens }

// `flap` runs from 0, with the wings spread flat, to 1 with them raised. `wrapping` runs
// from 0 to 1 too, as the spiders bind it.
data Figure {
  kind: Kind,
  at: Vec2,
  heading: Vec2,
  radius: F32,
  flap: F32,
  opacity: F32,
  wrapping: F32,
}

pub fn draw(edit pass: RenderPass, insects: [Insect], lens: Lens) {
  pass.draw_quads(
    gpu.Buffer.of(insects.map(insect => figure_of(insect, lens))),
    :premultiplied,
    figure => Quad.square(figure.at, figure.radius * 1.15),
    (pixel, figure) => figure.color_at(pixel.position_2d(), lens),
  )
}

fn figure_of(insect: Insect, lens: Lens) -> Figure {
  // It looks larger and fainter while it's above the sheet.
  height = match insect.stage {
    :falling => 1 - insect.progress().powi(2)
    :fleeing => insect.progress()
    else => 0
  }

  (wrapping, eaten): (F32, F32) = match insect.stage {
    :wrapped => (insect.progress(), 0)
    :eaten => (1, insect.progress())
    else => (0, 0)
  }

  // One that's dropped while the world is frozen has to be seen as it waits to fall.
  least_opacity: F32 = if insect.stage == :falling { 0.25 } else { 0 }
  Figure {
    kind: insect.kind,
    at: insect.at,
    heading: direction(insect.angle + sin(lens.time * 31) * insect.thrash * 0.09),
    radius: insect.kind.radius * (1 + height * 1.2 - eaten * 0.8),
    flap: (0.5 + 0.5 * sin(lens.time * 52)) * insect.thrash + wrapping * 1.1,
    opacity: max(1 - height.powi(2) - eaten.powi(6), least_opacity),
    wrapping,
  }
}

fn Figure.color_at(self, at: Vec2, lens: Lens) -> Rgba {
  point = seen_facing(at - @at, @heading) / @radius
  dab = Dab.at(point, lens.pixel / @radius, @flap)
  color = match @kind {
    :fly => anatomy.fly(dab)
    :moth => anatomy.moth(dab)
    :dragonfly => anatomy.dragonfly(dab)
  }

  bundle = anatomy.bundle(Dab { ..dab, point }, @wrapping)
  over(bundle, color * smoothstep(1, 0.7, @wrapping)) * @opacity
}
