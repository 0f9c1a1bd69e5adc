// The spider that's being followed. Its neighbors are dimmed, and it's drawn again on top of them,
// a little larger, in a ring, with its strands and their arrows.
import gpu
import graphics { RenderPass }
import shading { Quad, Rgba, Vec2, black, gray, smoothstep }
import ../geometry { distance_to_line, seen_facing }
import ../marks { Mark }
import ../pose { Pose }
import ../sheet { Sheet }
import ./blending { over }
import ./lens { Lens }
import ./spiders
import ./threads { signal_light }

const ring_radius: F32 = 3.4
const outline_light = gray(0.8)

data Outline { start: Vec2, end: Vec2, radius: F32, weight: F32 }
data Head { at: Vec2, heading: Vec2, radius: F32 }

// How far an outline stands off its strand, how heavy its line is, and the size of its arrow.
table Style | radius: F32 | weight: F32 | head: F32 {
  thin      | 0.17        | 0.03        | 0.5
  thick     | 0.26        | 0.07        | 0.75
}

fn style_of(mark: Mark) -> Style {
  if mark.arrow == :bold { :thick } else { :thin }
}

pub fn draw(edit pass: RenderPass, pose: Pose, marks: [Mark], sheet: Sheet, lens: Lens) {
  pass.draw_quads(
    gpu.Buffer.of([pose.at]),
    :premultiplied,
    at => Quad.square(at, ring_radius * 1.3 + lens.pixel),
    (pixel, at) => ring_at((pixel.position_2d() - at).length(), lens),
  )

  pass.draw_quads(
    gpu.Buffer.of(marks.map(mark => outline_of(mark, sheet))),
    :premultiplied,
    outline => Quad.stroke(outline.start, outline.end, outline.radius * 2 + lens.pixel),
    (pixel, outline) => outline.color_at(pixel.position_2d(), lens),
  )

  pass.draw_quads(
    gpu.Buffer.of(marks.filter(it => it.arrow != :absent).map(it => head_of(it, pose, sheet))),
    :premultiplied,
    head => Quad.square(head.at, head.radius * 1.5 + lens.pixel),
    (pixel, head) => head.color_at(pixel.position_2d(), lens),
  )

  spiders.draw(edit pass, [Pose { ..pose, size: pose.size * 1.25 }], lens)
}

fn ring_at(distance: F32, lens: Lens) -> Rgba {
  line = lens.cover((distance - ring_radius).abs() - max(0.06, lens.pixel * 0.8))
  shade = smoothstep(ring_radius * 1.3, ring_radius, distance) * 0.92
  over(outline_light.opaque() * line, black.with_alpha(shade))
}

fn outline_of(mark: Mark, sheet: Sheet) -> Outline {
  (spots, style) = (sheet.drape.spots, style_of(mark))
  Outline {
    start: spots[mark.link.from],
    end: spots[mark.link.to],
    radius: style.radius,
    weight: style.weight,
  }
}

fn Outline.color_at(self, at: Vec2, lens: Lens) -> Rgba {
  distance = distance_to_line(at, @start, @end)
  outline_light.opaque() * lens.cover_line((distance - @radius).abs(), @weight)
}

// An arrow goes on whichever side of the spider there's more of the strand. It's well along that,
// so that those on two strands which lie side by side can be told apart.
fn head_of(mark: Mark, pose: Pose, sheet: Sheet) -> Head {
  (start, end) = (sheet.drape.spots[mark.link.from], sheet.drape.spots[mark.link.to])
  (heading, length) = ((end - start).normalize_or_zero(), (end - start).length())
  come = (pose.at - pose.lean - start).dot(heading)
  along = if length - come >= come {
    come + min((length - come) * 0.7, 4)
  } else {
    come - min(come * 0.7, 4)
  }

  Head { at: start + heading * along, heading, radius: style_of(mark).head }
}

// A notched dart, with a dark edge.
fn Head.color_at(self, at: Vec2, lens: Lens) -> Rgba {
  point = seen_facing(at - @at, @heading) / @radius
  side = (point.x - 1) * 0.4 + point.y.abs() * 0.92
  notch = (-0.35 - point.x) * 0.85 - point.y.abs() * 0.5
  distance = max(side, notch) * @radius
  over(
    (signal_light * 2).opaque() * lens.cover(distance),
    black.with_alpha(lens.cover(distance - 0.1)),
  )
}
