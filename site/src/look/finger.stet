// The ring that shows where a finger is held. It's the same size on the screen at any zoom, and
// fits inside the keyboard's ring.
import gpu
import graphics { RenderPass }
import shading { Quad, Rgba, Vec2, black, rgb }
import ./blending { over }
import ./lens { Lens }

const ring_light = rgb(0.03, 0.3, 1.8)

// These are in the page's pixels. The dark edge sets the ring off from a pulse or a moth's wing.
const radius: F32 = 9
const half_line: F32 = 1.25
const half_edge: F32 = 2.75

// `page_pixel` is the size of one of the page's pixels in centimeters.
pub fn draw(edit pass: RenderPass, at: Vec2, page_pixel: F32, lens: Lens) {
  pass.draw_quads(
    gpu.Buffer.of([at]),
    :premultiplied,
    middle => Quad.square(middle, (radius + half_edge) * page_pixel + lens.pixel),
    (pixel, middle) => ring_at((pixel.position_2d() - middle).length(), page_pixel, lens),
  )
}

fn ring_at(distance: F32, page_pixel: F32, lens: Lens) -> Rgba {
  off_line = (distance - radius * page_pixel).abs()
  over(
    ring_light.opaque() * lens.cover(off_line - half_line * page_pixel),
    black.with_alpha(lens.cover(off_line - half_edge * page_pixel) * 0.9),
  )
}
