// What the window shows of the world, and how finely.
import shading { Camera2d, Vec2, saturate, vec2 }

// The room that's left around the sheet, as a share of its size.
const margin: F32 = 1.12

// `pixel` is the size of one pixel in centimeters, and `time` is in seconds.
pub data Lens { camera: Camera2d, pixel: F32, time: F32 }

// The smallest view of a window's shape that has the whole sheet in it. The sheet hangs a little
// high, to leave room for the tools.
pub fn fit(sheet_size: Vec2, window: Vec2) -> Camera2d {
  size = window * (max(sheet_size.x / window.x, sheet_size.y / window.y) * margin)
  Camera2d { top_left: size * vec2(-0.5, -0.48), size }
}

// How much of a pixel a shape covers, given the distance to its edge, which is negative inside.
pub fn Lens.cover(self, distance: F32) -> F32 { saturate(0.5 - distance / @pixel) }

// The same for a line, which gets fainter and not thinner once it's less than a pixel wide.
pub fn Lens.cover_line(self, distance: F32, radius: F32) -> F32 {
  drawn = max(radius, @pixel * 0.5)
  @cover(distance - drawn) * radius / drawn
}
