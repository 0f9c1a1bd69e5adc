// What the window shows of the world, and the few shapes that all the shaders share.
import shading { Camera2d, Vec2, saturate, vec2 }

// The room that's left around the sheet, as a share of its size.
const margin: F32 = 1.04

// `pixel` is the size of one pixel in centimeters, and `time` is in seconds.
pub data Lens { camera: Camera2d, pixel: F32, time: F32 }

// The smallest view of a window's shape that has the whole sheet in it.
pub fn fit(sheet_size: Vec2, window: Vec2) -> Camera2d {
  size = window * (max(sheet_size.x / window.x, sheet_size.y / window.y) * margin)
  Camera2d { top_left: size * -0.5, size }
}

// How much of a pixel a shape covers, given the distance to its edge, which is negative inside.
pub fn Lens.cover(self, distance: F32) -> F32 { saturate(0.5 - distance / @pixel) }

// The same for a line, which gets fainter and not thinner once it's less than a pixel wide.
pub fn Lens.cover_line(self, distance: F32, radius: F32) -> F32 {
  drawn = max(radius, @pixel * 0.5)
  @cover(distance - drawn) * radius / drawn
}

// How far along a line its nearest point to `at` is, from 0 to 1.
pub fn share_along(at: Vec2, start: Vec2, end: Vec2) -> F32 {
  saturate((at - start).dot(end - start) / max((end - start).length_squared(), 0.000001))
}

pub fn distance_to_line(at: Vec2, start: Vec2, end: Vec2) -> F32 {
  (at - start.mix(end, share_along(at, start, end))).length()
}

// A point as it's seen by something at the origin that's facing along x.
pub fn seen_facing(point: Vec2, heading: Vec2) -> Vec2 {
  vec2(point.dot(heading), heading.cross(point))
}
