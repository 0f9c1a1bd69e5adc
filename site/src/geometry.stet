// A little plane geometry, for the CPU and the shaders alike.
import shading { Vec2, saturate, vec2 }

// How far along a line its nearest point to `at` is, from 0 to 1.
pub fn share_along(at: Vec2, start: Vec2, end: Vec2) -> F32 {
  saturate((at - start).dot(end - start) / max((end - start).length_squared(), 0.000001))
}

pub fn distance_to_line(at: Vec2, start: Vec2, end: Vec2) -> F32 {
  (at - start.mix(end, share_along(at, start, end))).length()
}

// A point as it's seen by something at the origin that's facing along x.
pub fn seen_facing(point: Vec2, heading: Vec2) -> Vec2 {
  vec2(point.dot(heading), heading.cross(point))
}

// Whether the line from `a` to `b` crosses the one from `c` to `d`.
pub fn lines_cross(a: Vec2, b: Vec2, c: Vec2, d: Vec2) -> Bool {
  are_split(a, b, c, d) and are_split(c, d, a, b)
}

fn are_split(start: Vec2, end: Vec2, one: Vec2, other: Vec2) -> Bool {
  ((end - start).cross(one - start) < 0) != ((end - start).cross(other - start) < 0)
}
