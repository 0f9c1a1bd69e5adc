// How closely the viewer is looking. It's measured in windows, so it survives a change of size.
import shading { Camera2d, vec2 }
import extra/gestures { Motion, Placement }

const closest = 5.0

pub type Zoom { placement: Placement = Placement {} }

pub fn Zoom.new() -> Zoom { Zoom {} }

// The view never strays outside the one that it began with.
pub fn Zoom.follow(edit self, motion: Motion, width: F64, height: F64) {
  in_windows = Motion {
    ..motion,
    x: motion.x / width,
    y: motion.y / height,
    dx: motion.dx / width,
    dy: motion.dy / height,
  }

  @placement.follow(in_windows, min_scale: 1.0, max_scale: closest)
  @placement.x = @placement.x.clamp(1.0 - @placement.scale, 0.0)
  @placement.y = @placement.y.clamp(1.0 - @placement.scale, 0.0)
}

// The part of the whole view that's being looked at.
pub fn Zoom.crop(self, whole: Camera2d) -> Camera2d {
  size = whole.size / F32(@placement.scale)
  Camera2d { top_left: whole.top_left - vec2(F32(@placement.x), F32(@placement.y)) * size, size }
}
