// How closely the viewer is looking. It's measured in windows, so it survives a change of size.
import shading { Camera2d, Vec2, vec2 }
import extra/gestures { Motion, Placement }

const closest = 5.0

// Scaling by this much takes any view as far out as it goes.
pub const all_the_way_out = 0.0

// A glide closes in to at least this many times.
const close_up = 4.0
const following_overhang = 0.75

// Far less than a pixel.
const rounding = 0.000001

// How quickly a glide closes in, and how quickly it catches up, for each second.
const closing_rate = 2.5
const gliding_rate = 8.0

// `after` is the point of the whole view that it's keeping in sight, and `scale` the one that it's
// closing in to.
data Glide { after: Vec2, scale: F64 }

// `overhang` is how far the view may stray outside the one that it began with. It has some only for
// following a spider, which may be on the rim or behind the card.
pub type Zoom { placement: Placement = Placement {}, glide: Glide? = none, overhang: F64 = 0.0 }

pub fn Zoom.new() -> Zoom { Zoom {} }

// Moves and scales the view as a motion asks, which is measured in windows too.
pub fn Zoom.apply(edit self, motion: Motion) {
  @placement.follow(motion, min_scale: 1.0, max_scale: closest)
  @rescale_glide(motion.scale)
  @keep_within(@overhang)
}

pub fn Zoom.show_whole(edit self) {
  @placement = Placement {}
  @rescale_glide(all_the_way_out)
}

// However the viewer zooms, the scale that a glide is closing in to changes by as much.
fn Zoom.rescale_glide(edit self, by: F64) {
  if edit @glide is some(glide) { glide.scale = within_limits(glide.scale * by) }
}

fn within_limits(scale: F64) -> F64 { scale.clamp(1.0, closest) }

fn Zoom.keep_within(edit self, overhang: F64) {
  @placement.x = @placement.x.clamp(1.0 - @placement.scale - overhang, overhang)
  @placement.y = @placement.y.clamp(1.0 - @placement.scale - overhang, overhang)
}

// Zooms about a point of the window, and stops short where an edge of the scene would push the
// view aside.
pub fn Zoom.scale_in_place(edit self, point: Vec2, by: F64) {
  Placement { x, y, scale } = @placement
  (across, down) = @placement.point_under(F64(point.x), F64(point.y))
  var growth = within_limits(scale * by) - scale

  // How far the view strays past each edge, and how much farther it would for a growth of 1.
  edges = [(x, -across), (y, -down), (1.0 - scale - x, across - 1.0), (1.0 - scale - y, down - 1.0)]
  for (stray, rate) in edges {
    room = max(@overhang - stray, 0.0)
    if rate * growth > room + rounding { growth = room / rate }
  }

  @placement = Placement { x: x - across * growth, y: y - down * growth, scale: scale + growth }
  @rescale_glide(@placement.scale / scale)
}

// Zooms about whatever the view is gliding after. Returns false if it isn't gliding.
pub fn Zoom.scale_about_glide(edit self, by: F64) -> Bool {
  after = @glide?.after else return false
  @scale_about(after, within_limits(@placement.scale * by))
  @rescale_glide(by)
  true
}

fn Zoom.scale_about(edit self, point: Vec2, scale: F64) {
  growth = scale - @placement.scale
  @placement = Placement {
    x: @placement.x - F64(point.x) * growth,
    y: @placement.y - F64(point.y) * growth,
    scale,
  }
}

pub fn Zoom.start_glide(edit self, after: Vec2) {
  @glide = Glide { after, scale: max(@placement.scale, close_up) }
  @overhang = following_overhang
}

pub fn Zoom.stop_glide(edit self) { @glide = none }

// Brings a point of the whole view nearer to a point of the window, unless the glide has been
// stopped.
pub fn Zoom.glide_after(edit self, after: Vec2, to: Vec2, seconds: F64) {
  scale = @glide?.scale else return
  @glide = Glide { after, scale }
  @scale_about(after, min(@placement.scale * (seconds * closing_rate).exp(), scale))
  @placement.x += (F64(to.x) - F64(after.x) * @placement.scale - @placement.x) * easing(seconds)
  @placement.y += (F64(to.y) - F64(after.y) * @placement.scale - @placement.y) * easing(seconds)
}

// With nothing to glide after, it comes back from wherever it has strayed.
pub fn Zoom.settle(edit self, seconds: F64) {
  @stop_glide()
  @overhang *= 1.0 - easing(seconds)
  @keep_within(@overhang)
}

fn easing(seconds: F64) -> F64 { 1.0 - (seconds * -gliding_rate).exp() }

// The part of the whole view that's being looked at.
pub fn Zoom.crop(self, whole: Camera2d) -> Camera2d {
  size = whole.size / F32(@placement.scale)
  Camera2d { top_left: whole.top_left - vec2(F32(@placement.x), F32(@placement.y)) * size, size }
}
