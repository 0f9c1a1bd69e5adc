const whole = Camera2d { top_left: vec2(-80, -50), size: vec2(160, 100) }

test "zooming keeps the same place under the pointer" {
  var zoom = Zoom()
  zoom.apply(Motion { x: 0.25, y: 0.5, scale: 2.0 })
  expect zoom.crop(whole) == Camera2d { top_left: vec2(-60, -25), size: vec2(80, 50) }
}

test "the sheet can't be lost" (moves: List<(i16, i16, u8)>) {
  var zoom = Zoom()
  for (dx, dy, scale) in moves {
    (across, down) = (F64(dx) / 800.0, F64(dy) / 500.0)
    zoom.apply(Motion { x: 0.1125, y: 0.8, dx: across, dy: down, scale: F64(scale) / 64.0 })
    seen = zoom.crop(whole)
    expect seen.top_left.x > -80.01 and seen.top_left.x + seen.size.x < 80.01
    expect seen.top_left.y > -50.01 and seen.top_left.y + seen.size.y < 50.01
  }
}

fn is_near(one: Vec2, other: Vec2) -> Bool { (one - other).length() < 0.001 }

// Where a point of the whole view is seen in the window.
fn seen_at(zoom: Zoom, point: Vec2) -> Vec2 {
  seen = zoom.crop(whole)
  (whole.top_left + point * whole.size - seen.top_left) / seen.size
}

fn after_gliding(point: Vec2) -> Zoom {
  var zoom = Zoom()
  zoom.start_glide(point)
  for _ in 0..120 { zoom.glide_after(point, vec2(0.5, 0.4), 1.0 / 60.0) }
  zoom
}

test "a glide closes in on any point, even a corner, and zooming keeps it there" (
  scales: List<u8>,
) {
  point = vec2(each(0, 0.3, 1), each(0, 1))
  var zoom = after_gliding(point)
  expect zoom.crop(whole).size.x <= whole.size.x / 3
  expect is_near(seen_at(zoom, point), vec2(0.5, 0.4))

  for scale in scales {
    expect zoom.scale_about_glide(F64(scale) / 64.0)
    expect is_near(seen_at(zoom, point), vec2(0.5, 0.4))

    // It doesn't close in again, once the viewer has chosen how close to be.
    size = zoom.crop(whole).size
    zoom.glide_after(point, vec2(0.5, 0.4), 1.0)
    expect zoom.crop(whole).size == size
  }
}

test "a new glide never draws back" {
  var zoom = Zoom()
  zoom.apply(Motion { x: 0.5, y: 0.5, scale: 5.0 })
  zoom.start_glide(vec2(0.5, 0.5))
  zoom.glide_after(vec2(0.5, 0.5), vec2(0.5, 0.5), 1.0)
  expect zoom.crop(whole).size == whole.size / 5
}

test "a view that has strayed to the rim pans without a jump, and comes back when it's let go" {
  var zoom = after_gliding(vec2(0, 0))
  zoom.stop_glide()
  zoom.apply(Motion { x: 0.5, y: 0.5, dx: -0.1, dy: 0.1 })
  zoom.glide_after(vec2(0, 0), vec2(0.5, 0.4), 1.0)
  expect is_near(seen_at(zoom, vec2(0, 0)), vec2(0.4, 0.5)) and not zoom.scale_about_glide(2.0)

  zoom.settle(2.0)
  expect is_near(seen_at(zoom, vec2(0, 0)), vec2(0, 0))
}

test "zooming in place goes as far as it's asked to, or else up to an edge, and no farther" (
  moves: List<(u8, u8, u8)>,
) {
  var zoom = Zoom()
  for (x, y, by) in moves {
    (point, before) = (vec2(F32(x), F32(y)) / 255, zoom.crop(whole))
    asked = (zoom.placement.scale * F64(by) / 64.0).clamp(1.0, 5.0)
    zoom.scale_in_place(point, F64(by) / 64.0)
    seen = zoom.crop(whole)
    expect is_near(seen.top_left + point * seen.size, before.top_left + point * before.size)

    (near, far) = (seen.top_left - whole.top_left, whole.size - seen.size)
    room = min(min(near.x, near.y), min(far.x - near.x, far.y - near.y))
    expect room > -0.01
    expect (zoom.placement.scale - asked).abs() < 0.0001
      or (room < 0.01 and zoom.placement.scale > asked)
  }
}

test "a glide that has been zoomed in place goes on at that scale" {
  var zoom = after_gliding(vec2(0.1, 0.1))
  zoom.scale_in_place(vec2(0.9, 0.9), each(0.1, 0.9, 2.0))
  size = zoom.crop(whole).size
  zoom.glide_after(vec2(0.1, 0.1), vec2(0.5, 0.4), 1.0)
  expect is_near(zoom.crop(whole).size, size) and size != whole.size / 4
}
