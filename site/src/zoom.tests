const whole = Camera2d { top_left: vec2(-80, -50), size: vec2(160, 100) }

test "zooming keeps the same place under the pointer" {
  var zoom = Zoom()
  zoom.follow(Motion { x: 200.0, y: 250.0, scale: 2.0 }, 800.0, 500.0)
  expect zoom.crop(whole) == Camera2d { top_left: vec2(-60, -25), size: vec2(80, 50) }
}

test "the sheet can't be lost" (moves: List<(i16, i16, u8)>) {
  var zoom = Zoom()
  for (dx, dy, scale) in moves {
    motion = Motion { x: 90.0, y: 400.0, dx: F64(dx), dy: F64(dy), scale: F64(scale) / 64.0 }
    zoom.follow(motion, 800.0, 500.0)
    seen = zoom.crop(whole)
    expect seen.top_left.x > -80.01 and seen.top_left.x + seen.size.x < 80.01
    expect seen.top_left.y > -50.01 and seen.top_left.y + seen.size.y < 50.01
  }
}
