import shading { vec2 }

fn poses_at(spots: [Vec2]) -> List<Pose> {
  spots.map(at => Pose { at, heading: vec2(1, 0), size: 1, lean: vec2(0, 0) })
}

test "a tap chooses the nearest spider, if that's within five centimeters" {
  poses = poses_at([vec2(0, 0), vec2(3, 0), vec2(20, 0)])
  expect spider_near(vec2(1.4, 0), poses) == 0
  expect spider_near(vec2(1.6, 0), poses) == 1
  expect spider_near(vec2(23, 4), poses) == 2
  expect spider_near(vec2(23, 4.1), poses) is none
  expect spider_near(vec2(0, 0), []) is none
}
