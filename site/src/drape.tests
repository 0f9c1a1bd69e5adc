import ./rules/silk

test "knots spring apart where a strand is cut, and the anchors stay put" {
  var web = silk.row(4)
  var drape = Drape([vec2(0, 0), vec2(2, 0), vec2(4, 0), vec2(6, 0)], [0, 3])
  web.set_whole(1, false)
  for _ in 0..200 { drape.step(web) }
  expect 2.5 < drape.spots[2].x - drape.spots[1].x < 4
  expect drape.spots[0] == vec2(0, 0) and drape.spots[3] == vec2(6, 0)
}

test "a tug dies away" {
  web = silk.row(3)
  var drape = Drape([vec2(0, 0), vec2(2, 0), vec2(4, 0)], [0, 2])
  drape.tug(1, vec2(0, 1))
  drape.step(web)
  expect drape.spots[1].y > 0.5

  for _ in 0..200 { drape.step(web) }
  expect drape.spots[1].y.abs() < 0.05
}
