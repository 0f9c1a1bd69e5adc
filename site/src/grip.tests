import ./rules/silk

test "distances go along the silk, and stop at a cut" {
  var web = silk.row(4)
  web.tie(0, 2, 900)
  expect distances_from(web, 0) == [0, 200, 400, 600]

  web.set_whole(1, false)
  expect distances_from(web, 0) == [0, 200, 900, 1100]

  web.set_whole(3, false)
  expect distances_from(web, 0) == [0, 200, none, none]
  expect distance_to(Place { link: web.links[1][0], along: 50 }, distances_from(web, 0)) == 150
  expect distance_to(Place { link: web.links[1][1], along: 200 }, distances_from(web, 0)) is none
}
