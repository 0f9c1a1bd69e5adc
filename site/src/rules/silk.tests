// Knots 0 to `count - 1` in a row, where strand k joins knot k to the next.
pub fn row(count: Size, length: Length = 200) -> Web {
  var web = Web(count)
  for knot in 1..count { web.tie(knot - 1, knot, length) }
  web
}

test "a strand can be followed from either end" {
  web = row(3)
  expect web.links[0].map(link => link.to) == [1]
  expect web.links[1].map(link => link.to) == [0, 2]
}

test "a cut shows from both ends, until it's mended" {
  var web = row(3)
  web.set_whole(1, false)
  expect web.links[1].map(link => web.is_whole(link)) == [true, false]
  expect not web.is_whole(web.links[2][0])

  web.set_whole(1, true)
  expect web.is_whole(web.links[2][0])
}
