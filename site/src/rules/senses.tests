import ./silk

// What's felt at a place in a row of five knots, soon after one of them is plucked.
fn felt(web: Web, plucked: KnotId, place: Place) -> List<KnotId> {
  var vibration = Vibration(web)
  vibration.pluck(plucked, 5000)
  for _ in 0..8 { vibration = vibration.spread(web) }
  feel(web, vibration, [0; 5], place).clues.map(clue => clue.way.link.to)
}

test "a spider on a knot feels which strand a pulse came along" {
  web = silk.row(5)
  on_middle_knot = Place { link: web.links[1][1], along: 200 }
  expect felt(web, 0, on_middle_knot) == [1]
  expect felt(web, 4, on_middle_knot) == [3]
  expect felt(web, 2, on_middle_knot) == []
}

test "a spider between knots can tell a pulse in front from one behind" {
  web = silk.row(5)
  between = Place { link: web.links[1][1], along: 50 }
  expect felt(web, 4, between) == [2]
  expect felt(web, 0, between) == [1]
  expect between.turned().along == 150 and between.turned().nearest_knot() == 1
}

test "nothing is felt across a cut, however near" {
  var web = silk.row(5)
  web.set_whole(2, false)
  expect felt(web, 3, Place { link: web.links[1][1], along: 200 }) == []
}
