import ./silk

// What's felt at a place in a row of five knots, soon after one of them is plucked.
fn felt(web: Web, plucked: KnotId, place: Place) -> List<KnotId> {
  var vibration = Vibration(web)
  vibration.pluck(plucked, 5000)
  for _ in 0..8 { vibration = vibration.spread(web) }
  feel(web, vibration, Crowds(web), place).clues.map(clue => clue.way.link.to)
}

test "a spider on a knot feels which strand a pulse came along" {
  web = silk.row(5)
  on_middle_knot = Place { link: web.links[1][1], along: 200 }
  expect felt(web, 0, on_middle_knot) == [1]
  expect felt(web, 4, on_middle_knot) == [3]
  expect felt(web, 2, on_middle_knot) == []
}

test "a spider between knots can tell a pulse in front from one behind" {
  web = silk.row(5)
  between = Place { link: web.links[1][1], along: 50 }
  expect felt(web, 4, between) == [2]
  expect felt(web, 0, between) == [1]
  expect between.turned().along == 150 and between.turned().nearest_knot() == 1
}

test "nothing is felt across a cut, however near" {
  var web = silk.row(5)
  web.set_whole(2, false)
  expect felt(web, 3, Place { link: web.links[1][1], along: 200 }) == []
}

// The length of the shortest way from knot 0 to each knot that whole strands lead to.
fn ways_back(web: Web) -> List<Int?> {
  var shortest = List<Int?>.filled(web.knot_count(), none)
  shortest[0] = 0
  for _ in 0..web.knot_count() {
    for strand in web.strands.filter(strand => strand.is_whole) {
      for (from, to) in [(strand.start, strand.end), (strand.end, strand.start)] {
        length = (shortest[from] else continue) + strand.length
        shortest[to] = min(length, shortest[to] else length)
      }
    }
  }

  shortest
}

test "on any web, a pulse gives clues wherever whole silk leads, and they all point back to it" (
  ties: List<(u8, u8, u8, Bool)>,
) {
  var web = silk.row(8)
  for (start, end, length, cuts_one) in ties {
    web.tie(start % 8, end % 8, Int(length) + 40)
    if cuts_one { web.set_whole(Int(length) % web.strands.size, false) }
  }

  // This is time enough for the longest way, and the pulse is still loud at the end of it.
  var vibration = Vibration(web)
  vibration.pluck(0, 9000)
  for _ in 0..24 { vibration = vibration.spread(web) }

  shortest = ways_back(web)
  for knot, tied in web.links {
    clues = feel(web, vibration, Crowds(web), Place {
      link: tied[0].reversed(),
      along: tied[0].length,
    }).clues

    expect vibration.knots[knot].tremor.strength == 9000 - (shortest[knot] else 9000)
    expect clues.is_empty() == (knot == 0 or shortest[knot] is none)
    for clue in clues {
      expect (shortest[clue.way.link.to] else 9000) < (shortest[knot] else 0)
    }
  }
}
