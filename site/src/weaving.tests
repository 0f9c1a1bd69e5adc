fn reachable(web: Web) -> Set<KnotId> {
  var found = Set<KnotId>(), waiting: List<KnotId> = [0]
  while waiting.pop() is some(knot) {
    if found.has(knot) { continue }
    found.add(knot)
    waiting.extend(web.links[knot].map(link => link.to))
  }

  found
}

test "a sheet is all of one piece, and stays inside its size" {
  (seed, size) = (each(0..3), each(vec2(160, 100), vec2(85, 185)))
  var rng = random.new(seed)
  sheet = weave(size, edit rng)
  expect 2000 < sheet.spots.size < 3500
  expect reachable(sheet.web).size == sheet.spots.size
  expect sheet.spots.all(spot => spot.x.abs() <= size.x / 2 and spot.y.abs() <= size.y / 2)
}
