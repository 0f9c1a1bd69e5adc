// The spiders that have hold of one insect.
import shading { Vec2 }
import ./colony { Colony }
import ./rules/larder { SpiderId }
import ./rules/senses { Place }
import ./rules/silk { KnotId, Web }

// No huddle is wider than this, along the silk.
const widest_huddle = 1900

// `holders` are in the order in which they arrived.
pub type Grip { pub readonly holders: List<SpiderId> }

pub fn Grip.new() -> Grip { Grip { holders: [] } }

// A hunter takes hold when it reaches the huddle, which widens as it grows. Distances are along
// the silk, so nobody can reach across a cut, and a holder that's cut off has to let go.
pub fn Grip.gather(
  edit self,
  web: Web,
  knot: KnotId,
  prey_at: Vec2,
  body: Size,
  edit colony: Colony,
) {
  distances = distances_from(web, knot)
  for id in @holders.take() {
    if distance_to(colony.spiders[id].place, web, distances) is none {
      colony.let_go(id)
    } else {
      @holders.push(id)
    }
  }

  reach =
    min(body + (F32(@holders.size).sqrt() * 50).to_int_clamped(0, widest_huddle), widest_huddle)
  for id in 0..colony.spiders.size {
    if not colony.spiders[id].mood.is_hunting { continue }
    distance = distance_to(colony.spiders[id].place, web, distances) else continue
    if distance > reach { continue }
    colony.take_hold(id, prey_at)
    @holders.push(id)
  }
}

pub fn Grip.release(edit self, edit colony: Colony) {
  for id in @holders.take() { colony.let_go(id) }
}

// How far each knot is from this one along whole strands, or none if it's beyond any huddle.
fn distances_from(web: Web, start: KnotId) -> List<Size?> {
  claim result.size == web.knot_count()
  claim every knot, found in result {
    if found is some(distance) {
      distance < widest_huddle and web.joins(knot, start, distance)
    }
  }

  claim every knot in 0..result.size {
    every distance: Int {
      if web.joins(knot, start, distance) { is_found(result, knot, distance) }
    }
  }

  var distances = List<Size?>.filled(web.knot_count(), none), waiting = Deque<(KnotId, Size)>()
  waiting.push_back((start, 0))
  while waiting.pop_front() is some((knot, distance)) {
    invariant every entry in waiting.items() {
      entry.0 >= distances.size or web.joins(entry.0, start, entry.1)
    }

    invariant is_found(distances, start, 0) or waiting.items().has((start, 0))
    invariant every near, found in distances {
      if found is some(so_far) {
        every link in web.links[near] {
          if web.is_unbroken(link) {
            is_on_its_way(distances, waiting.items(), link.to, so_far + link.length)
          }
        }
      }
    }

    if distance >= (distances[knot] else widest_huddle) { continue }
    distances[knot] = distance
    spec others = waiting.items()
    for done, link in web.links[knot] {
      invariant every entry in others { waiting.items().has(entry) }
      invariant every tried in web.links[knot][..done] {
        if web.is_unbroken(tried) { waiting.items().has((tried.to, distance + tried.length)) }
      }

      if web.is_whole(link) {
        proof silk.is_tied_at_both_ends(web, link)
        waiting.push_back((link.to, distance + link.length))
      }
    }
  }

  prove every knot in 0..distances.size {
    every distance: Int {
      if web.joins(knot, start, distance) { is_found(distances, knot, distance) }
    }
  } by {
    every_way_is_found(distances, web, knot, start, distance)
  }

  distances
}

// Whether a way that's this short has been found, or is too long to matter.
spec fn is_found(distances: [Size?], knot: KnotId, distance: Int) -> Bool {
  distance >= widest_huddle or (distances.get(knot) is some(some(found)) and found <= distance)
}

spec fn is_on_its_way(
  distances: [Size?],
  waiting: [(KnotId, Size)],
  knot: KnotId,
  distance: Int,
) -> Bool {
  is_found(distances, knot, distance)
    or any entry in waiting { entry.0 == knot and entry.1 == distance }
}

// Once no whole strand offers a shortcut, the search has missed nothing.
proof fn every_way_is_found(
  distances: [Size?],
  web: Web,
  knot: KnotId,
  start: KnotId,
  distance: Int,
) {
  require distances.size == web.links.size and is_found(distances, start, 0)
  require every near, found in distances {
    if found is some(so_far) {
      every link in web.links[near] {
        if web.is_unbroken(link) { is_found(distances, link.to, so_far + link.length) }
      }
    }
  }

  claim if web.joins(knot, start, distance) { is_found(distances, knot, distance) }
  decreases max(distance + 1, 0)

  if distance < 0 or knot >= web.links.size { return }
  prove every link in web.links[knot] {
    if web.is_unbroken(link) and web.joins(link.to, start, distance - link.length) {
      is_found(distances, knot, distance)
    }
  } by {
    every_way_is_found(distances, web, link.to, start, distance - link.length)
    silk.is_tied_at_both_ends(web, link)
  }
}

// A spider that's on a knot may have come by a strand that has since been cut. One that's on a
// strand may have had it torn from under it in this very tick, and is left with the nearer end.
fn distance_to(place: Place, web: Web, distances: [Size?]) -> Size? {
  ahead = distances[place.link.to].map(distance => distance + place.link.length - place.along)
  if place.is_at_knot() { return ahead }
  behind = distances[place.link.from].map(distance => distance + place.along)
  if not web.is_whole(place.link) {
    return if place.along * 2 < place.link.length { behind } else { ahead }
  }

  back = behind else return ahead
  min(back, ahead else back)
}
