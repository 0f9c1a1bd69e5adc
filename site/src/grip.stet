// The spiders that have hold of one insect.
import shading { Vec2 }
import ./colony { Colony }
import ./rules/larder { SpiderId }
import ./rules/senses { Place }
import ./rules/silk { KnotId, Web }

// No huddle is wider than this, along the silk.
const widest_huddle = 1900

// `holders` are in the order in which they arrived.
pub type Grip { pub readonly holders: List<SpiderId> }

pub fn Grip.new() -> Grip { Grip { holders: [] } }

// A hunter takes hold when it reaches the huddle, which widens as it grows. Distances are along
// the silk, so nobody can reach across a cut, and a holder that's cut off has to let go.
pub fn Grip.gather(
  edit self,
  web: Web,
  knot: KnotId,
  prey_at: Vec2,
  body: Size,
  edit colony: Colony,
) {
  distances = distances_from(web, knot)
  for id in @holders.take() {
    if distance_to(colony.spiders[id].place, web, distances) is none {
      colony.let_go(id)
    } else {
      @holders.push(id)
    }
  }

  reach =
    min(body + (F32(@holders.size).sqrt() * 50).to_int_clamped(0, widest_huddle), widest_huddle)
  for id in 0..colony.spiders.size {
    if not colony.spiders[id].mood.is_hunting { continue }
    distance = distance_to(colony.spiders[id].place, web, distances) else continue
    if distance > reach { continue }
    colony.take_hold(id, prey_at)
    @holders.push(id)
  }
}

pub fn Grip.release(edit self, edit colony: Colony) {
  for id in @holders.take() { colony.let_go(id) }
}

// How far each knot is from this one along whole strands, or none if it's beyond any huddle.
fn distances_from(web: Web, start: KnotId) -> List<Size?> {
  var distances = List<Size?>.filled(web.knot_count(), none), waiting = Deque<(KnotId, Size)>()
  waiting.push_back((start, 0))
  while waiting.pop_front() is some((knot, distance)) {
    if distance >= (distances[knot] else widest_huddle) { continue }
    distances[knot] = distance
    for link in web.links[knot] {
      if web.is_whole(link) { waiting.push_back((link.to, distance + link.length)) }
    }
  }

  distances
}

// A spider that's on a knot may have come by a strand that has since been cut. One that's on a
// strand may have had it torn from under it in this very tick, and is left with the nearer end.
fn distance_to(place: Place, web: Web, distances: [Size?]) -> Size? {
  ahead = distances[place.link.to].map(distance => distance + place.link.length - place.along)
  if place.is_at_knot() { return ahead }
  behind = distances[place.link.from].map(distance => distance + place.along)
  if not web.is_whole(place.link) {
    return if place.nearest_knot() == place.link.to { ahead } else { behind }
  }

  back = behind else return ahead
  min(back, ahead else back)
}
