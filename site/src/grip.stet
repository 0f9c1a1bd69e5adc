// The spiders that have hold of one insect.
import shading { Vec2 }
import ./colony { Colony }
import ./rules/larder { SpiderId }
import ./rules/senses { Place }
import ./rules/silk { KnotId, Web }

// No huddle is wider than this, along the silk.
const widest_huddle = 1900

// `holders` are in the order in which they arrived.
pub type Grip { pub readonly holders: List<SpiderId> }
  claim @holders.all_distinct(id => id)

pub spec fn Grip.is_held_in(self, colony: Colony) -> Bool {
  every id in @holders { colony.is_holding(id) }
}

// Whether all that has happened to the colony is that hunters have joined this grip, and those who
// have left it are resting. A hunter may do both, if the insect tears free just as it arrives.
pub spec fn Grip.accounts_for(self, before: Grip, colony: Colony, was: Colony) -> Bool {
  @is_held_in(colony)
    and colony.spiders.size == was.spiders.size
    and every id, spider in colony.spiders {
      earlier = was.spiders[id]
      spider.place == earlier.place
        and spider.memory == earlier.memory
        and if before.holders.has(id) {
          @holders.has(id) or spider.mood == :resting
        } else if @holders.has(id) {
          earlier.mood.is_hunting
        } else {
          spider.mood == earlier.mood or (earlier.mood.is_hunting and spider.mood == :resting)
        }
    }
}

// Whether whole silk leads from a place to a knot, in no more than this distance. A spider whose
// strand is cut has only the nearer end of it.
pub spec fn reaches(web: Web, place: Place, knot: KnotId, distance: Int) -> Bool {
  (ahead, behind) = (place.link.length - place.along, place.along)
  is_whole = web.is_unbroken(place.link)
  ((is_whole or ahead <= behind) and web.joins(place.link.to, knot, distance - ahead))
    or (ahead > 0
      and (is_whole or behind < ahead)
      and web.joins(place.link.from, knot, distance - behind))
}

// Whether every holder is joined to a knot by whole silk.
pub spec fn Grip.is_joined_to(self, knot: KnotId, web: Web, colony: Colony) -> Bool {
  every id in @holders {
    id < colony.spiders.size and is_near(web, colony.spiders[id].place, knot)
  }
}

// A holder may be as far off as its own strand, and a huddle's width more.
spec fn is_near(web: Web, place: Place, knot: KnotId) -> Bool {
  reaches(web, place, knot, widest_huddle + place.link.length)
}

pub fn Grip.new() -> Grip { Grip { holders: [] } }

// A hunter takes hold when it reaches the huddle, which widens as it grows. Distances are along
// the silk, so nobody can reach across a cut, and a holder that's cut off has to let go.
pub fn Grip.gather(
  edit self,
  web: Web,
  knot: KnotId,
  prey_at: Vec2,
  body: Size,
  edit colony: Colony,
) {
  proved require @is_held_in(colony)
  claim @accounts_for(old self, colony, old colony) and identical(colony.larder, old colony.larder)
  claim @is_joined_to(knot, web, colony)

  // A holder that whole silk still joins to the insect holds on, and a hunter that's on its body
  // takes hold.
  claim every id, spider in old colony.spiders {
    is_holder = old @holders.has(id) and reaches(web, spider.place, knot, widest_huddle - 1)
    is_upon_it =
      spider.mood.is_hunting and reaches(web, spider.place, knot, min(body, widest_huddle - 1))
    if is_holder or is_upon_it { @holders.has(id) }
  }

  distances = distances_from(web, knot)
  spec earlier = @holders
  for done, id in @holders.take() {
    invariant every holder in @holders { earlier[..done].has(holder) }
    invariant every holder in earlier[..done] {
      @holders.has(holder)
        or not reaches(web, (old colony.spiders)[holder].place, knot, widest_huddle - 1)
    }

    // Whoever is kept is still joined to the insect.
    invariant every holder in @holders { is_near(web, (old colony.spiders)[holder].place, knot) }
    invariant every other, spider in colony.spiders {
      was = (old colony.spiders)[other]
      has_left = earlier[..done].has(other) and not @holders.has(other)
      spider.place == was.place
        and spider.memory == was.memory
        and spider.mood == if has_left { :resting } else { was.mood }
    }

    if distance_to(colony.spiders[id].place, web, distances) is none {
      colony.let_go(id)
    } else {
      @holders.push(id)
    }
  }

  reach =
    min(body + (F32(@holders.size).sqrt() * 50).to_int_clamped(0, widest_huddle), widest_huddle)
  for id in 0..colony.spiders.size {
    invariant @accounts_for(old self, colony, old colony) and @is_joined_to(knot, web, colony)

    if not colony.spiders[id].mood.is_hunting { continue }
    distance = distance_to(colony.spiders[id].place, web, distances) else continue
    if distance > reach { continue }
    colony.take_hold(id, prey_at)
    @holders.push(id)
  }
}

pub fn Grip.release(edit self, edit colony: Colony) {
  claim @holders.is_empty() and @accounts_for(old self, colony, old colony)
  claim identical(colony.larder, old colony.larder)

  for id in @holders.take() { colony.let_go(id) }
}

// How far each knot is from this one along whole strands, or none if it's beyond any huddle.
fn distances_from(web: Web, start: KnotId) -> List<Size?> {
  claim are_shortest(result, web, start)

  var distances = List<Size?>.filled(web.knot_count(), none), waiting = Deque<(KnotId, Size)>()
  waiting.push_back((start, 0))
  while waiting.pop_front() is some((knot, distance)) {
    invariant every entry in waiting.items() {
      entry.0 >= distances.size or web.joins(entry.0, start, entry.1)
    }

    invariant is_found(distances, start, 0) or waiting.items().has((start, 0))
    invariant every near, found in distances {
      if found is some(so_far) {
        every link in web.links[near] {
          if web.is_unbroken(link) {
            is_on_its_way(distances, waiting.items(), link.to, so_far + link.length)
          }
        }
      }
    }

    if distance >= (distances[knot] else widest_huddle) { continue }
    distances[knot] = distance
    spec others = waiting.items()
    for done, link in web.links[knot] {
      invariant every entry in others { waiting.items().has(entry) }
      invariant every tried in web.links[knot][..done] {
        if web.is_unbroken(tried) { waiting.items().has((tried.to, distance + tried.length)) }
      }

      if web.is_whole(link) {
        proof silk.is_tied_at_both_ends(web, link)
        waiting.push_back((link.to, distance + link.length))
      }
    }
  }

  prove every knot in 0..distances.size {
    every distance: Int {
      if web.joins(knot, start, distance) { is_found(distances, knot, distance) }
    }
  } by {
    every_way_is_found(distances, web, knot, start, distance)
  }

  distances
}

// Whether each distance is that of a real way along whole silk, and no way is shorter.
spec fn are_shortest(distances: [Size?], web: Web, start: KnotId) -> Bool {
  are_real = every knot, found in distances {
    if found is some(distance) {
      distance < widest_huddle and web.joins(knot, start, distance)
    }
  }

  is_none_missed = every knot in 0..distances.size {
    every distance: Int {
      if web.joins(knot, start, distance) { is_found(distances, knot, distance) }
    }
  }

  distances.size == web.links.size and are_real and is_none_missed
}

// Whether a way that's this short has been found, or is too long to matter.
spec fn is_found(distances: [Size?], knot: KnotId, distance: Int) -> Bool {
  distance >= widest_huddle or (distances.get(knot) is some(some(found)) and found <= distance)
}

spec fn is_on_its_way(
  distances: [Size?],
  waiting: [(KnotId, Size)],
  knot: KnotId,
  distance: Int,
) -> Bool {
  is_found(distances, knot, distance)
    or any entry in waiting { entry.0 == knot and entry.1 == distance }
}

// Once no whole strand offers a shortcut, the search has missed nothing.
proof fn every_way_is_found(
  distances: [Size?],
  web: Web,
  knot: KnotId,
  start: KnotId,
  distance: Int,
) {
  require distances.size == web.links.size and is_found(distances, start, 0)
  require every near, found in distances {
    if found is some(so_far) {
      every link in web.links[near] {
        if web.is_unbroken(link) { is_found(distances, link.to, so_far + link.length) }
      }
    }
  }

  claim if web.joins(knot, start, distance) { is_found(distances, knot, distance) }
  decreases max(distance + 1, 0)

  if distance < 0 or knot >= web.links.size { return }
  prove every link in web.links[knot] {
    if web.is_unbroken(link) and web.joins(link.to, start, distance - link.length) {
      is_found(distances, knot, distance)
    }
  } by {
    every_way_is_found(distances, web, link.to, start, distance - link.length)
  }
}

// A spider that's on a knot may have come by a strand that has since been cut. One that's on a
// strand may have had it torn from under it in this very tick, and is left with the nearer end.
fn distance_to(place: Place, web: Web, distances: [Size?]) -> Size? {
  claim every knot: KnotId {
    if are_shortest(distances, web, knot) and result is not none { is_near(web, place, knot) }
  }

  claim every knot: KnotId {
    every most in 0..widest_huddle {
      if are_shortest(distances, web, knot) and reaches(web, place, knot, most) {
        result is some(distance) and distance <= most
      }
    }
  }

  ahead = distances[place.link.to].map(distance => distance + place.link.length - place.along)
  if place.is_at_knot() { return ahead }
  behind = distances[place.link.from].map(distance => distance + place.along)
  if not web.is_whole(place.link) {
    return if place.along * 2 < place.link.length { behind } else { ahead }
  }

  back = behind else return ahead
  min(back, ahead else back)
}
