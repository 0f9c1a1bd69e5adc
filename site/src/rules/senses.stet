// Where a spider stands, and what it can feel from there. It's all that a hunter knows of the
// world.
import ./silk { KnotId, Link, Web }
import ./vibration { Loudness, Vibration }

// A point on a strand, facing `link.to`. A spider that has come all the way stands on that knot.
pub data Place { link: Link, along: Size } where along <= link.length

pub fn Place.is_at_knot(self) -> Bool { @along == @link.length }

pub fn Place.nearest_knot(self) -> KnotId {
  if @along * 2 < @link.length { @link.from } else { @link.to }
}

pub fn Place.turned(self) -> Place {
  Place { link: @link.reversed(), along: @link.length - @along }
}

pub fn Place.advanced(self, distance: Size) -> Place {
  Place { ..self, along: min(@along + distance, @link.length) }
}

// On a knot, a spider touches each strand that's tied there. Between knots, it touches only one.
pub spec fn touches(web: Web, place: Place, link: Link) -> Bool {
  if place.is_at_knot() {
    web.links[place.link.to].has(link)
  } else {
    link.strand == place.link.strand
  }
}

// The ways in which a spider could set off from a place.
pub fn ways_from(web: Web, place: Place) -> List<Place> {
  claim every way in result { web.is_whole(way.link) and touches(web, place, way.link) }
  claim if place.is_at_knot() {
    every link in web.links[place.link.to] {
      if web.is_whole(link) { result.has(Place { link, along: 0 }) }
    }
  }

  // A spider sets off from where it stands.
  claim every way in result {
    if place.is_at_knot() { way.along == 0 } else { way == place or way == place.turned() }
  }

  if not place.is_at_knot() {
    return if web.is_whole(place.link) { [place, place.turned()] } else { [] }
  }

  web.links[place.link.to].filter(link => web.is_whole(link)).map(link => Place { link, along: 0 })
}

// A way along which a tremor is coming. `crowd` is the number of spiders that would be in front.
pub data Clue { way: Place, loudness: Loudness, crowd: Size = 0 }

pub data Feeling { clues: List<Clue>, din: Loudness }

pub fn Feeling.signal(self) -> Loudness {
  claim every clue in @clues { clue.loudness <= result }
  claim result == 0 or any clue in @clues { clue.loudness == result }

  var loudest: Loudness = 0
  for clue in @clues { loudest = max(loudest, clue.loudness) }
  loudest
}

// `crowds` has the number of spiders that are on each knot, or on their way to it.
pub fn feel(web: Web, vibration: Vibration, crowds: [Size], place: Place) -> Feeling {
  claim result.din == vibration.knots[place.nearest_knot()].din
  claim every way in ways_from(web, place) {
    if coming_along(vibration, way.link) > 0 {
      any clue in result.clues { clue.way == way }
    }
  }

  claim every clue in result.clues {
    web.is_whole(clue.way.link)
      and touches(web, place, clue.way.link)
      and 0 < clue.loudness <= vibration.knots[clue.way.link.to].tremor.loudness()
  }

  var clues = List<Clue>()
  for way in ways_from(web, place) {
    loudness = coming_along(vibration, way.link)
    crowd = if place.is_at_knot() { crowds[way.link.to] } else { 0 }
    if loudness > 0 { clues.push(Clue { way, loudness, crowd }) }
  }

  Feeling { clues, din: vibration.knots[place.nearest_knot()].din }
}

// A pulse is stronger at the end of a strand that it comes from, so one that's leaving isn't a
// clue.
fn coming_along(vibration: Vibration, link: Link) -> Loudness {
  (near, far) = (vibration.knots[link.from].tremor, vibration.knots[link.to].tremor)
  if far.strength > near.strength { far.carried(link.length).loudness() } else { 0 }
}
