// Where a spider stands, and what it can feel from there. It's all that a hunter knows of the
// world.
import ./crowds { Crowds }
import ./silk { KnotId, Link, StrandId, Web }
import ./vibration { Loudness, Vibration }

// A point on a strand, facing `link.to`. A spider that has come all the way stands on that knot.
pub data Place { link: Link, along: Size } where along <= link.length

pub fn Place.is_at_knot(self) -> Bool {
  claim result == (@along >= @link.length)

  @along == @link.length
}

pub fn Place.nearest_knot(self) -> KnotId {
  claim result == if @along < @link.length - @along { @link.from } else { @link.to }

  if @along * 2 < @link.length { @link.from } else { @link.to }
}

pub fn Place.turned(self) -> Place {
  claim result.link == @link.reversed() and result.along + @along == @link.length

  Place { link: @link.reversed(), along: @link.length - @along }
}

pub fn Place.advanced(self, distance: Size) -> Place {
  claim result.link == @link and result.along - @along == min(distance, @link.length - @along)

  Place { ..self, along: min(@along + distance, @link.length) }
}

// The one knot or strand that a spider's weight is on.
pub type Perch = knot(KnotId) | strand(StrandId)

pub fn Place.perch(self) -> Perch {
  claim result == if @along < @link.length { :strand(@link.strand) } else { :knot(@link.to) }

  if @is_at_knot() { :knot(@link.to) } else { :strand(@link.strand) }
}

// On a knot, a spider touches each strand that's tied there. Between knots, it touches only one.
pub spec fn touches(web: Web, place: Place, link: Link) -> Bool {
  if place.is_at_knot() {
    web.links[place.link.to].has(link)
  } else {
    link.strand == place.link.strand
  }
}

// Whether a spider could set off along a link: it's whole silk, and leads away from where it
// stands.
pub spec fn leads_from(web: Web, place: Place, link: Link) -> Bool {
  is_underfoot = if place.is_at_knot() {
    link.from == place.link.to and silk.is_listed(link, web.links)
  } else {
    link == place.link or link == place.link.reversed()
  }

  is_underfoot and web.is_unbroken(link)
}

// How far along such a link the spider already is.
pub spec fn start_along(place: Place, link: Link) -> Int {
  if place.is_at_knot() { return 0 }
  if link == place.link { place.along } else { place.link.length - place.along }
}

// The ways in which a spider could set off from a place.
pub fn ways_from(web: Web, place: Place) -> List<Place> {
  // There's a way along each link that leads from the place, and along no other.
  claim every way in result { leads_from(web, place, way.link) }
  claim every link: Link {
    if leads_from(web, place, link) {
      any way in result { way.link == link }
    }
  }

  // A spider sets off from where it stands.
  claim every way in result {
    if place.is_at_knot() { way.along == 0 } else { way == place or way == place.turned() }
  }

  if not place.is_at_knot() {
    return if web.is_whole(place.link) { [place, place.turned()] } else { [] }
  }

  web.links[place.link.to].filter(link => web.is_whole(link)).map(link => Place { link, along: 0 })
}

// A way along which a tremor is coming. `crowd` is the number of hunters that would be in front.
pub data Clue { way: Place, loudness: Loudness, crowd: Size = 0 }

pub data Feeling { clues: List<Clue>, din: Loudness }

pub fn Feeling.signal(self) -> Loudness {
  claim every clue in @clues { clue.loudness <= result }
  claim result == 0 or any clue in @clues { clue.loudness == result }

  var loudest: Loudness = 0
  for clue in @clues { loudest = max(loudest, clue.loudness) }
  loudest
}

// How loud a pulse is that's coming along a link, to a spider at the link's near end.
pub spec fn signal_along(vibration: Vibration, link: Link) -> Int {
  near = vibration.knots.get(link.from)?.tremor else return 0
  far = vibration.knots.get(link.to)?.tremor else return 0
  if far.strength <= near.strength or far.lead < link.length { return 0 }
  max(far.strength - link.length - (far.lead - link.length) * 2 / 3, 0)
}

// Whether this is just what the silk has to tell at a place: nothing made up, and nothing missed.
pub spec fn Feeling.is_true_at(self, place: Place, web: Web, vibration: Vibration) -> Bool {
  are_clues_real = every clue in @clues {
    leads_from(web, place, clue.way.link)
      and clue.way.along == start_along(place, clue.way.link)
      and clue.loudness == signal_along(vibration, clue.way.link)
      and (place.is_at_knot() or clue.crowd == 0)
  }

  is_none_missed = every link: Link {
    if leads_from(web, place, link) and signal_along(vibration, link) > 0 {
      any clue in @clues { clue.way.link == link }
    }
  }

  are_clues_real and is_none_missed and @din == vibration.knots.get(place.nearest_knot())?.din
}

pub fn feel(web: Web, vibration: Vibration, crowds: Crowds, place: Place) -> Feeling {
  claim result.is_true_at(place, web, vibration)
  claim every clue in result.clues {
    if place.is_at_knot() { crowds.is_crowd_along(clue.way.link, clue.crowd) }
  }

  // Silence is no clue, and no clue is louder than the pulse that it leads to.
  claim every clue in result.clues {
    0 < clue.loudness <= vibration.knots[clue.way.link.to].tremor.loudness()
  }

  var clues = List<Clue>()
  ways = ways_from(web, place)
  for done, way in ways {
    invariant every tried in ways[..done] {
      signal_along(vibration, tried.link) == 0 or any clue in clues { clue.way.link == tried.link }
    }

    loudness = coming_along(vibration, way.link)
    crowd = if place.is_at_knot() { crowds.along(way.link) } else { 0 }
    if loudness > 0 { clues.push(Clue { way, loudness, crowd }) }
  }

  Feeling { clues, din: vibration.knots[place.nearest_knot()].din }
}

// A pulse is stronger at the end of a strand that it comes from, so one that's leaving isn't a
// clue.
fn coming_along(vibration: Vibration, link: Link) -> Loudness {
  claim result == signal_along(vibration, link)

  // A clue never leads to where the pulse is weaker, nor promises more than is there.
  spec there = vibration.knots[link.to].tremor
  claim result == 0 or there.strength > vibration.knots[link.from].tremor.strength
  claim result <= there.loudness()

  (near, far) = (vibration.knots[link.from].tremor, vibration.knots[link.to].tremor)
  if far.strength > near.strength { far.carried(link.length).loudness() } else { 0 }
}
