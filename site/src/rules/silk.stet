// The web, as knots that are joined by strands. Nothing here knows where a knot is, so whatever is
// built on it can only get about by following silk. Lengths are in tenths of a millimeter.

pub type KnotId = Size
pub type StrandId = Size
pub type Length = Int where 1 <= it <= 1_000_000

pub data Strand { start: KnotId, end: KnotId, length: Length, is_whole: Bool = true }

// A strand as it's seen from one of its ends.
pub data Link { strand: StrandId, from: KnotId, to: KnotId, length: Length }

pub fn Link.reversed(self) -> Link {
  claim result == Link { strand: @strand, from: @to, to: @from, length: @length }

  Link { ..self, from: @to, to: @from }
}

// `links` has a list for each knot, of the strands that are tied to it, whole or not.
pub type Web { pub readonly strands: List<Strand>, pub readonly links: List<List<Link>> }
  claim every knot, tied in @links {
    every link in tied {
      link.from == knot and link.to < @links.size and lies_along(link, @strands)
    }
  }
  // No strand is left out at either end, so what's claimed of every link holds for all the silk.
  claim every id, strand in @strands {
    link = Link { strand: id, from: strand.start, to: strand.end, length: strand.length }
    is_listed(link, @links) and is_listed(link.reversed(), @links)
  }

pub spec fn is_listed(link: Link, links: [List<Link>]) -> Bool {
  link.from < links.size and links[link.from].has(link)
}

// Whether a link runs from one end of its strand to the other.
pub spec fn lies_along(link: Link, strands: [Strand]) -> Bool {
  strand = strands.get(link.strand) else return false
  if link.length != strand.length { return false }
  (link.from == strand.start and link.to == strand.end)
    or (link.from == strand.end and link.to == strand.start)
}

pub fn Web.new(knot_count: Size) -> Web {
  Web { strands: [], links: List.filled(knot_count, List<Link>()) }
}

pub fn Web.knot_count(self) -> Size { @links.size }

pub fn Web.tie(edit self, start: KnotId, end: KnotId, length: Length) {
  require start < @links.size and end < @links.size
  claim @strands == old @strands + [Strand { start, end, length }]

  link = Link { strand: @strands.size, from: start, to: end, length }
  @strands.push(Strand { start, end, length })
  @links[start].push(link)
  @links[end].push(link.reversed())
}

pub spec fn Web.is_unbroken(self, link: Link) -> Bool {
  link.strand < @strands.size and @strands[link.strand].is_whole
}

pub fn Web.is_whole(self, link: Link) -> Bool {
  claim result == @is_unbroken(link)

  @strands[link.strand].is_whole
}

// Whether whole strands lead from a knot to the goal, in no more than this distance.
pub spec fn Web.joins(self, knot: KnotId, goal: KnotId, distance: Int) -> Bool {
  decreases max(distance + 1, 0)

  if distance < 0 or knot >= @links.size { return false }
  knot == goal or any link in @links[knot] {
    @is_unbroken(link) and @joins(link.to, goal, distance - link.length)
  }
}

// Whether two webs differ only in which strands are whole.
pub spec fn Web.is_tied_like(self, other: Web) -> Bool {
  @links == other.links and @strands.size == other.strands.size and every id, strand in @strands {
    other.strands[id] == Strand { ..strand, is_whole: other.strands[id].is_whole }
  }
}

// Cuts or mends one strand.
pub fn Web.set_whole(edit self, strand: StrandId, is_whole: Bool) {
  require strand < @strands.size
  claim @strands[strand] == Strand { ..(old @strands)[strand], is_whole }
  claim every other, was in old @strands { other == strand or @strands[other] == was }
  claim @links == old @links and @strands.size == old @strands.size

  @strands[strand].is_whole = is_whole
}

// A link that lies along a strand can be found at both of its ends.
pub proof fn is_tied_at_both_ends(web: Web, link: Link) {
  require lies_along(link, web.strands)
  claim is_listed(link, web.links) and is_listed(link.reversed(), web.links)
}

pub proof fn joins_with_room_to_spare(
  web: Web,
  knot: KnotId,
  goal: KnotId,
  distance: Int,
  more: Int,
) {
  about web.joins(knot, goal, distance), web.joins(knot, goal, more)

  require web.joins(knot, goal, distance) and distance <= more

  claim web.joins(knot, goal, more)

  decreases max(distance + 1, 0)

  prove every link in web.links[knot] {
    if web.joins(link.to, goal, distance - link.length) {
      web.joins(link.to, goal, more - link.length)
    }
  } by {
    joins_with_room_to_spare(web, link.to, goal, distance - link.length, more - link.length)
  }
}
