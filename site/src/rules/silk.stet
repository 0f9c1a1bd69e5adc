// The web, as knots that are joined by strands. Nothing here knows where a knot is, so whatever is
// built on it can only get about by following silk. Lengths are in tenths of a millimeter.

pub type KnotId = Size
pub type StrandId = Size
pub type Length = Int where 1 <= it <= 1_000_000

pub data Strand { start: KnotId, end: KnotId, length: Length, is_whole: Bool = true }

// A strand as it's seen from one of its ends.
pub data Link { strand: StrandId, from: KnotId, to: KnotId, length: Length }

pub fn Link.reversed(self) -> Link { Link { ..self, from: @to, to: @from } }

// `links` has a list for each knot, of the strands that are tied to it, whole or not.
pub type Web { pub readonly strands: List<Strand>, pub readonly links: List<List<Link>> }
  claim every knot, tied in @links {
    every link in tied {
      link.from == knot and link.to < @links.size and follows(link, @strands)
    }
  }

// Whether a link runs from one end of its strand to the other.
pub spec fn follows(link: Link, strands: [Strand]) -> Bool {
  strand = strands.get(link.strand) else return false
  (link.from == strand.start and link.to == strand.end)
    or (link.from == strand.end and link.to == strand.start)
}

pub fn Web.new(knot_count: Size) -> Web {
  Web { strands: [], links: List.filled(knot_count, List<Link>()) }
}

pub fn Web.knot_count(self) -> Size { @links.size }

pub fn Web.tie(edit self, start: KnotId, end: KnotId, length: Length) {
  require start < @links.size and end < @links.size
  claim @strands == old @strands + [Strand { start, end, length }]

  link = Link { strand: @strands.size, from: start, to: end, length }
  @strands.push(Strand { start, end, length })
  @links[start].push(link)
  @links[end].push(link.reversed())
}

pub fn Web.is_whole(self, link: Link) -> Bool { @strands[link.strand].is_whole }

// Cuts or mends one strand.
pub fn Web.set_whole(edit self, strand: StrandId, is_whole: Bool) {
  require strand < @strands.size
  claim @strands[strand] == Strand { ..(old @strands)[strand], is_whole }
  claim every other, was in old @strands { other == strand or @strands[other] == was }
  claim @links == old @links

  @strands[strand].is_whole = is_whole
}
