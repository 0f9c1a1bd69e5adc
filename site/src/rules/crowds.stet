// How many hunters there are on each knot and on each strand.
import ./senses { Perch }
import ./silk { Link, Web }

pub type Crowds { knots: List<Size>, strands: List<Size> }

pub fn Crowds.new(web: Web) -> Crowds {
  claim every perch: Perch { result.on(perch) is none or result.on(perch) == 0 }

  Crowds { knots: List.filled(web.knot_count(), 0), strands: List.filled(web.strands.size, 0) }
}

// It's none for a perch that the web hasn't got.
pub spec fn Crowds.on(self, perch: Perch) -> Int? {
  match perch {
    :knot(knot) => Int(try @knots.get(knot))
    :strand(strand) => Int(try @strands.get(strand))
  }
}

pub fn Crowds.add(edit self, perch: Perch, change: Int) {
  claim every other: Perch {
    @on(other) == (old self).on(other).map(count => count + if other == perch { change } else { 0 })
  }

  match perch {
    :knot(knot) => @knots[knot] += change
    :strand(strand) => @strands[strand] += change
  }
}

// The hunters ahead that touch a link's strand. Nothing can be felt of those on other strands.
pub fn Crowds.along(self, link: Link) -> Size {
  claim @is_crowd_along(link, result)

  @strands[link.strand] + @knots[link.to]
}

pub spec fn Crowds.is_crowd_along(self, link: Link, crowd: Int) -> Bool {
  @on(:strand(link.strand)) is some(walking)
    and @on(:knot(link.to)) is some(standing)
    and crowd == walking + standing
}
