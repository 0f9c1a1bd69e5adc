// The strands that a spider touches, and what each of them told it in its latest turn.
import ./rules/senses
import ./rules/silk { Link, Web }
import ./spider { Spider }

// An arrow runs the way of its mark's link. The `bold` one is on the strand that it's running
// along.
pub type Arrow = absent | plain | bold

pub data Mark { link: Link, arrow: Arrow }

pub fn marks_of(spider: Spider, web: Web) -> List<Mark> {
  // The marks are on just the whole strands that it touches.
  claim every mark in result {
    any link: Link {
      link.strand == mark.link.strand
        and web.is_unbroken(link)
        and senses.touches(web, spider.place, link)
    }
  }

  claim every link: Link {
    if web.is_unbroken(link) and senses.touches(web, spider.place, link) {
      any mark in result { mark.link.strand == link.strand }
    }
  }

  // Each of those has an arrow if it brought a clue, which points the way that the clue leads.
  claim every mark in result {
    clues = spider.memory.feeling.clues
    if mark.arrow == :absent {
      every clue in clues { clue.way.link.strand != mark.link.strand }
    } else {
      (any clue in clues { clue.way.link == mark.link })
        and (mark.arrow == :bold) == (spider.mood == :rushing and mark.link == spider.place.link)
    }
  }

  place = spider.place
  touched: List<Link> = if place.is_at_knot() { web.links[place.link.to] } else { [place.link] }
  touched.filter(link => web.is_whole(link)).map(link => mark_of(spider, link))
}

fn mark_of(spider: Spider, link: Link) -> Mark {
  clue = spider.memory.feeling.clues.first_where(clue => clue.way.link.strand == link.strand)
    else return Mark { link, arrow: :absent }
  is_taken = spider.mood == :rushing and clue.way.link == spider.place.link
  Mark { link: clue.way.link, arrow: if is_taken { :bold } else { :plain } }
}
