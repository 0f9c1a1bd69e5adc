// The strands that a spider touches, and what each of them told it in its latest turn.
import ./rules/silk { Link, Web }
import ./spider { Spider }

// An arrow runs the way of its mark's link. The `bold` one is on the strand that it's running
// along.
pub type Arrow = absent | plain | bold

pub data Mark { link: Link, arrow: Arrow }

pub fn marks_of(spider: Spider, web: Web) -> List<Mark> {
  place = spider.place
  touched: List<Link> = if place.is_at_knot() { web.links[place.link.to] } else { [place.link] }
  touched.filter(link => web.is_whole(link)).map(link => mark_of(spider, link))
}

fn mark_of(spider: Spider, link: Link) -> Mark {
  clue = spider.memory.feeling.clues.first_where(clue => clue.way.link.strand == link.strand)
    else return Mark { link, arrow: :absent }
  is_taken = spider.mood == :rushing and clue.way.link == spider.place.link
  Mark { link: clue.way.link, arrow: if is_taken { :bold } else { :plain } }
}
