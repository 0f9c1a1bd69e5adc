// All the spiders. They never signal to each other, and keep time only by what they feel.
import random { Rng }
import ./pose { Pose }
import ./rules/senses { Place }
import ./sheet { Sheet }
import ./spider { Mood, Spider }

// A spider's id is its position in `spiders`, and in `poses` too.
pub type Colony { pub readonly spiders: List<Spider>, pub readonly poses: List<Pose> }

pub fn Colony.new(count: Size, sheet: Sheet, edit rng: Rng) -> Colony {
  spiders = List.filled_by(count, id => {
    tied = sheet.web.links[id % sheet.web.knot_count()]
    link = tied[rng.below(tied.size)].reversed()
    Spider(Place { link, along: link.length - rng.below(link.length) / 2 }, edit rng)
  })

  Colony { spiders, poses: spiders.map(spider => Pose(spider, sheet, edit rng)) }
}

pub fn Colony.count(self, mood: Mood) -> Size { @spiders.count(spider => spider.mood == mood) }

pub fn Colony.step(edit self, edit sheet: Sheet, edit rng: Rng) {
  var crowds = List<Size>.filled(sheet.web.knot_count(), 0)
  for spider in @spiders { crowds[spider.place.link.to] += 1 }

  for edit spider in @spiders {
    feeling = senses.feel(sheet.web, sheet.vibration, crowds, spider.place)
    crowds[spider.place.link.to] -= 1
    if spider.notice(feeling) { spider.hunt(feeling) } else { spider.potter(sheet, edit rng) }
    crowds[spider.place.link.to] += 1
  }

  for id, spider in @spiders {
    sheet.tread(spider.place.nearest_knot(), spider.mood.footfall)
    @poses[id].follow(spider, sheet)
  }
}
