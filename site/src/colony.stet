// All the spiders. They never signal to each other, and keep time only by what they feel.
import random { Rng }
import shading { Vec2 }
import ./pose { Pose }
import ./rules/larder { Larder, SpiderId }
import ./rules/senses { Place }
import ./sheet { Sheet }
import ./spider { Mood, Spider }

// How long it takes to digest a portion, on average.
const ticks_per_portion = 330

// A spider's id is its position in `spiders`, in `poses` and in the larder.
pub type Colony {
  pub readonly spiders: List<Spider>,
  pub readonly poses: List<Pose>,
  pub readonly larder: Larder,
}

pub fn Colony.new(count: Size, sheet: Sheet, edit rng: Rng) -> Colony {
  spiders = List.filled_by(count, id => {
    tied = sheet.web.links[id * sheet.web.knot_count() / count]
    link = tied[rng.below(tied.size)].reversed()
    Spider(Place { link, along: link.length - rng.below(link.length) / 2 }, edit rng)
  })

  Colony {
    spiders,
    poses: spiders.map(spider => Pose(spider, sheet, edit rng)),
    larder: Larder(count),
  }
}

pub fn Colony.count(self, mood: Mood) -> Size { @spiders.count(spider => spider.mood == mood) }

pub fn Colony.take_hold(edit self, id: SpiderId, prey_at: Vec2) {
  @spiders[id].take_hold()
  @poses[id].focus = prey_at
}

pub fn Colony.let_go(edit self, id: SpiderId) { @spiders[id].let_go() }

// Returns the number of portions that each sharer got.
pub fn Colony.feed(edit self, portions: Size, sharers: [SpiderId]) -> List<Size> {
  claim result.size == sharers.size and result.sum() == portions
  claim @larder.bellies.sum() == old @larder.bellies.sum() + portions

  @larder.share(portions, sharers)
}

pub fn Colony.step(edit self, edit sheet: Sheet, edit rng: Rng) {
  @move(sheet, edit rng)
  if not sheet.gaps.is_empty() { sheet.mend(@spare_spiders(sheet)) }
  for id, spider in @spiders {
    sheet.tread(spider.place.nearest_knot(), spider.footfall())
    @poses[id].follow(spider, @larder.bellies[id], sheet)
    is_digesting = @larder.bellies[id] > 0 and spider.mood != :holding
    if is_digesting and rng.below(ticks_per_portion) == 0 { @larder.digest(id) }
  }
}

// For each knot, whether there's a spider within a strand of it that has nothing better to do.
fn Colony.spare_spiders(self, sheet: Sheet) -> List<Bool> {
  var has_one = List.filled(sheet.web.knot_count(), false)
  for spider in @spiders {
    if spider.mood is not :resting | :strolling { continue }
    knot = spider.place.nearest_knot()
    has_one[knot] = true
    for link in sheet.web.links[knot] {
      if sheet.web.is_whole(link) { has_one[link.to] = true }
    }
  }

  has_one
}

// Every spider feels the same moment, since nobody's footsteps land until they've all moved.
fn Colony.move(edit self, sheet: Sheet, edit rng: Rng) {
  var crowds = List<Size>.filled(sheet.web.knot_count(), 0)
  for edit spider in @spiders {
    spider.keep_footing(sheet.web)
    if spider.mood.is_hunting { crowds[spider.place.link.to] += 1 }
  }

  for id, edit spider in @spiders {
    feeling = senses.feel(sheet.web, sheet.vibration, crowds, spider.place)
    if spider.mood.is_hunting { crowds[spider.place.link.to] -= 1 }
    spider.act(feeling, @larder.bellies[id] == 0, sheet, edit rng)
    if spider.mood.is_hunting { crowds[spider.place.link.to] += 1 }
  }
}
