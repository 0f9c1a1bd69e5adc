// All the spiders. They never signal to each other, and keep time only by what they feel.
import random { Rng }
import shading { Vec2 }
import ./conduct { Turn, footing }
import ./pose { Pose }
import ./rules/crowds { Crowds }
import ./rules/larder { Larder, SpiderId }
import ./rules/senses { Perch, Place }
import ./rules/silk { Link, Web }
import ./sheet { Sheet }
import ./spider { Mood, Spider }

// How long it takes to digest a portion, on average.
const ticks_per_portion = 330

// A spider's id is its position in `spiders`, in `poses` and in the larder.
pub type Colony {
  pub readonly spiders: List<Spider>,
  pub readonly poses: List<Pose>,
  pub readonly larder: Larder,
}
  claim @spiders.size == @poses.size == @larder.bellies.size

pub fn Colony.new(count: Size, sheet: Sheet, edit rng: Rng) -> Colony {
  claim every spider in result.spiders { spider.mood == :resting }
  claim result.is_on(sheet.web)

  spiders = List.filled_by(count, id => {
    tied = sheet.web.links[id * sheet.web.knot_count() / count]
    link = tied[rng.below(tied.size)].reversed()
    Spider(Place { link, along: link.length - rng.below(link.length) / 2 }, edit rng)
  })

  Colony {
    spiders,
    poses: spiders.map(spider => Pose(spider, sheet, edit rng)),
    larder: Larder(count),
  }
}

pub fn Colony.count(self, mood: Mood) -> Size { @spiders.count(spider => spider.mood == mood) }

// Whether each spider's place is on one of this web's strands.
pub spec fn Colony.is_on(self, web: Web) -> Bool {
  every spider in @spiders { silk.lies_along(spider.place.link, web.strands) }
}

pub spec fn Colony.is_holding(self, id: SpiderId) -> Bool { @spiders.get(id)?.mood == :holding }

pub fn Colony.take_hold(edit self, id: SpiderId, prey_at: Vec2) {
  @spiders[id].take_hold()
  @poses[id].focus = prey_at
}

pub fn Colony.let_go(edit self, id: SpiderId) { @spiders[id].let_go() }

// Returns the number of portions that each sharer got.
pub fn Colony.feed(edit self, portions: Size, sharers: [SpiderId]) -> List<Size> {
  proved require sharers.all_distinct(id => id)
  claim result.size == sharers.size and result.sum() == portions
  claim @larder.has_fed(sharers, portions, old @larder)

  @larder.share(portions, sharers)
}

// Whether a spider has had a fair turn, has run if it had to, and has gone the way that drew it
// most. `moved` are those whose turns came first.
spec fn Colony.had_its_turn(self, moved: [Spider], after: Spider, sheet: Sheet) -> Bool {
  id = moved.size
  spider = @spiders.get(id) else return false
  turn = Turn {
    place: footing(sheet.web, spider.place),
    mood: spider.mood,
    is_hungry: @larder.bellies.get(id) == 0,
    web: sheet.web,
    vibration: sheet.vibration,
  }

  taken = after.place.link
  crowd_taken = crowd_along(taken, moved, @spiders[id..], sheet.web)
  are_crowds_real = not turn.place.is_at_knot() or every clue in after.memory.feeling.clues {
    clue.crowd == crowd_along(clue.way.link, moved, @spiders[id..], sheet.web)
  }

  turn.is_fair(after) and are_crowds_real and every link: Link {
    crowd = crowd_along(link, moved, @spiders[id..], sheet.web)
    if after.mood == :rushing {
      turn.is_open(taken, crowd_taken)
        and if turn.is_open(link, crowd) {
          turn.appeal(link, crowd) <= turn.appeal(taken, crowd_taken)
        }
    } else {
      not turn.has_to_run(link, crowd)
    }
  }
}

// The hunters ahead that touch a link's strand. They're the only ones that it can tell of.
spec fn crowd_along(link: Link, moved: [Spider], waiting: [Spider], web: Web) -> Int {
  hunters_on(:strand(link.strand), moved, waiting, web)
    + hunters_on(:knot(link.to), moved, waiting, web)
}

// Spiders go in order, so a crowd is made of those who have moved and those who are waiting to.
spec fn hunters_on(perch: Perch, moved: [Spider], waiting: [Spider], web: Web) -> Int {
  moved.count(spider => spider.mood.is_hunting and spider.place.perch() == perch)
    + waiting.count(spider => {
      spider.mood.is_hunting and footing(web, spider.place).perch() == perch
    })
}

pub fn Colony.step(edit self, edit sheet: Sheet, edit rng: Rng) {
  claim @spiders.size == old @spiders.size
  claim every id, spider in @spiders { (old self).had_its_turn(@spiders[..id], spider, old sheet) }

  claim sheet.web.is_tied_like(old sheet.web) and if old @is_on(sheet.web) { @is_on(sheet.web) }

  // With nothing to feel, nobody runs. Footsteps make no pulse last longer.
  claim every ticks: Int {
    if (old sheet).vibration.dies_within(ticks) { sheet.vibration.dies_within(ticks) }
  }

  claim if (old sheet).vibration.dies_within(0) {
    every spider in @spiders { spider.mood != :rushing }
  }

  // Nobody is fed by this, and nobody digests more than a portion.
  claim @larder.caught == old @larder.caught
  claim every id, belly in old @larder.bellies { belly - 1 <= @larder.bellies[id] <= belly }

  // Every footstep lands, at the knot that's nearest to its spider, and none of them is a signal.
  claim sheet.vibration.knots.size == (old sheet).vibration.knots.size
  claim every knot, motion in (old sheet).vibration.knots {
    steps = @spiders.sum(spider => if spider.place.nearest_knot() == knot {
      spider.footfall()
    } else {
      0
    })

    sheet.vibration.knots[knot].din == min(motion.din + steps, 1_000_000)
      and sheet.vibration.knots[knot].tremor == motion.tremor
  }

  @move(sheet, edit rng)
  if not sheet.gaps.is_empty() { sheet.mend(@spare_spiders(sheet)) }
  for id, spider in @spiders {
    sheet.tread(spider.place.nearest_knot(), spider.footfall())
    @poses[id].animate(spider, @larder.bellies[id], sheet)
    is_digesting = @larder.bellies[id] > 0 and spider.mood != :holding
    if is_digesting and rng.below(ticks_per_portion) == 0 { @larder.digest(id) }
  }
}

// For each knot, whether there's a spider within a strand of it that has nothing better to do.
fn Colony.spare_spiders(self, sheet: Sheet) -> List<Bool> {
  var has_one = List.filled(sheet.web.knot_count(), false)
  for spider in @spiders {
    if spider.mood is not :resting | :strolling { continue }
    knot = spider.place.nearest_knot()
    has_one[knot] = true
    for link in sheet.web.links[knot] {
      if sheet.web.is_whole(link) { has_one[link.to] = true }
    }
  }

  has_one
}

// Every spider feels the same moment, since nobody's footsteps land until they've all moved.
fn Colony.move(edit self, sheet: Sheet, edit rng: Rng) {
  claim @spiders.size == old @spiders.size
  claim every id, spider in @spiders { (old self).had_its_turn(@spiders[..id], spider, sheet) }
  claim identical(@larder, old @larder)

  var crowds = Crowds(sheet.web)
  spec before = old @spiders
  for id, edit spider in @spiders {
    invariant every other, was in before {
      @spiders[other].mood == was.mood
        and @spiders[other].place
          == if other < id { footing(sheet.web, was.place) } else { was.place }
    }

    invariant every perch: Perch {
      crowds.on(perch) is none or crowds.on(perch) == hunters_on(perch, [], before[..id], sheet.web)
    }

    spider.keep_footing(sheet.web)
    if spider.mood.is_hunting { crowds.add(spider.place.perch(), 1) }
  }

  for id, edit spider in @spiders {
    invariant every other in id..before.size {
      @spiders[other].mood == before[other].mood
        and @spiders[other].place == footing(sheet.web, before[other].place)
    }

    invariant every perch: Perch {
      crowds.on(perch) is none
        or crowds.on(perch) == hunters_on(perch, @spiders[..id], before[id..], sheet.web)
    }

    invariant every other in 0..id {
      (old self).had_its_turn(@spiders[..other], @spiders[other], sheet)
    }

    feeling = senses.feel(sheet.web, sheet.vibration, crowds, spider.place)
    if spider.mood.is_hunting { crowds.add(spider.place.perch(), -1) }
    spider.act(feeling, @larder.bellies[id] == 0, sheet, edit rng)
    if spider.mood.is_hunting { crowds.add(spider.place.perch(), 1) }
  }
}
