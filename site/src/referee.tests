// Sets whole ticks of the world beside the rules, knot by knot and spider by spider. It works
// everything out again from the list of strands, and calls none of the rules' own helpers.
import shading { Vec2, direction, vec2 }
import ./insect { Insect, Kind, is_leaving, is_tiring, knot_of }
import ./reading { Reading }
import ./rules/senses { Perch, Place }
import ./rules/silk { KnotId, Link, Strand }
import ./rules/vibration { Motion, Tremor }
import ./spider { Spider }
import ./testing/moves { Move, cut_round, cut_round_prey, stroke_round }
import ./testing/paths { joined_to, whole_links }
import ./testing/worlds { small_world, tiny_world }
import ./world { World }

// What has been seen, so that a test can tell that its play reached each rule.
data Referee {
  rushes: Int = 0,
  masked: Int = 0,
  crowded: Int = 0,
  strolls: Int = 0,
  scrambles: Int = 0,
  partings: Int = 0,
  catches: Int = 0,
  escapes: Int = 0,
  brushes: Int = 0,
}

fn Referee.watch(edit self, edit world: World, ticks: Int) {
  for _ in 0..ticks {
    before = copy world
    world.step()
    links = whole_links(before.sheet.web.strands, before.sheet.web.links.size)
    felt = spread(@tickled(before, world), links)
    walkers = @check_spiders(before, world, links, felt)
    check_knots(before, world, felt, walkers)
    @check_grips(before, world)
    @check_bellies(before, world)
  }
}

fn loudness(tremor: Tremor) -> Int { max(tremor.strength - tremor.lead * 2 / 3, 0) }

fn louder(one: Tremor, other: Tremor) -> Tremor {
  if loudness(other) > loudness(one) { other } else { one }
}

fn across(tremor: Tremor, length: Int) -> Tremor {
  if tremor.lead < length or tremor.strength <= length { return Tremor {} }
  Tremor { strength: tremor.strength - length, lead: tremor.lead - length }
}

// A lone finger plucks again on every eightieth tick. One that has company does so within 180. In
// any other tick, it brushes if it has gone 8 cm. pauses.tests checks when company prevents that.
fn Referee.tickled(edit self, before: World, after: World) -> List<Motion> {
  var knots = copy before.sheet.vibration.knots
  tickle = before.tickle else return knots
  has_plucked = after.tickle?.rested == 0
  if not has_plucked {
    expect after.tickle?.rested == tickle.rested + 1 and tickle.rested < 179
  }

  is_alone = before.insects.all(insect => insect.stage != :struggling)
  if is_alone { expect has_plucked == (tickle.rested >= 79) }

  is_due = not has_plucked and (tickle.at - tickle.shook_at).length() >= 8
  has_brushed = is_due and (is_alone or after.tickle?.shook_at == tickle.at)
  expect after.tickle?.shook_at
    == if has_plucked or has_brushed { tickle.at } else { tickle.shook_at }
  if has_brushed { @brushes += 1 }
  if has_plucked or has_brushed {
    knot = before.sheet.knot_near(tickle.at, 5) else return knots
    pulse = Tremor { strength: if has_plucked { 9000 } else { 3000 } }
    knots[knot].tremor = louder(knots[knot].tremor, pulse)
  }

  knots
}

fn spread(knots: [Motion], links: [List<Link>]) -> List<Motion> {
  aged = knots.map(motion => {
    tremor = motion.tremor
    if loudness(tremor) > 170 { Tremor { ..tremor, lead: tremor.lead + 170 } } else { Tremor {} }
  })

  List.filled_by(knots.size, knot => {
    var tremor = aged[knot], din: Int = knots[knot].din
    for link in links[knot] {
      tremor = louder(tremor, across(aged[link.to], link.length))
      din += knots[link.to].din
    }

    Motion { tremor, din: din / (links[knot].size + 1) * 15 / 16 }
  })
}

fn nearer_end(place: Place) -> KnotId {
  if place.along * 2 < place.link.length { place.link.from } else { place.link.to }
}

fn perch(place: Place) -> Perch {
  if place.along < place.link.length { :strand(place.link.strand) } else { :knot(place.link.to) }
}

fn about_face(place: Place) -> Place {
  link = Link { ..place.link, from: place.link.to, to: place.link.from }
  Place { link, along: link.length - place.along }
}

fn footing(place: Place, strands: [Strand]) -> Place {
  if strands[place.link.strand].is_whole { return place }
  link = if nearer_end(place) == place.link.to { place.link } else { about_face(place).link }
  Place { link, along: link.length }
}

fn signal(link: Link, felt: [Motion]) -> Int {
  (near, far) = (felt[link.from].tremor, felt[link.to].tremor)
  if far.strength > near.strength { loudness(across(far, link.length)) } else { 0 }
}

// Returns the number of spiders whose footsteps should be heard at each knot.
fn Referee.check_spiders(
  edit self,
  before: World,
  after: World,
  links: [List<Link>],
  felt: [Motion],
) -> List<Int> {
  starts = before.colony.spiders.map(spider => footing(spider.place, before.sheet.web.strands))
  var walkers = List.filled(links.size, 0), crowds = Map<Perch, Int>()

  // A hunter can take hold of an insect in the very tick that it tears free, and be left resting.
  is_anyone_shaken_off = insect_pairs(before, after)
    .any(((was, now)) => was.stage == :struggling and now.stage == :fleeing)

  // This counts a hunter where it is at either end of the tick, so it's never low.
  for id, start in starts {
    (was, now) = (before.colony.spiders[id], after.colony.spiders[id])
    if was.mood.is_hunting { crowds.get_or_insert(perch(start), 0) += 1 }
    is_newcomer = not was.mood.is_hunting or perch(now.place) != perch(start)
    has_hunted = now.mood.is_hunting or now.mood == :holding or is_anyone_shaken_off
    if is_newcomer and has_hunted and was.mood != :holding {
      crowds.get_or_insert(perch(now.place), 0) += 1
    }
  }

  for id, start in starts {
    (was, now) = (before.colony.spiders[id], after.colony.spiders[id])
    if start != was.place { @scrambles += 1 }
    is_at_knot = start.along == start.link.length
    ways: List<Place> = if is_at_knot {
      links[start.link.to].map(link => Place { link, along: 0 })
    } else {
      [start, about_face(start)]
    }

    din = felt[nearer_end(start)].din
    check_memory(was, now, ways, din, felt)
    if now.mood is :resting | :strolling {
      check_idlers_card(id, before, after, is_anyone_shaken_off)
    }

    if was.mood == :holding {
      expect now.place == start
        and now.mood is :holding | :resting
        and now.memory.mood_after == :holding
      continue
    }

    loudest = ways.map(way => signal(way.link, felt)).max() else 0
    is_hungry = before.colony.larder.bellies[id] == 0
    is_on_the_trail = is_hungry and loudest > 0
    has_moved = now.place != start
    expect is_hungry or now.mood is :resting | :strolling
    if is_on_the_trail {
      expect now.mood.is_hunting or now.mood == :holding or is_anyone_shaken_off
    }

    if now.mood.is_hunting { expect (now.mood == :rushing) == has_moved }
    expect (now.memory.mood_after == :rushing) == (is_on_the_trail and has_moved)
    if now.mood == :strolling or (is_on_the_trail and has_moved) {
      walkers[nearer_end(now.place)] += 1
    }

    if has_moved {
      way = ways.first_where(way => way.link == now.place.link) else panic("spider {id} jumped")
      (distance, room) = (now.place.along - way.along, way.link.length - way.along)
      if is_on_the_trail {
        expect signal(way.link, felt) > din and min(19, room) <= distance <= 54
        expect was.mood == :rushing or loudest > din * 4
        @rushes += 1
      } else {
        expect distance == min(12, room) and now.mood is :resting | :strolling
        @strolls += 1
      }
    } else if is_on_the_trail {
      if loudest <= din { @masked += 1 }
      for way in ways {
        if signal(way.link, felt) <= din * if was.mood == :rushing { 1 } else { 6 } { continue }
        ahead = [Perch.strand(way.link.strand), Perch.knot(way.link.to)]
        expect is_at_knot and ahead.sum(it => crowds.get(it) else 0) >= 4
        @crowded += 1
      }
    }
  }

  walkers
}

// A spider remembers just what was on the silk where it stood, before anyone's footsteps landed.
fn check_memory(was: Spider, now: Spider, ways: [Place], din: Int, felt: [Motion]) {
  clues = ways.map(way => (way, signal(way.link, felt))).filter(clue => clue.1 > 0)
  expect now.memory.feeling.clues.map(clue => (clue.way, Int(clue.loudness))) == clues
  expect now.memory.feeling.din == din and now.memory.mood_before == was.mood
}

fn check_idlers_card(id: Int, before: World, after: World, is_anyone_shaken_off: Bool) {
  card = Reading.of(after, id)
  if before.colony.larder.bellies[id] > 0 {
    expect card.doing == :sitting_out and card.belly == max(after.colony.larder.bellies[id], 1)
  } else if before.colony.spiders[id].mood == :holding or card.signal > 0 {
    expect card.doing == :letting_go and card.belly == 0
  } else {
    expect (card.doing is :resting | :strolling or is_anyone_shaken_off) and card.belly == 0
  }
}

// Each insect that's there at both ends of a tick, as it was and as it is.
fn insect_pairs(before: World, after: World) -> List<(Insect, Insect)> {
  staying = before.insects.filter(insect => not is_leaving(insect))
  List.filled_by(staying.size, k => (staying[k], after.insects[k]))
}

// Once the spiders have felt it, only their footsteps and the insects' kicks add to the vibration.
fn check_knots(before: World, after: World, felt: [Motion], walkers: [Int]) {
  var tremors = felt.map(motion => motion.tremor)
  for (was, now) in insect_pairs(before, after) {
    if was.stage != :struggling or now.thrash < 1 { continue }
    tremors[knot_of(now)] = louder(tremors[knot_of(now)], Tremor { strength: now.kind.kick })
  }

  for knot, motion in after.sheet.vibration.knots {
    added = motion.din - felt[knot].din
    expect motion.tremor == tremors[knot]
    expect if walkers[knot] == 0 { added == 0 } else { added >= 20 * walkers[knot] }
  }
}

fn is_among(place: Place, knots: Map<KnotId, Int>, strands: [Strand]) -> Bool {
  is_between = place.along < place.link.length and strands[place.link.strand].is_whole
  knots.has(nearer_end(place))
    or (is_between and (knots.has(place.link.from) or knots.has(place.link.to)))
}

// An insect gets away when its time is up, when the sheet is full, or when its knot is cut loose,
// as it may be by another's escape.
fn has_a_way_out(insect: Insect, before: World, after: World) -> Bool {
  escapes = insect_pairs(before, after)
    .count(((was, now)) => was.stage == :struggling and now.stage == :fleeing)
  links = whole_links(before.sheet.web.strands, before.sheet.web.links.size)
  is_tiring(insect)
    or after.insects.count(other => other.stage == :struggling) == 8
    or links[knot_of(insect)].is_empty()
    or escapes > 1
}

fn Referee.check_grips(edit self, before: World, after: World) {
  holders = after.insects.flat_map(insect => insect.grip.holders)
  expect Set.of(holders).size == holders.size == after.colony.count(:holding)
  expect holders.all(id => after.colony.spiders[id].mood == :holding)

  // A hole may have been torn before an insect's turn or after it, so a holder needs the silk that
  // was there at the most, and can be sure only of what's left.
  least = copy after.sheet.web.strands
  var most = copy least
  for gap in after.sheet.gaps {
    if gap.ticks == 0 { most[gap.strand].is_whole = true }
  }

  for (was, now) in insect_pairs(before, after) {
    if was.stage is :wrapped | :eaten { expect now.grip.holders == was.grip.holders }
    if was.stage != :struggling { continue }
    expect (now.stage == :wrapped) == (now.grip.holders.size >= now.kind.holders)
    if now.stage == :fleeing {
      expect now.grip.holders.is_empty() and has_a_way_out(was, before, after)
      @escapes += 1
      continue
    }

    knot_count = after.sheet.web.links.size
    huddle = joined_to(knot_of(now), whole_links(most, knot_count), 1900)
    for id in now.grip.holders {
      expect is_among(after.colony.spiders[id].place, huddle, most)
    }

    holding = Set.of(now.grip.holders)
    for id in was.grip.holders.filter(id => not holding.has(id)) {
      sure = joined_to(knot_of(now), whole_links(least, knot_count), 1900)
      expect not is_among(after.colony.spiders[id].place, sure, least)
      @partings += 1
    }
  }
}

// A catch is dealt out like cards, a portion at a time, to its holders in the order that they came.
fn Referee.check_bellies(edit self, before: World, after: World) {
  var dealt = copy before.colony.larder.bellies, caught = before.colony.larder.caught
  for (was, now) in insect_pairs(before, after) {
    if was.stage != :wrapped or now.stage != :eaten { continue }
    sharers = was.grip.holders
    for portion in 0..was.portions { dealt[sharers[portion % sharers.size]] += 1 }
    expect now.shares == sharers.map(id => dealt[id] - before.colony.larder.bellies[id])
    caught += was.portions
    @catches += 1
  }

  expect after.colony.larder.caught == caught
  for id, belly in after.colony.larder.bellies {
    may_digest = before.colony.spiders[id].mood != :holding
    expect belly == dealt[id] or (may_digest and belly == dealt[id] - 1)
  }
}

test "each tick keeps the rules, through a long game with cuts and several insects" {
  set_time_limit(240s)
  var world = small_world(each(1, 2)), referee = Referee {}
  referee.watch(edit world, 30)
  world.cut(vec2(-12, -40), vec2(-12, 8))
  world.drop(:fly, vec2(14, 0))
  world.drop(:moth, vec2(-22, -4))
  referee.watch(edit world, 200)

  // These go through two huddles, and under spiders that are running.
  cut_round(edit world, vec2(-22, -4), 4, 6)
  cut_round(edit world, vec2(14, 0), 5, 4)
  world.drop(:dragonfly, vec2(-2, 14))
  world.tickle_at(vec2(20, -10))
  referee.watch(edit world, 300)

  world.stop_tickling()
  cut_round(edit world, vec2(-2, 14), 2, 6)
  referee.watch(edit world, 1700)
  expect referee.rushes > 10_000 and referee.masked > 1000 and referee.crowded > 100
  expect referee.strolls > 100 and referee.scrambles > 10
  expect referee.partings > 5 and referee.catches > 0 and referee.escapes > 0
}

test "each tick keeps the rules when more insects land than the sheet can hold" {
  set_time_limit(240s)
  var world = small_world(), referee = Referee {}
  for row in 0..4 {
    for column in 0..3 {
      world.drop(:dragonfly, vec2(F32(row) * 16 - 24, F32(column) * 12 - 12))
    }

    world.drop(:fly, vec2(70, 0))
    referee.watch(edit world, 40)
  }

  expect referee.escapes == 4
  expect world.insects.count(insect => insect.stage == :struggling) == 8
}

test "each tick keeps the rules on the full sheet, with three insects to hunt" {
  set_time_limit(240s)
  var world = World.mid_hunt(1, 1.6), referee = Referee {}
  world.drop(:fly, vec2(-50, 20))
  world.drop(:fly, vec2(-40, -25))
  referee.watch(edit world, 150)

  cut_round(edit world, world.insects[0].at, 5, 5)
  referee.watch(edit world, 1100)
  expect referee.partings > 0 and referee.catches >= 2
}

test "each tick keeps the rules while a finger circles, over a cut and off the silk" {
  set_time_limit(240s)
  var world = small_world(), referee = Referee {}
  world.cut(vec2(-12, -40), vec2(-12, 8))
  for tick in 0..600 {
    if tick == 200 { world.drop(:moth, vec2(0, 0)) }
    world.tickle_at(direction(F32(tick) / 20) * 34)
    referee.watch(edit world, 1)
  }

  expect referee.brushes > 80 and referee.rushes > 5000
}

// These spots reach about as far as the tiny sheet does.
const steps = vec2(5, 8)

test "each tick keeps the rules, whatever the viewer does" (seed: u8, moves: List<(Move, u8)>) {
  set_time_limit(240s)
  var world = tiny_world(seed), referee = Referee {}
  world.drop(:fly, vec2(0, 0))
  referee.watch(edit world, 40)
  for (move, ticks) in moves.first_items(10) {
    match move {
      :drop(kind, spot) => world.drop(kind, spot.place(steps))
      :press(spot) => {
        world.stop_tickling()
        world.tickle_at(spot.place(steps))
      }
      :tickle(spot) => world.tickle_at(spot.place(steps))
      :stroke(length) => for _ in 0..length / 2 {
        stroke_round(edit world, 12, 3)
        referee.watch(edit world, 1)
      }
      :lift => world.stop_tickling()
      :cut(from, to) => world.cut(from.place(steps), to.place(steps))
      :cut_round_prey(size, gaps) => cut_round_prey(edit world, size, gaps)
    }

    referee.watch(edit world, 1 + Int(ticks) / 2)
  }
}
