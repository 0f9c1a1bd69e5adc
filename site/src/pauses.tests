// Times the colony's pauses and the sources' kicks as a viewer would, by the spiders and the silk.
// It knows nothing of how the sources keep time.
import shading { Vec2, direction, vec2 }
import ./census { Census }
import ./insect { Kind, is_leaving, knot_of }
import ./rules/vibration { Tremor }
import ./testing/moves { Move, cut_round_prey, stroke_round }
import ./testing/worlds { tiny_world }
import ./world { World, run }

// Times are in the world's ticks. Every whole pause since the latest arrival began before
// `unpaused_from`. `kicks` has a list for each insect that was dropped, and `ids` says which of
// those are still in the world.
data Timer {
  world: World,
  still_ticks: Int = 0,
  unpaused_from: Int = 0,
  pauses: Int = 0,
  ids: List<Int> = [],
  kicks: List<List<Int>> = [],
  plucks: List<Int> = [],
  brushes: List<Int> = [],
  dropped_portions: Int = 0,
}

fn Timer.count_afresh(edit self) { (@still_ticks, @unpaused_from) = (0, @world.ticks) }

fn Timer.drop(edit self, kind: Kind, at: Vec2) {
  @world.drop(kind, at)
  @ids.push(@kicks.size)
  @kicks.push([])
  @dropped_portions += @world.insects[@world.insects.size - 1].portions
}

fn Timer.put_finger_down(edit self, at: Vec2) {
  @world.stop_tickling()
  @world.tickle_at(at)
  @plucks.push(@world.ticks)
  @count_afresh()
}

fn Timer.struggling(self) -> Int { @world.insects.count(insect => insect.stage == :struggling) }

fn Timer.watch(edit self, ticks: Int) {
  for _ in 0..ticks { @watch_tick() }
}

fn Timer.watch_until_struggling(edit self, count: Int) {
  while @struggling() > count { @watch_tick() }
}

fn Timer.watch_tick(edit self) {
  before = copy @world.insects
  has_several = @struggling() + Int(@world.tickle is not none) >= 2
  finger_knot = @world.tickle.map(tickle => @world.sheet.knot_near(tickle.at, 5)) else none
  (finger, waited) = (copy @world.tickle, @longest_wait())
  run(edit @world, 1)
  now = @world.ticks

  // A hunter that took hold in this tick is no longer rushing, but it may have run.
  has_anyone_run = @world.colony.spiders.any(spider => spider.memory.mood_after == :rushing)
  @still_ticks = if has_anyone_run { 0 } else { @still_ticks + 1 }
  if @still_ticks >= 12 { @unpaused_from = now - 11 }
  if has_several and @still_ticks == 12 { @pauses += 1 }
  if has_several { expect now - @unpaused_from < 180 }

  if @world.tickle is some(tickle) {
    if tickle.rested == 0 {
      @plucks.push(now)
      if finger_knot is some(knot) { expect @tremor_at(knot).loudness() >= 9000 - 113 }
    } else if finger is some(was) {
      // A brush that's due is left out only if three seconds are nearly up.
      has_brushed = tickle.shook_at != was.shook_at
      is_due = (was.at - was.shook_at).length() >= 8
      expect has_brushed == (is_due and not (has_several and waited > 141))
      if has_brushed { @brushes.push(now) }
    }

    expect now - (@plucks.last() else panic("it wasn't put down")) < 180
  }

  for place, was in reverse before {
    if is_leaving(was) { @ids.remove(place) }
  }

  for place, was in before.filter(insect => not is_leaving(insect)) {
    insect = copy @world.insects[place]
    if was.stage == :falling and insect.stage == :struggling { @count_afresh() }
    if was.stage != :struggling { continue }
    if insect.thrash == 1 {
      expect @tremor_at(knot_of(insect)).loudness() >= insect.kind.kick
      @kicks[@ids[place]].push(now)
    }

    expect now - (@kicks[@ids[place]].last() else panic("it didn't kick as it stuck")) < 180
  }
}

// The ticks that have gone by without a pause, or without a kick from one of the sources.
fn Timer.longest_wait(self) -> Int {
  var since = min(@unpaused_from, @plucks.last() else @world.ticks)
  for place, insect in @world.insects {
    if insect.stage == :struggling and @kicks[@ids[place]].last() is some(kick) {
      since = min(since, kick)
    }
  }

  @world.ticks - since
}

fn Timer.tremor_at(self, knot: Size) -> Tremor { @world.sheet.vibration.knots[knot].tremor }

// Drops insects of a kind, with some ticks between them, and watches until none struggles.
fn Timer.watch_hunt(edit self, kind: Kind, places: [Vec2], apart: Int) {
  for at in places {
    @drop(kind, at)
    @watch(apart)
  }

  @watch_until_struggling(0)
}

fn Timer.expect_all_caught(edit self) {
  @watch(110)
  expect @world.colony.larder.caught == @dropped_portions
}

fn gaps(times: [Int]) -> List<Int> { List.filled_by(times.size - 1, k => times[k + 1] - times[k]) }

test "two moths leave the colony its pauses, and both are caught" {
  set_time_limit(120s)
  var timer = Timer { world: World(each(1..=3), 1.6) }
  timer.watch_hunt(:moth, [vec2(-45, -15), vec2(-15, 15)], 36)
  timer.expect_all_caught()
  expect timer.pauses > 5
}

test "three moths that are spread over the sheet are all caught" {
  set_time_limit(120s)
  var timer = Timer { world: World(each(1..=2), 1.6) }
  others = each([vec2(-15, 15), vec2(15, -15)], [vec2(0, 15), vec2(45, -15)])
  timer.watch_hunt(:moth, [vec2(-45, -15), others[0], others[1]], 36)
  timer.expect_all_caught()
}

test "four flies leave the colony its pauses, and all are caught" {
  set_time_limit(120s)
  var timer = Timer { world: World(each(1..=3), 1.6) }
  timer.watch_hunt(:fly, [vec2(-45, -15), vec2(-15, 15), vec2(15, -15), vec2(45, 15)], 24)
  timer.expect_all_caught()
  expect timer.pauses > 0
}

test "eight moths leave the colony its pauses, and each goes on kicking" {
  set_time_limit(120s)
  var timer = Timer { world: World(each(1..=2), 1.6) }
  places = List.filled_by(8, k => vec2(F32(k % 4) * 30 - 45, F32(k / 4) * 30 - 15))
  timer.watch_hunt(:moth, places, 36)

  // After ten rushes or so, every spider has hold of a moth, and there's nobody left to run.
  expect timer.pauses >= 8 and timer.kicks.all(times => times.size > 10)
}

test "a held tickle and a dragonfly keep time with each other" {
  set_time_limit(120s)
  var timer = Timer { world: World(each(1..=2), 1.6) }
  timer.put_finger_down(vec2(5, -28))
  timer.drop(:dragonfly, vec2(-45, -15))
  timer.watch(24 + 1200)
  expect timer.struggling() == 1 and timer.pauses >= 9
  expect timer.plucks.size == 10 and timer.plucks[1..] == timer.kicks[0][1..]
}

test "two halves of a cut sheet pause at once, and the insect that's left goes back to its own time" {
  set_time_limit(120s)
  var timer = Timer { world: World(each(1..=2), 1.6) }
  timer.world.cut(vec2(0, -60), vec2(0, 60))
  timer.drop(:fly, vec2(-30, 0))
  timer.watch(36)
  timer.drop(:dragonfly, vec2(30, 0))
  timer.watch(24)
  timer.watch_until_struggling(1)
  expect timer.world.insects[0].stage == :wrapped and timer.pauses > 0

  shared = timer.kicks[1].size
  timer.watch(700)
  rests = gaps(timer.kicks[1][shared - 1..])
  expect rests.size >= 5 and rests.all(rest => 120 <= rest <= 136) and Set.of(rests).size > 1
}

test "a lone moth keeps its own time, and everybody holds still between its rushes" {
  var timer = Timer { world: World(1, 1.6) }
  timer.drop(:moth, vec2(0, 0))
  timer.watch(25)
  for kicks in 1..=5 {
    var said = Set<Text>()
    while timer.kicks[0].size == kicks {
      timer.watch_tick()
      said.add(Census.of(timer.world).phase().words)
    }

    expect said.has("Rush!") and said.has("Everybody holds still")
  }

  rests = gaps(timer.kicks[0])
  expect rests.all(rest => 74 <= rest <= 90) and Set.of(rests).size > 1
}

// Brings in an insect of a kind, or else a finger.
fn Timer.add_source(edit self, kind: Kind?, at: Vec2) {
  if kind is some(insect) { @drop(insect, at) } else { @put_finger_down(at) }
}

test "a newcomer spoils no pause and keeps nobody waiting, whenever it comes" {
  set_time_limit(240s)
  first: Kind? = each(some(Kind.moth), some(Kind.dragonfly), none)
  second: Kind? = each(some(Kind.fly), some(Kind.dragonfly), none)
  var settled = Timer { world: tiny_world(1) }
  settled.add_source(first, vec2(-16, 0))
  settled.watch(24)
  for _ in 0..70 {
    var timer = copy settled
    timer.add_source(second, vec2(16, 0))
    timer.watch(24 + 200)
    settled.watch(2)
  }

  expect settled.world.sheet.gaps.is_empty()
}

test "a finger that keeps tapping neither silences the insects nor hurries them" {
  var timer = Timer { world: tiny_world(1) }
  timer.drop(:dragonfly, vec2(-16, 0))
  timer.drop(:dragonfly, vec2(16, 0))
  timer.watch(25)
  apart = each(1, 20, 45, 60)
  for _ in 0..900 / apart {
    timer.put_finger_down(vec2(0, 8))
    timer.watch(apart)
  }

  for times in timer.kicks {
    expect times.size >= 6 and gaps(times).all(rest => rest >= 104)
  }
}

test "a finger that's left alone goes back to its own time" {
  var timer = Timer { world: tiny_world(1) }
  timer.put_finger_down(vec2(-16, 0))
  timer.drop(:dragonfly, vec2(16, 0))
  timer.watch(300)
  spot = timer.world.sheet.drape.spots[knot_of(timer.world.insects[0])]
  timer.world.cut(spot, spot)
  timer.watch(340)
  expect timer.struggling() == 0 and gaps(timer.plucks) == [152, 128, 80, 80, 80, 80]
}

fn Timer.stroke(edit self, radius: F32, speed: F32, ticks: Int) {
  for _ in 0..ticks {
    stroke_round(edit @world, radius, speed)
    @watch_tick()
  }
}

test "a finger that never stops stroking leaves the colony its pauses, and an insect its kicks" {
  set_time_limit(240s)
  var timer = Timer { world: World(1, 1.6) }
  timer.put_finger_down(vec2(35, 0))
  timer.drop(each(Kind.moth, Kind.dragonfly), vec2(-60, -25))
  timer.stroke(35, each(0.5, 1.5, 9), 24 + 900)
  expect timer.struggling() == 1 and timer.pauses >= 5
  expect timer.plucks.size >= 6 and timer.plucks[1..] == timer.kicks[0][1..]
  expect timer.brushes.size > 40
}

test "a lone finger's stroke has no breaks, and its plucks keep their own time" {
  var timer = Timer { world: tiny_world(1) }
  timer.put_finger_down(vec2(-12, 0))
  timer.stroke(12, 9, 400)
  expect gaps(timer.plucks) == [80, 80, 80, 80, 80] and timer.brushes.size == 395
}

test "one brush is never left out, whenever it comes in a beat" {
  set_time_limit(240s)
  var settled = Timer { world: tiny_world(1) }
  settled.put_finger_down(vec2(-16, 0))
  settled.drop(each(Kind.moth, Kind.dragonfly), vec2(16, 0))
  settled.watch(160)
  for _ in 0..130 {
    var timer = copy settled
    timer.world.tickle_at(vec2(-4, 0))
    timer.watch(200)
    settled.watch(1)
    expect timer.brushes.has(settled.world.ticks) != timer.plucks.has(settled.world.ticks)
  }
}

test "a newcomer spoils no pause while a finger strokes, whenever it comes" {
  set_time_limit(240s)
  var settled = Timer { world: tiny_world(1) }
  settled.put_finger_down(vec2(12, 0))
  if each(false, true) { settled.drop(:moth, vec2(-16, 0)) }
  for _ in 0..100 {
    var timer = copy settled
    timer.drop(:dragonfly, vec2(16, 0))
    timer.stroke(12, 9, 24 + 360)
    settled.stroke(12, 9, 2)
  }
}

// Some of these spots are off the silk.
const steps = vec2(4, 6)

test "the colony pauses and each source kicks in time, whatever the viewer does" (
  seed: u8,
  moves: List<(Move, u8)>,
) {
  set_time_limit(240s)
  var timer = Timer { world: tiny_world(seed) }
  timer.drop(:moth, vec2(0, 0))
  for (move, ticks) in moves.first_items(12) {
    is_down = timer.world.tickle is not none
    match move {
      :drop(kind, spot) => timer.drop(kind, spot.place(steps))
      :press(spot) => timer.put_finger_down(spot.place(steps))
      :tickle(spot) if is_down => timer.world.tickle_at(spot.place(steps))
      :tickle(spot) => timer.put_finger_down(spot.place(steps))
      :stroke(length) => if is_down { timer.stroke(12, 3, length) }
      :lift => timer.world.stop_tickling()
      :cut(from, to) => timer.world.cut(from.place(steps), to.place(steps))
      :cut_round_prey(size, gaps) => cut_round_prey(edit timer.world, size, gaps)
    }

    timer.watch(ticks)
  }

  timer.watch(400)
}
