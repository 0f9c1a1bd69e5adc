// Strokes the full sheet, and notes each pluck and brush.
import shading { Vec2, vec2 }
import ./rules/vibration { Loudness, Tremor, tremor_speed }
import ./testing/paths { joined_to, whole_links }
import ./world { World, run }

// `plucks` and `brushes` have the ticks in which they came, and where the finger was then.
data Finger { world: World, plucks: List<(Int, Vec2)> = [], brushes: List<(Int, Vec2)> = [] }

fn put_down(at: Vec2) -> Finger {
  var world = World(1, 1.6)
  world.tickle_at(at)
  Finger { world }
}

// Runs up to the end of a tick. A brush doesn't show on silk that's already shaking harder, so this
// asks the finger what it did, and checks that the silk bears it out.
fn Finger.stay_until(edit self, tick: Int) {
  while @world.ticks < tick {
    was = @world.tickle else panic("it has been lifted")
    (found, before) = (@world.sheet.knot_near(was.at, 5), copy @world.sheet.vibration.knots)
    run(edit @world, 1)
    has_plucked = @world.tickle?.rested == 0
    has_brushed = not has_plucked and @world.tickle?.shook_at != was.shook_at
    if has_plucked { @plucks.push((@world.ticks, was.at)) }
    if has_brushed { @brushes.push((@world.ticks, was.at)) }

    knot = found else continue
    tremor = @world.sheet.vibration.knots[knot].tremor
    was_just_put_down = before[knot].tremor == Tremor { strength: 9000 }
    expect (tremor == a_tick_old(9000)) == (has_plucked or was_just_put_down)
    if has_brushed {
      expect tremor.loudness() >= a_tick_old(3000).loudness()
      expect tremor == a_tick_old(3000) or before.any(motion => motion.tremor.loudness() >= 3000)
    } else {
      expect tremor != a_tick_old(3000)
    }
  }
}

fn a_tick_old(strength: Loudness) -> Tremor { Tremor { strength, lead: tremor_speed } }

// Moves just before a tick, and then runs that tick.
fn Finger.move(edit self, to: Vec2, tick: Int) {
  @stay_until(tick - 1)
  @world.tickle_at(to)
  @stay_until(tick)
}

fn Finger.trembling_knots(self) -> List<Int> {
  knots = @world.sheet.vibration.knots
  List.filled_by(knots.size, knot => Int(knot)).filter(knot => knots[knot].tremor.loudness() > 0)
}

test "a finger brushes once it has gone 8 cm, and its plucks go on as before" {
  var finger = put_down(vec2(-40, 0))
  finger.move(vec2(-33, 0), 10)
  finger.move(vec2(-31, 0), 20)
  finger.stay_until(200)
  expect finger.brushes == [(20, vec2(-31, 0))]
  expect finger.plucks == [(80, vec2(-31, 0)), (160, vec2(-31, 0))]
}

test "just 8 cm in a straight line is far enough" {
  var finger = put_down(vec2(0, 0))
  finger.move(vec2(7.99, 0), 70)
  finger.move(vec2(5.6, 5.6), 71)
  finger.move(vec2(0, 8), 72)
  finger.move(vec2(5.7, 13.7), 73)
  expect finger.brushes == [(72, vec2(0, 8)), (73, vec2(5.7, 13.7))]
}

test "a steady stroke brushes at even steps" {
  var finger = put_down(vec2(-45, 0))
  for tick in 1..=30 { finger.move(vec2(F32(tick * 3 - 45), 0), tick) }
  expect finger.brushes == List.filled_by(10, k => (k * 3 + 3, vec2(F32(k * 9 - 36), 0)))
}

test "a place that's passed between ticks gets no brush, and nor does a tick that has a pluck" {
  var finger = put_down(vec2(-30, 0))
  finger.stay_until(69)
  finger.world.tickle_at(vec2(0, 0))
  finger.move(vec2(30, 0), 70)
  for knot, motion in finger.world.sheet.vibration.knots {
    expect motion.tremor.loudness() < 2000 or finger.world.sheet.drape.spots[knot].x > 20
  }

  finger.move(vec2(10, 0), 80)
  finger.move(vec2(15, 0), 90)
  expect finger.brushes == [(70, vec2(30, 0))] and finger.plucks == [(80, vec2(10, 0))]
}

test "a finger that only jiggles never brushes" {
  var finger = put_down(vec2(0, 0))
  for tick in 1..=200 { finger.move(vec2(F32(tick % 2 * 6), 0), tick) }
  expect finger.brushes.is_empty() and finger.plucks.size == 2
}

test "a brush in the air shakes nothing, and one on the silk carries no farther than 30 cm" {
  var finger = put_down(vec2(0, 70))
  finger.move(vec2(20, 70), 10)
  expect finger.trembling_knots().is_empty()

  finger.stay_until(19)
  sheet = copy finger.world.sheet
  brushed = sheet.knot_near(vec2(0, 20), 5) else panic("there's no silk there")
  near = joined_to(brushed, whole_links(sheet.web.strands, sheet.web.links.size), 3001)
  var reached = Set<Int>()
  for tick in 20..=79 {
    finger.move(vec2(0, 20), tick)
    for knot in finger.trembling_knots() { reached.add(knot) }
  }

  for knot in reached { expect near.has(knot) }
  for knot, distance in near { expect distance > 2500 or reached.has(knot) }
  expect finger.brushes == [(10, vec2(20, 70)), (20, vec2(0, 20))]
}

test "the next 8 cm count from a brush or a pluck that found no silk" {
  var finger = put_down(vec2(0, 70))
  tick = each(10, 80)
  finger.move(vec2(0, 57), tick)
  finger.move(vec2(0, 49.5), tick + 1)
  expect finger.world.sheet.knot_near(vec2(0, 49.5), 5) is not none
  expect finger.trembling_knots().is_empty()

  finger.move(vec2(0, 49), tick + 2)
  expect not finger.trembling_knots().is_empty()
}

test "stroking one half of a cut sheet stirs its hunters, and sends no signal to the other" {
  set_time_limit(120s)
  var world = World(1, 1.6), runs = 0
  is_left = world.sheet.drape.spots.map(spot => spot.x < 0)
  world.cut(vec2(0, -60), vec2(0, 60))
  world.tickle_at(vec2(20, 0))
  var finger = Finger { world }
  for tick in 1..=600 {
    finger.move(vec2(F32(50 - (tick % 60 - 30).abs()), 0), tick)
    expect finger.trembling_knots().all(knot => not is_left[knot])
    runners = finger.world.colony.spiders.filter(spider => spider.mood == :rushing)
    expect runners.all(spider => not is_left[spider.place.nearest_knot()])
    runs += runners.size
  }

  expect runs > 10_000 and finger.brushes.size > 50
}

test "a brush by itself sets the spiders near it running" {
  var finger = put_down(vec2(0, 70))
  finger.move(vec2(0, 0), 1)
  finger.stay_until(6)
  expect finger.plucks.is_empty() and finger.world.colony.count(:rushing) > 10
}

test "a brush neither adds to a louder pulse nor hushes it" {
  var moved = put_down(vec2(0, 0)), still = put_down(vec2(0, 0))
  moved.move(vec2(27, 0), 30)
  still.stay_until(30)
  expect moved.brushes.size == 1
  expect moved.world.sheet.vibration.knots.map(motion => motion.tremor)
    == still.world.sheet.vibration.knots.map(motion => motion.tremor)
}
