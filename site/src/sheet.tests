import shading { Vec2, vec2 }
import ./testing/worlds { small_world }
import ./world { run, ticks_per_second }

// A sheet that's tied by hand, whose strands are as long as the spots are apart.
pub fn sheet_of(spots: List<Vec2>, pairs: [(KnotId, KnotId)]) -> Sheet {
  var web = Web(spots.size)
  for (start, end) in pairs {
    web.tie(start, end, ((spots[end] - spots[start]).length() * 100).to_int_clamped(1, 10_000))
  }

  Sheet { size: vec2(40, 25), web, vibration: Vibration(web), drape: Drape(spots, []) }
}

test "the spiders leave a cut for a while, and then mend all of it" {
  var world = small_world(each(1..=3))
  world.cut(vec2(0, -40), vec2(0, 40))
  cuts = world.sheet.gaps.size
  run(edit world, 20 * ticks_per_second)
  expect world.sheet.web.strands.count(strand => not strand.is_whole) == cuts
  expect world.sheet.gaps.all(gap => gap.spun == 0)

  run(edit world, 3 * ticks_per_second)
  expect world.sheet.gaps.any(gap => gap.spun > 0)

  run(edit world, 4000 - 3 * ticks_per_second)
  expect world.sheet.gaps.is_empty() and world.sheet.web.strands.all(strand => strand.is_whole)
}

test "a cut that's being mended can be cut again, and then stays open" {
  var world = small_world()
  world.cut(vec2(0, -40), vec2(0, 40))
  run(edit world, 28 * ticks_per_second)
  expect world.sheet.gaps.any(gap => gap.spun > 0)

  world.cut(vec2(0, -40), vec2(0, 40))
  cuts = world.sheet.gaps.size
  run(edit world, 20 * ticks_per_second)
  expect world.sheet.gaps.size == cuts and world.sheet.gaps.all(gap => gap.spun == 0)
}

test "a gap with no spider by it stays open" {
  var rng = random.new(1)
  var sheet = Sheet(vec2(40, 25), edit rng)
  sheet.cut(vec2(0, -20), vec2(0, 20), 0)
  nobody = List.filled(sheet.web.knot_count(), false)
  for _ in 0..mending_delay * 2 {
    sheet.step()
    sheet.mend(nobody)
  }

  expect sheet.gaps.size > 5 and sheet.gaps.all(gap => gap.spun == 0)
}

test "a sheet that's cut to shreds holds its shape, and is spun again" {
  var world = small_world()
  for x in -40..=40 { world.cut(vec2(F32(x), -40), vec2(F32(x), 40)) }
  world.drop(:moth, vec2(0, 0))
  run(edit world, 600)
  drape = copy world.sheet.drape
  for knot, spot in drape.spots { expect (spot - drape.rest[knot]).length() < 10 }

  run(edit world, 6000)
  expect world.sheet.gaps.size < world.sheet.web.strands.size / 50
}

// How far along each of two lines they would meet, as shares of their lengths.
fn meeting(from: Vec2, to: Vec2, start: Vec2, end: Vec2) -> (F32, F32)? {
  (stroke, strand, apart) = (to - from, end - start, start - from)
  slant = stroke.x * strand.y - stroke.y * strand.x
  if slant.abs() < 0.01 { return none }
  (
    (apart.x * strand.y - apart.y * strand.x) / slant,
    (apart.x * stroke.y - apart.y * stroke.x) / slant,
  )
}

// Each strand is judged by 21 points along it, and a near thing may go either way.
test "a stroke cuts the strands that it crosses or ends on, and no others" (
  x: i8,
  y: i8,
  to_x: i8,
  to_y: i8,
) {
  var rng = random.new(1)
  var sheet = Sheet(vec2(40, 25), edit rng)
  (from, to) = (vec2(F32(x), F32(y)) / 6, vec2(F32(to_x), F32(to_y)) / 6)
  sheet.cut(from, to, 0.7)
  for strand in sheet.web.strands {
    (start, end) = (sheet.drape.spots[strand.start], sheet.drape.spots[strand.end])
    nearest = List.filled_by(21, k => (start.mix(end, F32(k) / 20) - to).length()).min() else 0
    is_missed = nearest > 0.71 + (end - start).length() / 40
    if nearest < 0.69 { expect not strand.is_whole }
    if from == to and is_missed { expect strand.is_whole }

    (early, late) = meeting(from, to, start, end) else continue
    if 0.01 < early < 0.99 and 0.01 < late < 0.99 { expect not strand.is_whole }
    if is_missed and not (-0.01 < early < 1.01 and -0.01 < late < 1.01) { expect strand.is_whole }
  }
}

// Whether a strand hangs within a hair of a place, judged by the way round by that place.
fn passes_through(sheet: Sheet, link: silk.Link, at: Vec2) -> Bool {
  (start, end) = (sheet.drape.spots[link.from], sheet.drape.spots[link.to])
  (start - at).length() + (end - at).length() < (end - start).length() + 0.001
}

test "whatever touches whole silk finds an end of the strand that it touches" (
  seed: u8,
  strokes: List<(i8, i8, i8, i8)>,
  share: u8,
) {
  set_time_limit(120s)
  var rng = random.new(seed)
  var sheet = Sheet(vec2(40, 25), edit rng)
  for (x, y, to_x, to_y) in strokes.first_items(6) {
    sheet.cut(vec2(F32(x), F32(y)) / 6, vec2(F32(to_x), F32(to_y)) / 6, 0.7)
    sheet.step()
  }

  for strand in sheet.web.strands.filter(strand => strand.is_whole) {
    along = F32(share ^ 128) / 255
    at = sheet.drape.spots[strand.start].mix(sheet.drape.spots[strand.end], along)
    knot = sheet.knot_near(at, 5) else panic("there's silk there, but none was found")
    expect sheet.web.links[knot].any(link => {
      sheet.web.is_whole(link) and passes_through(sheet, link, at)
    })
  }
}

// Each stroke is followed by a wait, in tens of ticks. Spiders are to hand everywhere.
test "a strand is whole just when it has had time to be mended since a stroke last crossed it" (
  strokes: List<(i8, i8, u8)>,
) {
  set_time_limit(120s)
  var rng = random.new(1)
  var sheet = Sheet(vec2(20, 12), edit rng)
  var since_crossed = List.filled(sheet.web.strands.size, 9999)
  var since_grazed = copy since_crossed
  everybody = List.filled(sheet.web.knot_count(), true)
  for (top, bottom, wait) in strokes.first_items(4) {
    (from, to) = (vec2(F32(top) / 12, -20), vec2(F32(bottom) / 12, 20))
    sheet.cut(from, to, 0.7)
    for id, strand in sheet.web.strands {
      (start, end) = (sheet.drape.spots[strand.start], sheet.drape.spots[strand.end])
      share = meeting(from, to, start, end)?.1
      if share is some(late) and 0.01 < late < 0.99 { since_crossed[id] = 0 }
      if -0.01 < (share else 0) < 1.01 { since_grazed[id] = 0 }
    }

    for _ in 0..=Int(wait) {
      for _ in 0..10 {
        sheet.step()
        sheet.mend(everybody)
      }

      for id, strand in sheet.web.strands {
        since_crossed[id] += 10
        since_grazed[id] += 10
        if since_crossed[id] <= 20 * ticks_per_second { expect not strand.is_whole }
        if since_grazed[id] >= 37 * ticks_per_second { expect strand.is_whole }
      }
    }
  }
}
