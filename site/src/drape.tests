import random
import ./rules/silk
import ./sheet { Sheet }
import ./testing/moves { Spot }
import ./testing/screen { Screen }
import ./world { World, run }

test "knots spring apart where a strand is cut, and the anchors stay put" {
  var web = silk.row(4)
  var drape = Drape([vec2(0, 0), vec2(2, 0), vec2(4, 0), vec2(6, 0)], [0, 3])
  web.set_whole(1, false)
  for _ in 0..200 { drape.step(web) }
  expect 2.5 < drape.spots[2].x - drape.spots[1].x < 4
  expect drape.spots[0] == vec2(0, 0) and drape.spots[3] == vec2(6, 0)
}

test "a tug dies away" {
  web = silk.row(3)
  var drape = Drape([vec2(0, 0), vec2(2, 0), vec2(4, 0)], [0, 2])
  drape.tug(1, vec2(0, 1))
  drape.step(web)
  expect drape.spots[1].y > 0.5

  for _ in 0..200 { drape.step(web) }
  expect drape.spots[1].y.abs() < 0.05
}

// Fails unless every knot is this near to where it was tied, which one that's nowhere isn't.
fn expect_within(drape: Drape, reach: F32) {
  for knot, spot in drape.spots { expect (spot - drape.rest[knot]).length() <= reach }
}

fn run_within_reach(edit world: World, ticks: Int) {
  for _ in 0..ticks {
    world.step()
    expect_within(world.sheet.drape, 15)
  }
}

test "dragonflies that are marooned on a small square don't fling it away" {
  set_time_limit(240s)
  var world = World(each(2..=9), 1.6)
  corners = [vec2(286, 186), vec2(314, 186), vec2(314, 214), vec2(286, 214), vec2(286, 186)]
  screen = Screen.of(world)
  run(edit world, 6)
  for k in 0..4 {
    world.cut(screen.place_at(corners[k]), screen.place_at(corners[k + 1]))
    run(edit world, 6)
  }

  for _ in 0..each(4, 8) {
    world.drop(:dragonfly, screen.place_at(vec2(300, 200)))
    run_within_reach(edit world, 30)
  }

  run_within_reach(edit world, 3600)
}

test "many taps in one tick pluck the silk, which shakes and settles" {
  set_time_limit(120s)
  var world = World(2, 1.6)
  run(edit world, 12)
  for _ in 0..each(22, 200) {
    world.tickle_at(vec2(10, 0))
    world.stop_tickling()
  }

  knot = world.sheet.knot_near(vec2(10, 0), 5) else panic("there's no silk there")
  expect world.sheet.vibration.knots[knot].tremor.loudness() == 9000
  run_within_reach(edit world, 1)
  expect (world.sheet.drape.spots[knot] - world.sheet.drape.rest[knot]).length() > 2

  run_within_reach(edit world, 299)
  expect_within(world.sheet.drape, 2)
}

test "eight dragonflies that are dropped together all stick, and the web stays" {
  set_time_limit(120s)
  var world = World(3, 1.6)
  run(edit world, 12)
  for _ in 0..8 { world.drop(:dragonfly, vec2(-11.2, 2.24)) }
  run_within_reach(edit world, 30)
  expect world.insects.count(insect => insect.stage == :struggling) == 8

  run_within_reach(edit world, 1470)
}

// A jerk is so many of a dragonfly's kicks at once, all the same way.
type Abuse = jerk(Spot, kicks: u16, angle: u8) | cut(Spot, Spot) | cut_out(Spot, side: u8)

// These spots keep to a sheet of 40 by 25 centimeters.
const steps = vec2(7, 11)

fn jerk(edit sheet: Sheet, at: Vec2, kicks: Int, angle: F32) {
  knot = sheet.knot_near(at, 100) else return
  for _ in 0..kicks { sheet.pluck(knot, 13_000, angle) }
}

test "however the silk is shaken or cut, it stays within 15 cm, and then it settles" (
  seed: u8,
  abuses: List<(Abuse, u8)>,
) {
  set_time_limit(120s)
  var rng = random.new(seed)
  var sheet = Sheet(vec2(40, 25), edit rng)
  for (abuse, ticks) in abuses.first_items(12) {
    match abuse {
      :jerk(spot, kicks, angle) => jerk(edit sheet, spot.place(steps), kicks, F32(angle))
      :cut(from, to) => sheet.cut(from.place(steps), to.place(steps), 0.7)
      :cut_out(spot, side) => {
        half = F32(side % 8 + 2)
        corners = [vec2(-1, -1), vec2(1, -1), vec2(1, 1), vec2(-1, 1), vec2(-1, -1)].map(
          corner => spot.place(steps) + corner * half
        )
        for k in 0..4 { sheet.cut(corners[k], corners[k + 1], 0.7) }
        jerk(edit sheet, spot.place(steps), side, F32(spot.x))
      }
    }

    for _ in 0..ticks % 40 {
      sheet.step()
      expect_within(sheet.drape, 15)
    }
  }

  for _ in 0..300 {
    sheet.step()
    expect_within(sheet.drape, 15)
  }

  // Only the breeze is left.
  before = copy sheet.drape.spots
  sheet.step()
  for knot, now in sheet.drape.spots { expect (now - before[knot]).length() < 0.03 }
}

// How far the knots have been from where they were tied, summed over ten seconds.
fn sway_of(take world: World) -> Int {
  var total = 0.0
  for _ in 0..600 {
    world.step()
    for knot, spot in world.sheet.drape.spots {
      total += F64((spot - world.sheet.drape.rest[knot]).length())
    }
  }

  total.to_int_clamped()
}

test "one insect or one finger sways a whole sheet by just so much" {
  set_time_limit(120s)
  var kicked = World(2, 1.6), tickled = World(2, 1.6)
  kicked.drop(:dragonfly, vec2(-70, 0))
  tickled.tickle_at(vec2(10, 0))
  expect sway_of(kicked) == 519_411 and sway_of(tickled) == 517_798
}
