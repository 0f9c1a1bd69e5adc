// The forest, the silk, the spiders and the insects, as they're drawn.
import shading { Vec2, vec2 }
import test_tabs { becomes_true, css, wait }
import ../testing/picture {
  color_at, count_down, count_near, draw_frame, is_blue_body, is_bundle, is_food, is_footsteps,
  is_glint, is_leaf, is_moth, is_rushing, is_signal, is_silk, is_spark, is_spider,
}
import ../testing/screen { Screen }
import ../testing/tabs {
  figures, open_page, open_quiet_web, point_at, press_with, screen_of, stroke_with, tap_with,
}
import ../testing/worlds { quiet_twin }
import ../world { World, run, ticks_per_second }

with test_tabs

test "the sheet hangs between leaves, in front of a moonlit forest" {
  set_time_limit(480s)
  tab = open_page()
  draw_frame(tab)
  expect count_near(tab, vec2(150, 250), 3, is_silk) > 10
  expect count_near(tab, vec2(40, 320), 4, is_leaf) == 0
  expect count_near(tab, vec2(600, 330), 4, is_leaf) > 10
  expect color_at(tab, vec2(140, 8)).b > color_at(tab, vec2(20, 392)).b + 20
}

fn is_in_clear_view(at: Vec2) -> Bool { at.x.abs() < 60 and at.y.abs() < 33 }

// The second web is spun from the seed 2, so the test can spin its twin and ask where things are.
test "spiders, strands and dew are drawn just where the world has them" {
  set_time_limit(480s)
  tab = open_quiet_web()
  tab.resize(1280, 800)
  draw_frame(tab)
  var twin = World(2, 1.6)
  for _ in 0..8 { twin.step() }
  seen = screen_of(tab, twin)

  backs = twin.colony.poses.map(pose => pose.at - pose.heading * 0.3).filter(is_in_clear_view)
  expect backs[..60].count(at => is_spider(color_at(tab, seen.pixel_of(at)))) > 50

  spots = twin.sheet.drape.spots
  middles = twin.sheet.web.strands.map(strand => spots[strand.start].mix(spots[strand.end], 0.5))
  expect middles.filter(is_in_clear_view)[..60]
      .count(at => is_silk(color_at(tab, seen.pixel_of(at))))
    > 30

  // Every third knot has a bead.
  beads = List.filled_by(spots.size / 3, k => spots[k * 3]).filter(is_in_clear_view)
  expect beads[..60].count(at => color_at(tab, seen.pixel_of(at)).b > 170) > 15
}

test "a tickle lights up the silk around the finger, and not yet across the sheet" {
  set_time_limit(480s)
  tab = open_quiet_web()
  press_with(tab, "Tickle", vec2(200, 200))
  wait(50ms)
  draw_frame(tab)
  expect count_near(tab, vec2(200, 200), 3, is_signal) > 5
  expect count_near(tab, vec2(440, 200), 3, is_signal) == 0
}

test "spiders flare as they rush, their footsteps show on the silk, and then they hold still" {
  set_time_limit(480s)
  tab = open_quiet_web()
  press_with(tab, "Tickle", vec2(200, 200))
  wait(250ms)
  draw_frame(tab)
  expect count_near(tab, vec2(200, 200), 5, is_rushing) > 0
  expect count_near(tab, vec2(200, 200), 5, is_footsteps) > 3

  wait(900ms)
  draw_frame(tab)
  expect count_near(tab, vec2(200, 200), 5, is_rushing) == 0
  expect count_near(tab, vec2(200, 200), 5, is_spider) > 0
}

test "each insect is drawn where it's dropped" {
  set_time_limit(480s)
  tab = open_quiet_web()
  for (tool, x) in [("Fly", 160), ("Moth", 320), ("Dragonfly", 480)] {
    tap_with(tab, tool, vec2(F32(x), 150))
  }

  wait(1300ms)
  draw_frame(tab)
  expect count_near(tab, vec2(160, 150), 2, is_blue_body) > 0
  expect count_near(tab, vec2(320, 150), 3, is_moth) > 25
  expect count_near(tab, vec2(480, 150), 3, is_blue_body) > 0
  expect count_near(tab, vec2(480, 150), 3, is_moth) < 10
}

test "a catch is wrapped, and flies as sparks to its sharers, who glow with it" {
  set_time_limit(480s)
  tab = open_page()
  tab.set_frame_rate(20)
  expect becomes_true(30s, () => tab.has_text(css(".news"), "wrapping the moth"))
  wait(1600ms)
  draw_frame(tab)
  expect count_near(tab, vec2(376, 183), 1, is_bundle) > 20
  expect count_near(tab, vec2(376, 183), 6, is_food) == 0

  // No spider stands on the middle of the bundle, so only sparks can make that green.
  wait(800ms)
  draw_frame(tab)
  expect count_near(tab, vec2(376, 183), 1, is_spark) > 10

  // "The moth made 1,300 portions: 260 spiders × 3 + 260 spiders × 2."
  numbers = tab.texts(css(".news"))[0]
    .replace(".", "")
    .replace(",", "")
    .words()
    .list()
    .filter_map(word => word.to_int())
  [portions, early, more, late, fewer] = numbers else panic("{numbers.size} numbers")
  expect early * more + late * fewer == portions and more == fewer + 1
  expect early + late >= 520 and figures(tab)[2] == early + late

  wait(4s)
  draw_frame(tab)
  expect count_near(tab, vec2(376, 183), 1, is_bundle) < 10
  expect count_near(tab, vec2(376, 183), 6, is_food) > 10
}

test "a cut opens a dark gap, and the light stops at it" {
  set_time_limit(480s)
  tab = open_quiet_web()
  stroke_with(tab, "Cut", vec2(250, 2), vec2(250, 398))
  wait(1s)
  press_with(tab, "Tickle", vec2(225, 200))
  wait(130ms)
  draw_frame(tab)
  expect count_near(tab, vec2(175, 200), 2, is_signal) > 10
  expect count_near(tab, vec2(275, 200), 2, is_signal) == 0
}

test "a cut's loose ends flash, and later the threads that mend it do" {
  set_time_limit(480s)
  tab = open_quiet_web()
  var twin = quiet_twin()
  (top, bottom) = (vec2(250, 2), vec2(250, 398))
  stroke_with(tab, "Cut", top, bottom)
  twin.cut(Screen.of(twin).place_at(top), Screen.of(twin).place_at(bottom))
  draw_frame(tab)
  expect count_near(tab, vec2(250, 200), 1, is_glint) > 5

  // A finger in the air keeps visitors away, without disturbing anyone.
  press_with(tab, "Tickle", vec2(2, 398))
  tab.set_frame_rate(20)
  wait(15s)
  draw_frame(tab)
  expect count_down(tab, 250, is_silk) == 0

  wait(12s)
  tab.resize(1280, 800)
  draw_frame(tab)
  run(edit twin, 27 * ticks_per_second)
  seen = screen_of(tab, twin)
  spinning = twin.sheet.gaps.filter(gap => 0.45 < gap.progress() < 0.85).map(gap => {
    strand = twin.sheet.web.strands[gap.strand]
    twin.sheet.drape.spots[strand.start].mix(twin.sheet.drape.spots[strand.end], 0.4)
  })

  expect spinning.count(at => is_glint(color_at(tab, seen.pixel_of(at)))) * 2 > spinning.size
  tab.resize(640, 400)

  wait(15s)
  draw_frame(tab)

  // About two dozen strands cross the column, and the spiders that mended them hide some.
  expect count_down(tab, 250, is_silk) > 8
}

test "with four dragonflies marooned on a small square, the picture still has the web" {
  set_time_limit(480s)
  tab = open_quiet_web()
  tab.click("New web")
  wait(100ms)
  tab.set_frame_rate(20)
  press_with(tab, "Cut", vec2(286, 186))
  for corner in [vec2(314, 186), vec2(314, 214), vec2(286, 214), vec2(286, 186)] {
    point_at(tab, corner)
    wait(100ms)
  }

  tab.pointer_up()
  for _ in 0..4 {
    tap_with(tab, "Dragonfly", vec2(300, 200))
    wait(500ms)
  }

  wait(22s)
  draw_frame(tab)
  expect count_near(tab, vec2(150, 250), 3, is_silk) > 10
  expect count_near(tab, vec2(450, 200), 5, is_spider) > 0
  expect count_near(tab, vec2(300, 200), 4, is_blue_body) > 0
}
