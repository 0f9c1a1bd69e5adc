import test_tabs { BrowserTab, TestColor, becomes_true, css, open_blank_tab, open_tab, wait }
import ./hand
import ./testing/picture {
  color_at, count_down, count_near, draw_frame, has_finger, is_blue_body, is_bundle, is_food,
  is_footsteps, is_glint, is_leaf, is_lit_silk, is_moth, is_rushing, is_signal, is_silk, is_spark,
  is_spider,
}
import ./testing/screen { Screen }
import ./testing/tabs {
  figures, is_silk_at_the_edge, open_page, open_quiet_web, point_at, press_with, screen_of,
  stroke_with, tap_with,
}
import ./testing/worlds { quiet_twin }
import ./world { run, ticks_per_second }

with test_tabs

test "a tickle lights up the silk around the finger, and not yet across the sheet" {
  set_time_limit(480s)
  tab = open_quiet_web()
  press_with(tab, "Tickle", vec2(200, 200))
  wait(50ms)
  draw_frame(tab)
  expect count_near(tab, vec2(200, 200), 3, is_signal) > 5
  expect count_near(tab, vec2(440, 200), 3, is_signal) == 0
}

// It's put down in the air and lifted within 80 ticks, so no pluck reaches the silk.
test "a stroke leaves a trail of light and a rush, and its ring shows on and off the silk" {
  set_time_limit(480s)
  tab = open_quiet_web()
  press_with(tab, "Tickle", vec2(12, 385))
  draw_frame(tab)
  expect has_finger(tab, vec2(12, 385)) and tab.is_visible("All is calm")

  for step in 0..=8 {
    point_at(tab, vec2(F32(80 + step * 30), 200))
    wait(50ms)
  }

  draw_frame(tab)
  expect has_finger(tab, vec2(320, 200)) and not has_finger(tab, vec2(12, 385))
  expect count_near(tab, vec2(270, 200), 4, is_signal) > 5 and tab.is_visible("Rush!")
  expect count_near(tab, vec2(500, 200), 3, is_signal) == 0

  tab.pointer_up()
  draw_frame(tab)
  expect not has_finger(tab, vec2(320, 200))
}

test "the keyboard's ring brushes on its way, and has the blue ring inside it" {
  set_time_limit(480s)
  tab = open_quiet_web()
  var twin = quiet_twin(), brushed = List<Int>()
  tab.press_in(css("canvas"), "4")
  tab.key_down("space")
  for presses in 0..=6 {
    if presses > 0 { tab.press("d") }
    at = Screen.of(twin).place_at(vec2(F32(320 + presses * 16), 200))
    twin.tickle_at(at)
    wait(if presses % 2 == 0 { 50ms } else { 100ms })
    run(edit twin, if presses % 2 == 0 { 3 } else { 6 })
    if presses > 0 and twin.tickle?.shook_at == at { brushed.push(presses) }
  }

  expect brushed == [2, 4, 6]

  wait(450ms)
  draw_frame(tab)
  expect has_finger(tab, vec2(416, 200)) and not has_finger(tab, vec2(320, 200))
  expect count_near(tab, vec2(448, 200), 4, is_lit_silk) == 0

  // The pluck was louder than those brushes. Now that it has faded, the next one shows.
  for _ in 0..2 { tab.press("d") }
  wait(50ms)
  draw_frame(tab)
  expect count_near(tab, vec2(448, 200), 4, is_lit_silk) > 5 and has_finger(tab, vec2(448, 200))

  tab.key_up("space")
  draw_frame(tab)
  expect not has_finger(tab, vec2(448, 200))
}

test "spiders flare as they rush, their footsteps show on the silk, and then they hold still" {
  set_time_limit(480s)
  tab = open_quiet_web()
  press_with(tab, "Tickle", vec2(200, 200))
  wait(250ms)
  draw_frame(tab)
  expect count_near(tab, vec2(200, 200), 5, is_rushing) > 0
  expect count_near(tab, vec2(200, 200), 5, is_footsteps) > 3

  wait(900ms)
  draw_frame(tab)
  expect count_near(tab, vec2(200, 200), 5, is_rushing) == 0
  expect count_near(tab, vec2(200, 200), 5, is_spider) > 0
}

test "the page opens on a hunt, and a new web is empty" {
  set_time_limit(480s)
  tab = open_page()
  draw_frame(tab)
  expect count_near(tab, vec2(380, 190), 3, is_moth) > 20

  tab.click("New web")
  wait(100ms)
  draw_frame(tab)
  expect count_near(tab, vec2(380, 190), 3, is_moth) == 0
}

test "the sheet hangs between leaves, in front of a moonlit forest" {
  set_time_limit(480s)
  tab = open_page()
  draw_frame(tab)
  expect count_near(tab, vec2(150, 250), 3, is_silk) > 10
  expect count_near(tab, vec2(40, 320), 4, is_leaf) == 0
  expect count_near(tab, vec2(600, 330), 4, is_leaf) > 10
  expect color_at(tab, vec2(140, 8)).b > color_at(tab, vec2(20, 392)).b + 20
}

test "each insect is drawn where it's dropped" {
  set_time_limit(480s)
  tab = open_quiet_web()
  for (tool, x) in [("Fly", 160), ("Moth", 320), ("Dragonfly", 480)] {
    tap_with(tab, tool, vec2(F32(x), 150))
  }

  wait(1300ms)
  draw_frame(tab)
  expect count_near(tab, vec2(160, 150), 2, is_blue_body) > 0
  expect count_near(tab, vec2(320, 150), 3, is_moth) > 25
  expect count_near(tab, vec2(480, 150), 3, is_blue_body) > 0
  expect count_near(tab, vec2(480, 150), 3, is_moth) < 10
}

test "a cut opens a dark gap, and the light stops at it" {
  set_time_limit(480s)
  tab = open_quiet_web()
  stroke_with(tab, "Cut", vec2(250, 2), vec2(250, 398))
  wait(1s)
  press_with(tab, "Tickle", vec2(225, 200))
  wait(130ms)
  draw_frame(tab)
  expect count_near(tab, vec2(175, 200), 2, is_signal) > 10
  expect count_near(tab, vec2(275, 200), 2, is_signal) == 0
}

test "with four dragonflies marooned on a small square, the picture still has the web" {
  set_time_limit(480s)
  tab = open_quiet_web()
  tab.click("New web")
  wait(100ms)
  tab.set_frame_rate(20)
  press_with(tab, "Cut", vec2(286, 186))
  for corner in [vec2(314, 186), vec2(314, 214), vec2(286, 214), vec2(286, 186)] {
    point_at(tab, corner)
    wait(100ms)
  }

  tab.pointer_up()
  for _ in 0..4 {
    tap_with(tab, "Dragonfly", vec2(300, 200))
    wait(500ms)
  }

  wait(22s)
  draw_frame(tab)
  expect count_near(tab, vec2(150, 250), 3, is_silk) > 10
  expect count_near(tab, vec2(450, 200), 5, is_spider) > 0
  expect count_near(tab, vec2(300, 200), 4, is_blue_body) > 0
}

test "the panel tells a calm web from a rush, and a rush from the stillness after it" {
  set_time_limit(480s)
  tab = open_quiet_web()
  expect tab.is_visible("All is calm")
  expect tab.texts(css(".census li")) == ["0 running", "0 listening", "0 fed"]
  flat_trace = tab.attribute(css("polygon"), "points")

  press_with(tab, "Tickle", vec2(320, 200))
  wait(300ms)
  expect tab.is_visible("Rush!") and figures(tab)[0] > 200
  expect tab.attribute(css("polygon"), "points") != flat_trace

  wait(950ms)
  expect tab.is_visible("Everybody holds still")
  expect figures(tab)[0] == 0 and figures(tab)[1] > 1500
}

fn true_phrase(world: World) -> Str {
  if world.colony.count(:rushing) > 0 { return "Rush!" }
  if world.colony.count(:listening) == 0 { return "All is calm" }
  if world.colony.count(:strolling) > 20 {
    "The hunters hold still"
  } else {
    "Everybody holds still"
  }
}

// It looks at every third tick of a hunt, so it falls between the points of the trace too.
test "the panel's phrase is true of the very tick that's on the screen" {
  set_time_limit(480s)
  tab = open_page()
  var twin = World.mid_hunt(1, 1.6), said = Set<Text>()
  run(edit twin, 6)
  for _ in 0..400 {
    wait(50ms)
    run(edit twin, 3)
    expect tab.texts(css(".phase")) == [true_phrase(twin)]
    said.add(true_phrase(twin))
  }

  expect said.size == 4
}

test "with a second moth and a held tickle, the panel still shows a pause in every three seconds" {
  set_time_limit(480s)
  tab = open_page()
  tab.set_frame_rate(20)
  tap_with(tab, "Moth", vec2(160, 150))
  wait(700ms)
  press_with(tab, "Tickle", vec2(480, 260))

  // A pause covers at least four frames in a row.
  var is_rushing_now = List<Bool>()
  for _ in 0..180 {
    wait(50ms)
    is_rushing_now.push(tab.is_visible("Rush!"))
  }

  for start in 0..=120 {
    spells = is_rushing_now[start..start + 60].chunks_by(it => it)
    expect spells.any(spell => spell[0]) and spells.any(spell => not spell[0] and spell.size >= 4)
  }
}

test "on a phone, each of the panel's phrases takes the same one line" {
  set_time_limit(480s)
  tab = open_page()
  tab.resize(320, 640)
  tab.set_frame_rate(20)
  line = tab.bounding_box(css(".phase"))
  trace_top = tab.bounding_box(css(".census svg")).y
  expect line.height < 25.0
  for words in ["Rush!", "Everybody holds still", "The hunters hold still", "All is calm"] {
    expect becomes_true(30s, () => tab.is_visible(words))
    expect tab.bounding_box(css(".phase")) == line and not tab.overflows_horizontally(css(".phase"))
    expect tab.bounding_box(css(".census svg")).y == trace_top
  }
}

test "a catch is wrapped, and flies as sparks to its sharers, who glow with it" {
  set_time_limit(480s)
  tab = open_page()
  tab.set_frame_rate(20)
  expect becomes_true(30s, () => tab.has_text(css(".news"), "wrapping the moth"))
  wait(1600ms)
  draw_frame(tab)
  expect count_near(tab, vec2(376, 183), 1, is_bundle) > 20
  expect count_near(tab, vec2(376, 183), 6, is_food) == 0

  // No spider stands on the middle of the bundle, so only sparks can make that green.
  wait(800ms)
  draw_frame(tab)
  expect count_near(tab, vec2(376, 183), 1, is_spark) > 10

  // "The moth made 1,300 portions: 260 spiders × 3 + 260 spiders × 2."
  numbers = tab.texts(css(".news"))[0]
    .replace(".", "")
    .replace(",", "")
    .words()
    .list()
    .filter_map(word => word.to_int())
  [portions, early, more, late, fewer] = numbers else panic("{numbers.size} numbers")
  expect early * more + late * fewer == portions and more == fewer + 1
  expect early + late >= 520 and figures(tab)[2] == early + late

  wait(4s)
  draw_frame(tab)
  expect count_near(tab, vec2(376, 183), 1, is_bundle) < 10
  expect count_near(tab, vec2(376, 183), 6, is_food) > 10
}

test "the wheel zooms in, and an insect still lands under the pointer" {
  set_time_limit(480s)
  tab = open_quiet_web()
  point_at(tab, vec2(320, 200))
  for _ in 0..3 { tab.scroll_by(css("canvas"), 0.0, -500.0) }
  tap_with(tab, "Moth", vec2(200, 220))
  wait(1300ms)
  draw_frame(tab)

  // At its usual size, it would cover a sixth of these samples at most.
  expect count_near(tab, vec2(200, 220), 7, is_moth) > 45
}

test "the keys still zoom after a tool's button has been clicked" {
  set_time_limit(240s)
  tab = open_quiet_web()
  expect not is_silk_at_the_edge(tab)

  tab.click("Fly")
  tab.press("+")
  expect is_silk_at_the_edge(tab)
}

test "each key that moves the view works wherever the focus is" {
  set_time_limit(480s)
  tab = open_page()
  tab.set_frame_rate(20)
  cases: List<(List<Text>, Bool)> = [
    (["+"], true),
    (["+", "-"], false),
    (["+", "+", "0"], false),
    (["+"] + List.filled(6, Text("left")), false),
  ]

  for stop in 0..tab.count(css("button, [tabindex='0']")) {
    for (keys, is_silk) in cases {
      tab.click("New web")
      wait(100ms)
      for _ in 0..stop { tab.press("shift+tab") }
      for key in keys { tab.press(key) }
      expect is_silk_at_the_edge(tab) == is_silk
    }
  }
}

test "a pinch drops nothing" {
  set_time_limit(120s)
  tab = open_quiet_web()
  tab.finger_down(css("canvas"), 300.0, 200.0)
  tab.finger_down(css("canvas"), 340.0, 200.0, finger: 2)
  tab.finger_move(css("canvas"), 400.0, 200.0, finger: 2)
  tab.finger_up(finger: 2)
  tab.finger_up()
  wait(200ms)
  expect not tab.is_visible("A moth is falling.")

  tab.finger_down(css("canvas"), 300.0, 200.0)
  tab.finger_up()
  wait(200ms)
  expect tab.is_visible("A moth is falling.")
}

fn is_in_clear_view(at: Vec2) -> Bool { at.x.abs() < 60 and at.y.abs() < 33 }

// The second web is spun from the seed 2, so the test can spin its twin and ask where things are.
test "spiders, strands and dew are drawn just where the world has them" {
  set_time_limit(480s)
  tab = open_quiet_web()
  tab.resize(1280, 800)
  draw_frame(tab)
  var twin = World(2, 1.6)
  for _ in 0..8 { twin.step() }
  seen = screen_of(tab, twin)

  backs = twin.colony.poses.map(pose => pose.at - pose.heading * 0.3).filter(is_in_clear_view)
  expect backs[..60].count(at => is_spider(color_at(tab, seen.pixel_of(at)))) > 50

  spots = twin.sheet.drape.spots
  middles = twin.sheet.web.strands.map(strand => spots[strand.start].mix(spots[strand.end], 0.5))
  expect middles.filter(is_in_clear_view)[..60]
      .count(at => is_silk(color_at(tab, seen.pixel_of(at))))
    > 30

  // Every third knot has a bead.
  beads = List.filled_by(spots.size / 3, k => spots[k * 3]).filter(is_in_clear_view)
  expect beads[..60].count(at => color_at(tab, seen.pixel_of(at)).b > 170) > 15
}

test "a cut's loose ends flash, and later the threads that mend it do" {
  set_time_limit(480s)
  tab = open_quiet_web()
  var twin = quiet_twin()
  (top, bottom) = (vec2(250, 2), vec2(250, 398))
  stroke_with(tab, "Cut", top, bottom)
  twin.cut(Screen.of(twin).place_at(top), Screen.of(twin).place_at(bottom))
  draw_frame(tab)
  expect count_near(tab, vec2(250, 200), 1, is_glint) > 5

  // A finger in the air keeps visitors away, without disturbing anyone.
  press_with(tab, "Tickle", vec2(2, 398))
  tab.set_frame_rate(20)
  wait(15s)
  draw_frame(tab)
  expect count_down(tab, 250, is_silk) == 0

  wait(12s)
  tab.resize(1280, 800)
  draw_frame(tab)
  run(edit twin, 27 * ticks_per_second)
  seen = screen_of(tab, twin)
  spinning = twin.sheet.gaps.filter(gap => 0.45 < gap.progress() < 0.85).map(gap => {
    strand = twin.sheet.web.strands[gap.strand]
    twin.sheet.drape.spots[strand.start].mix(twin.sheet.drape.spots[strand.end], 0.4)
  })

  expect spinning.count(at => is_glint(color_at(tab, seen.pixel_of(at)))) * 2 > spinning.size
  tab.resize(640, 400)

  wait(15s)
  draw_frame(tab)

  // About two dozen strands cross the column, and the spiders that mended them hide some.
  expect count_down(tab, 250, is_silk) > 8
}

test "the hunt goes on after the GPU has been lost and found" {
  set_time_limit(480s)
  tab = open_page()
  tab.set_frame_rate(20)
  wait(2s)
  before = tab.texts(css(".news"))[0]
  tab.lose_gpu(missing_for: 1s)
  wait(5s)
  draw_frame(tab)
  expect count_near(tab, vec2(380, 190), 3, is_moth) > 10
  expect tab.has_text(css(".news"), "have hold of the moth") and not tab.is_visible(before)
}

test "a tool is chosen by its button or its key, and says how it's used" {
  set_time_limit(120s)
  tab = open_quiet_web()
  expect tab.texts(css("button[aria-pressed=true]")) == ["Moth"]
  expect tab.is_visible("Tap the silk to drop a moth. Scroll or pinch to look closer.")

  tab.press("4")
  expect tab.texts(css("button[aria-pressed=true]")) == ["Tickle"]
  expect tab.is_visible("Hold a strand to imitate prey, or stroke the silk to stir the spiders.")
}

test "an insect can be dropped with only a keyboard" {
  set_time_limit(240s)
  tab = open_page()
  for key in ["1", "tab", "space"] { tab.press(key) }
  tab.set_frame_rate(20)
  expect becomes_true(20s, () => tab.has_text(css(".news"), "The fly made"))
}

// Brings the pointer and the ring to a row by the same moves, since a blade cuts a little way round
// the end of each. A key moves the ring by ten pixels.
fn go_to_row(mouse: BrowserTab, keyboard: BrowserTab, edit row: Int, goal: Int) {
  point_at(mouse, vec2(240, F32(row * 10)))
  while row != goal {
    keyboard.press(if goal < row { "w" } else { "s" })
    row += if goal < row { -1 } else { 1 }
    point_at(mouse, vec2(240, F32(row * 10)))
  }
}

test "each tool does the same by the keyboard as by the pointer" {
  set_time_limit(480s)
  (mouse, keyboard) = (open_page(), open_page())
  var row = 20
  keyboard.press_in(css("canvas"), "d")
  for _ in 0..6 { keyboard.press("a") }

  // Cut goes last, since it leaves the pointer on the far side of the tools.
  for tool in hand.Tool.all.sorted_by(it => it == :cut) {
    for tab in [mouse, keyboard] {
      tab.set_frame_rate(20)
      tab.click(tool.label)
      tab.click("New web")
    }

    wait(100ms)
    keyboard.focus(css("canvas"))
    go_to_row(mouse, keyboard, edit row, if tool == :cut { 0 } else { 16 })
    mouse.pointer_down()
    keyboard.key_down("space")
    keyboard.key_repeat("space")
    if tool is :tickle | :cut {
      go_to_row(mouse, keyboard, edit row, if tool == :cut { 39 } else { 12 })
      wait(1500ms)
    }

    mouse.pointer_up()
    keyboard.key_up("space")

    // A cut shows in how few of the spiders a tickle beside it can rouse, and a choice in what
    // that spider feels of one.
    for tab in [mouse, keyboard] {
      if tool is not :cut | :follow { continue }
      tap_with(tab, "Tickle", vec2(if tool == :cut { 200 } else { 340 }, 200))
    }

    wait(1500ms)
    expect keyboard.texts(css(".census")) == mouse.texts(css(".census"))
    expect keyboard.texts(css(".followed")) == mouse.texts(css(".followed"))
    expect mouse.is_visible(css(".followed")) == (tool == :follow)
    expect 300 < figures(mouse)[0] + figures(mouse)[1] < if tool == :cut { 900 } else { 2001 }
  }
}

test "the ring shows only for the keyboard, and lets go of the silk when it loses the focus" {
  set_time_limit(240s)
  tab = open_quiet_web()
  tap_with(tab, "Tickle", vec2(2, 398))
  expect not tab.is_visible(css(".ring"))

  for key in ["tab", "shift+tab"] { tab.press(key) }
  box = tab.bounding_box(css(".ring"))
  expect (box.x + box.width / 2.0, box.y + box.height / 2.0) == (320.0, 200.0)

  tab.key_down("space")
  wait(200ms)
  expect tab.is_visible("Rush!")

  tab.press("tab")
  tab.set_frame_rate(20)
  wait(5s)
  expect tab.is_visible("All is calm") and not tab.is_visible(css(".ring"))
}

test "a press keeps the tool that it began with, though another is chosen meanwhile" {
  set_time_limit(240s)
  tab = open_quiet_web()
  press_with(tab, "Tickle", vec2(320, 200))
  tab.press("2")
  tab.pointer_up()
  wait(200ms)
  expect tab.texts(css(".news")) == [""]

  // This one begins in the air, so only its drag can bring it to the silk.
  tab.click("New web")
  wait(100ms)
  press_with(tab, "Tickle", vec2(2, 398))
  tab.press("2")
  point_at(tab, vec2(320, 200))
  wait(1600ms)
  expect tab.is_visible("Rush!")

  tab.pointer_up()
  tab.pointer_down()
  tab.pointer_up()
  wait(200ms)
  expect tab.is_visible("A moth is falling.")
}

test "a browser without a GPU is told why there's no picture" {
  tab = open_tab("/")
  wait(100ms)
  expect tab.is_visible("This page needs WebGPU.")
}
