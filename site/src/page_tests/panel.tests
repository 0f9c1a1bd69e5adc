// What the panel says of the colony.
import shading { vec2 }
import test_tabs { becomes_true, css, wait }
import ../testing/tabs { figures, open_page, open_quiet_web, press_with, tap_with }
import ../world { World, run }

with test_tabs

test "the panel tells a calm web from a rush, and a rush from the stillness after it" {
  set_time_limit(480s)
  tab = open_quiet_web()
  expect tab.is_visible("All is calm")
  expect tab.texts(css(".census li")) == ["0 running", "0 listening", "0 fed"]
  flat_trace = tab.attribute(css("polygon"), "points")

  press_with(tab, "Tickle", vec2(320, 200))
  wait(300ms)
  expect tab.is_visible("Rush!") and figures(tab)[0] > 200
  expect tab.attribute(css("polygon"), "points") != flat_trace

  wait(950ms)
  expect tab.is_visible("Everybody holds still")
  expect figures(tab)[0] == 0 and figures(tab)[1] > 1500
}

// README.md walks a newcomer through this.
test "a first hunt: a moth that's dropped on a new web is felt, held, wrapped and shared" {
  set_time_limit(480s)
  tab = open_quiet_web()
  tab.set_frame_rate(20)
  expect tab.is_visible("All is calm")

  tap_with(tab, "Moth", vec2(320, 200))
  for words in ["A moth is falling.", "Rush!", "Everybody holds still"] {
    expect becomes_true(2s, () => tab.is_visible(words))
  }

  for words in ["hold of the moth. It takes 520.", "wrapping the moth", "The moth made"] {
    expect becomes_true(20s, () => tab.has_text(css(".news"), words))
  }
}

fn true_phrase(world: World) -> Str {
  if world.colony.count(:rushing) > 0 { return "Rush!" }
  if world.colony.count(:listening) == 0 { return "All is calm" }
  if world.colony.count(:strolling) > 20 {
    "The hunters hold still"
  } else {
    "Everybody holds still"
  }
}

// It looks at every third tick of a hunt, so it falls between the points of the trace too.
test "the panel's phrase is true of the very tick that's on the screen" {
  set_time_limit(480s)
  tab = open_page()
  var twin = World.mid_hunt(1, 1.6), said = Set<Text>()
  run(edit twin, 6)
  for _ in 0..400 {
    wait(50ms)
    run(edit twin, 3)
    expect tab.texts(css(".phase")) == [true_phrase(twin)]
    said.add(true_phrase(twin))
  }

  expect said.size == 4
}

test "with a second moth and a held tickle, the panel still shows a pause in every three seconds" {
  set_time_limit(480s)
  tab = open_page()
  tab.set_frame_rate(20)
  tap_with(tab, "Moth", vec2(160, 150))
  wait(700ms)
  press_with(tab, "Tickle", vec2(480, 260))

  // A pause covers at least four frames in a row.
  var is_rushing_now = List<Bool>()
  for _ in 0..180 {
    wait(50ms)
    is_rushing_now.push(tab.is_visible("Rush!"))
  }

  for start in 0..=120 {
    spells = is_rushing_now[start..start + 60].chunks_by(it => it)
    expect spells.any(spell => spell[0]) and spells.any(spell => not spell[0] and spell.size >= 4)
  }
}
