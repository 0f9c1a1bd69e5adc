// Choosing a spider, what its card says, and Slow, Freeze and Step.
import shading { vec2 }
import test_tabs { BrowserTab, css, role, wait }
import ../census { Census }
import ../reading { Reading }
import ../testing/sight { Sight }
import ../testing/tabs {
  figures, follow, is_card_of, is_showing, open_page, open_quiet_web, point_at, screen_of,
  stroke_with, switches, tap_place, tap_with, zoom_out,
}
import ../testing/worlds { loner_near, opening_twin, quiet_twin }
import ../world { run }

with test_tabs

test "the card keeps up with its spider through a hunt, and nothing on it moves" {
  set_time_limit(480s)
  tab = open_page()
  var twin = opening_twin(), said = Set<Text>()
  id = loner_near(twin, vec2(30, 5))
  follow(tab, twin, id)
  tab.resize(320, 640)
  tab.set_frame_rate(20)
  wait(50ms)
  run(edit twin, 3)
  boxes = tab.bounding_boxes(css(".followed, .followed > *, .followed li, footer button"))
  for _ in 0..100 {
    wait(150ms)
    run(edit twin, 9)
    expect is_card_of(tab, twin, id)
    expect tab.bounding_boxes(css(".followed, .followed > *, .followed li, footer button")) == boxes
    expect not tab.overflows_horizontally(css(".followed"))
    said.add(Reading.of(twin, id).sentence())
  }

  expect said.size >= 7
  expect boxes.all(box => box.x >= 0.0 and box.x + box.width <= 320.0)
}

test "a spider stays chosen while other tools are used, until it's let go" {
  set_time_limit(240s)
  tab = open_quiet_web()
  for ending in ["escape", "Let go", "New web"] {
    tab.press("6")
    expect tab.texts(css("button[aria-pressed=true]")) == ["Follow"]
    point_at(tab, vec2(400, 200))
    tab.pointer_down()
    tab.pointer_up()
    tap_with(tab, "Fly", vec2(400, 200))
    wait(100ms)
    expect tab.is_visible("Hungry") and tab.is_visible("A fly is falling.")

    if ending == "escape" { tab.press(ending) } else { tab.click(ending) }
    wait(50ms)
    expect not tab.is_visible(css(".followed"))
  }
}

test "one Escape lets go, even while a tooltip is showing" {
  set_time_limit(240s)
  tab = open_page()
  for key in ["6", "tab", "space"] { tab.press(key) }
  wait(50ms)
  for _ in 0..5 { tab.press("tab") }
  wait(500ms)
  expect tab.is_visible(role(:tooltip)) and tab.is_visible(css(".followed"))

  tab.press("escape")
  expect not tab.is_visible(css(".followed"))
}

test "a tap that's far from every spider changes nothing" {
  set_time_limit(240s)
  tab = open_page()
  var twin = opening_twin()
  tap_place(tab, "Follow", twin, vec2(86, -20))
  wait(50ms)
  run(edit twin, 3)
  expect not tab.is_visible(css(".followed"))

  id = loner_near(twin, vec2(20, 10))
  follow(tab, twin, id)
  tap_place(tab, "Follow", twin, vec2(86, -20))
  wait(200ms)
  run(edit twin, 12)
  expect is_card_of(tab, twin, id) and Reading.of(twin, id).signal > 0
}

// The points of one of the card's lines.
fn points_of(tab: BrowserTab, name: Str) -> List<Text> {
  (tab.attribute(css(".followed polyline.{name}"), "points") else "").words()
    .list()
    .map(it => Text(it))
}

test "the trace has both loudnesses on one scale, and the runs, for the last four seconds" {
  set_time_limit(240s)
  tab = open_page()
  var twin = opening_twin()
  id = loner_near(twin, vec2(35, -10))
  follow(tab, twin, id)
  tab.set_frame_rate(20)
  var felt: List<Reading> = [Reading.of(twin, id)]
  for seconds in [1, 4] {
    wait(1s * seconds)
    for _ in 0..seconds * 60 {
      twin.step()
      felt.push(Reading.of(twin, id))
    }

    shown = felt[max(felt.size - 240, 0)..]
    top = shown.map(it => max(it.signal, it.footsteps)).max() else 0
    (signal, footsteps) = (points_of(tab, "signal"), points_of(tab, "footsteps"))
    bands = tab.attribute(css(".followed path"), "d") else ""
    expect signal.size == footsteps.size == if seconds == 1 { 61 } else { 240 }
    expect shown.count(it => it.has_run) > 5
    for k, reading in shown {
      x = 240 - shown.size + k
      expect signal[k] == "{x},{100 - reading.signal * 100 / top}"
      expect footsteps[k] == "{x},{100 - reading.footsteps * 100 / top}"
      expect bands.contains("M{x} ") == reading.has_run
    }
  }
}

test "Slow, Freeze and Step give the world just the ticks that they should" {
  set_time_limit(480s)
  tab = open_page()
  var twin = opening_twin()
  id = loner_near(twin, vec2(22, 0))
  follow(tab, twin, id)
  wait(50ms)
  run(edit twin, 3)
  tab.click("Slow")
  tab.set_frame_rate(20)
  wait(9950ms)
  run(edit twin, 60)
  expect is_showing(tab, twin, id) and switches(tab) == ["Slow"]

  // Freeze wins.
  tab.click("Freeze")
  zoom_out(tab)
  for tool in ["Cut", "Fly"] { tap_place(tab, tool, twin, vec2(40, 20)) }
  twin.cut(vec2(40, 20), vec2(40, 20))
  twin.drop(:fly, vec2(40, 20))
  tab.set_frame_rate(2)
  wait(1m)
  expect is_showing(tab, twin, id) and switches(tab) == ["Slow", "Freeze"]

  // No time passes between these.
  for _ in 0..3 { tab.click("Step") }
  wait(1s)
  expect not is_showing(tab, twin, id)
  run(edit twin, 3)
  expect is_showing(tab, twin, id) and points_of(tab, "signal").size == 1 + 3 + 60 + 3

  // The panel's figures are those of every fourth tick at full speed, so this ends on one.
  tab.set_frame_rate(60)
  wait(1s)
  tab.press("escape")
  wait(750ms)
  run(edit twin, 45)
  expect twin.ticks % 4 == 0 and not tab.is_visible(css(".followed"))
  expect figures(tab)[0] == twin.colony.count(:rushing) > 0

  tap_with(tab, "Follow", vec2(400, 200))
  wait(50ms)
  expect tab.is_visible("Let go") and switches(tab).is_empty()
}

test "while it's frozen, a new choice shows its latest turn, and an insect waits to fall" {
  set_time_limit(240s)
  tab = open_page()
  var twin = opening_twin()
  follow(tab, twin, loner_near(twin, vec2(-30, 0)))
  wait(50ms)
  tab.click("Step")
  wait(50ms)
  run(edit twin, 4)
  expect switches(tab) == ["Freeze"]

  other = loner_near(twin, vec2(22, 0))
  zoom_out(tab)
  follow(tab, twin, other)
  wait(50ms)
  expect is_showing(tab, twin, other) and Reading.of(twin, other).signal > 0
  expect switches(tab) == ["Freeze"] and points_of(tab, "signal").size == 1

  tab.click("New web")
  wait(100ms)
  tap_with(tab, "Follow", vec2(400, 200))
  wait(50ms)
  expect switches(tab).is_empty()
  tab.click("Freeze")
  tap_with(tab, "Fly", vec2(400, 200))
  wait(2s)
  expect tab.is_visible("A fly is falling.")

  tab.click("Freeze")
  wait(600ms)
  expect tab.has_text(css(".news"), "hold of the fly")
}

fn trace_sizes(tab: BrowserTab) -> (Int, Int) {
  (points_of(tab, "signal").size, points_of(tab, "footsteps").size)
}

test "choosing the same spider again glides back and keeps its trace, but another starts afresh" {
  set_time_limit(480s)
  tab = open_quiet_web()
  tap_with(tab, "Follow", vec2(400, 200))
  wait(1s)
  tab.click("Freeze")
  expect trace_sizes(tab) == (61, 61)

  tab.set_frame_rate(20)
  sight = Sight.of(tab, quiet_twin())
  zoom_out(tab)
  expect not sight.has_ring(tab)

  tap_with(tab, "Follow", vec2(400, 200))
  wait(1500ms)
  expect sight.has_ring(tab) and trace_sizes(tab) == (61, 61)

  zoom_out(tab)
  tap_with(tab, "Follow", vec2(480, 200))
  wait(50ms)
  expect trace_sizes(tab) == (1, 1) and switches(tab) == ["Freeze"]
}

test "a game that's watched at every speed ends as its unwatched twin does" {
  set_time_limit(480s)
  tab = open_quiet_web()
  tab.resize(1280, 800)
  tab.set_frame_rate(20)
  var twin = quiet_twin()
  tap_place(tab, "Moth", twin, vec2(0, 0))
  twin.drop(:moth, vec2(0, 0))
  follow(tab, twin, loner_near(twin, vec2(10, 10)))
  wait(1500ms)
  tab.click("Slow")
  wait(3950ms)
  run(edit twin, 114)

  tab.click("Freeze")
  zoom_out(tab)
  screen = screen_of(tab, twin)
  stroke_with(tab, "Cut", screen.pixel_of(vec2(-20, -30)), screen.pixel_of(vec2(-20, 30)))
  twin.cut(vec2(-20, -30), vec2(-20, 30))
  follow(tab, twin, loner_near(twin, vec2(-25, 10)))
  wait(50ms)
  for button in ["Step", "Step", "Step", "Slow", "Freeze"] { tab.click(button) }
  wait(2950ms)
  run(edit twin, 180)

  zoom_out(tab)
  tap_place(tab, "Fly", twin, vec2(40, 10))
  twin.drop(:fly, vec2(40, 10))
  id = loner_near(twin, vec2(30, 10))
  follow(tab, twin, id)
  wait(20s)
  run(edit twin, 1200)
  tab.click("Freeze")
  wait(50ms)
  expect twin.ticks == 1500 and is_showing(tab, twin, id) and Census.of(twin).fed > 0
}

test "Step shows a spider that's fed in the tick of its last portion, and hungry in the next" {
  set_time_limit(480s)
  tab = open_page()
  tap_with(tab, "Follow", vec2(278.9, 154.1))
  tab.set_frame_rate(20)
  wait(37500ms)
  for _ in 0..4 { tab.click("Step") }
  wait(50ms)
  expect tab.texts(css(".followed li, .followed p"))
    == ["Signal 5,176", "Footsteps 552", "1 portion", "It's fed, and sits out the hunt."]

  tab.click("Step")
  wait(50ms)
  for words in ["Signal 5,063", "Hungry", "It runs toward the signal."] {
    expect tab.is_visible(words)
  }
}
