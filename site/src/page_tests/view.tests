// Zooming, panning, and gliding after a spider.
import shading { vec2 }
import test_tabs { becomes_true, css, wait }
import ../testing/picture { count_near, draw_frame, has_finger, is_moth, is_silk }
import ../testing/sight { Sight, follow_a_hunter }
import ../testing/tabs {
  is_showing, is_silk_at_the_edge, open_page, open_quiet_web, point_at, press_with, ring_of,
  tap_with,
}
import ../testing/worlds { opening_twin }
import ../world { run }

with test_tabs

test "the wheel zooms in, and an insect still lands under the pointer" {
  set_time_limit(480s)
  tab = open_quiet_web()
  point_at(tab, vec2(320, 200))
  for _ in 0..3 { tab.scroll_by(css("canvas"), 0.0, -500.0) }
  tap_with(tab, "Moth", vec2(200, 220))
  wait(1300ms)
  draw_frame(tab)

  // At its usual size, it would cover a sixth of these samples at most.
  expect count_near(tab, vec2(200, 220), 7, is_moth) > 45
}

test "the keys still zoom after a tool's button has been clicked" {
  set_time_limit(240s)
  tab = open_quiet_web()
  expect not is_silk_at_the_edge(tab)

  tab.click("Fly")
  tab.press("+")
  expect is_silk_at_the_edge(tab)
}

test "each key that moves the view works wherever the focus is" {
  set_time_limit(480s)
  tab = open_page()
  tab.set_frame_rate(20)
  cases: List<(List<Text>, Bool)> = [
    (["+"], true),
    (["+", "-"], false),
    (["+", "+", "0"], false),
    (["+"] + List.filled(6, Text("left")), false),
  ]

  for stop in 0..tab.count(css("button, [tabindex='0']")) {
    for (keys, is_silk) in cases {
      tab.click("New web")
      wait(100ms)
      for _ in 0..stop { tab.press("shift+tab") }
      for key in keys { tab.press(key) }
      expect is_silk_at_the_edge(tab) == is_silk
    }
  }
}

test "the wheel leaves a held finger under the pointer, even where it can't zoom all the way out" {
  set_time_limit(480s)
  tab = open_quiet_web()
  point_at(tab, vec2(120, 200))
  for _ in 0..3 { tab.scroll_by(css("canvas"), 0.0, -500.0) }
  press_with(tab, "Tickle", vec2(520, 200))
  for _ in 0..6 { tab.scroll_by(css("canvas"), 0.0, 500.0) }
  draw_frame(tab)
  expect has_finger(tab, vec2(520, 200))
}

test "the keys zoom about the ring while Space holds Tickle, so the two rings stay together" {
  set_time_limit(480s)
  tab = open_quiet_web()
  tab.press_in(css("canvas"), "4")
  for _ in 0..8 { tab.press("d") }
  tab.key_down("space")
  for key in ["+", "right", "0"] {
    tab.press(key)
    draw_frame(tab)
    expect ring_of(tab).x.round() == 448 and ring_of(tab).y == 200
    expect has_finger(tab, vec2(448, 200))
  }

  // The view is closer.
  tab.key_up("space")
  tab.set_frame_rate(20)
  expect becomes_true(6s, () => tab.is_visible("All is calm")) and is_silk_at_the_edge(tab)
}

test "the view holds still under a blade, and glides back to the spider when that's lifted" {
  set_time_limit(480s)
  tab = open_page()
  var twin = opening_twin()
  id = follow_a_hunter(tab, edit twin)
  tab.click("Cut")
  wait(1s)
  (sight, start) = (Sight.of(tab, twin), twin.colony.poses[id].at)
  expect sight.has_ring(tab)

  tab.click("Freeze")
  press_with(tab, "Cut", sight.pixel_of(vec2(-6, 4)))
  wait(3s)
  run(edit twin, 180)
  tab.press_in("Freeze", "enter")
  gone = twin.colony.poses[id].at - start
  expect gone.length() > 3 and sight.has_ring(tab, offset: gone) and not sight.has_ring(tab)

  tab.pointer_up()
  twin.cut(start + vec2(-6, 4), start + vec2(-6, 4))
  wait(1s)
  expect sight.has_ring(tab) and not twin.sheet.gaps.is_empty()

  // The hunt goes on as it does in a twin that has just that one cut.
  tab.click("Freeze")
  wait(2s)
  run(edit twin, 120)
  tab.click("Freeze")
  wait(50ms)
  expect is_showing(tab, twin, id)
}

test "the wheel and a pinch keep to the spider, but a pan stops the gliding until the next choice" {
  set_time_limit(480s)
  tab = open_page()
  var twin = opening_twin()
  _ = follow_a_hunter(tab, edit twin)
  sight = Sight.of(tab, twin)

  // One finger moves a little after the other has left.
  tab.finger_down(css("canvas"), 400.0, 260.0)
  tab.finger_down(css("canvas"), 600.0, 260.0, finger: 2)
  tab.finger_move(css("canvas"), 550.0, 260.0, finger: 2)
  tab.finger_up(finger: 2)
  tab.finger_move(css("canvas"), 380.0, 250.0)
  tab.finger_up()
  expect Sight { ..sight, scale: sight.scale * 0.75 }.has_ring(tab)

  point_at(tab, vec2(600, 140))
  for _ in 0..3 { tab.scroll_by(css("canvas"), 0.0, -500.0) }
  closest = Sight { ..sight, scale: sight.scale * 1.25 }
  expect closest.has_ring(tab)

  tab.pointer_down()
  point_at(tab, vec2(560, 140))
  tab.pointer_up()
  wait(1s)
  expect Sight { ..closest, middle: sight.middle - vec2(40, 0) }.has_ring(tab)

  tap_with(tab, "Follow", sight.middle - vec2(40, 0))
  wait(1s)
  expect closest.has_ring(tab)
}
