// The blue ring of a finger that's held, and the trail of its stroke.
import shading { vec2 }
import test_tabs { css, wait }
import ../testing/picture { count_near, draw_frame, has_finger, is_lit_silk, is_signal }
import ../testing/screen { Screen }
import ../testing/sight { Sight, follow_a_hunter }
import ../testing/tabs { is_showing, open_page, open_quiet_web, point_at, press_with }
import ../testing/worlds { opening_twin, quiet_twin }
import ../world { run }

with test_tabs

// It's put down in the air and lifted within 80 ticks, so no pluck reaches the silk.
test "a stroke leaves a trail of light and a rush, and its ring shows on and off the silk" {
  set_time_limit(480s)
  tab = open_quiet_web()
  press_with(tab, "Tickle", vec2(12, 385))
  draw_frame(tab)
  expect has_finger(tab, vec2(12, 385)) and tab.is_visible("All is calm")

  for step in 0..=8 {
    point_at(tab, vec2(F32(80 + step * 30), 200))
    wait(50ms)
  }

  draw_frame(tab)
  expect has_finger(tab, vec2(320, 200)) and not has_finger(tab, vec2(12, 385))
  expect count_near(tab, vec2(270, 200), 4, is_signal) > 5 and tab.is_visible("Rush!")
  expect count_near(tab, vec2(500, 200), 3, is_signal) == 0

  tab.pointer_up()
  draw_frame(tab)
  expect not has_finger(tab, vec2(320, 200))
}

test "the keyboard's ring brushes on its way, and has the blue ring inside it" {
  set_time_limit(480s)
  tab = open_quiet_web()
  var twin = quiet_twin(), brushed = List<Int>()
  tab.press_in(css("canvas"), "4")
  tab.key_down("space")
  for presses in 0..=6 {
    if presses > 0 { tab.press("d") }
    at = Screen.of(twin).place_at(vec2(F32(320 + presses * 16), 200))
    twin.tickle_at(at)
    wait(if presses % 2 == 0 { 50ms } else { 100ms })
    run(edit twin, if presses % 2 == 0 { 3 } else { 6 })
    if presses > 0 and twin.tickle?.shook_at == at { brushed.push(presses) }
  }

  expect brushed == [2, 4, 6]

  wait(450ms)
  draw_frame(tab)
  expect has_finger(tab, vec2(416, 200)) and not has_finger(tab, vec2(320, 200))
  expect count_near(tab, vec2(448, 200), 4, is_lit_silk) == 0

  // The pluck was louder than those brushes. Now that it has faded, the next one shows.
  for _ in 0..2 { tab.press("d") }
  wait(50ms)
  draw_frame(tab)
  expect count_near(tab, vec2(448, 200), 4, is_lit_silk) > 5 and has_finger(tab, vec2(448, 200))

  tab.key_up("space")
  draw_frame(tab)
  expect not has_finger(tab, vec2(448, 200))
}

test "while it's frozen, the blue ring goes with the finger, which brushes nothing" {
  set_time_limit(480s)
  tab = open_page()
  var twin = opening_twin()
  id = follow_a_hunter(tab, edit twin)
  tab.click("Tickle")
  wait(1s)
  sight = Sight.of(tab, twin)
  (from, to) = (sight.pixel_of(vec2(9, 5)), sight.pixel_of(vec2(-11, 5)))
  press_with(tab, "Tickle", from)
  draw_frame(tab)
  expect has_finger(tab, from)

  point_at(tab, to)
  draw_frame(tab)
  expect has_finger(tab, to) and not has_finger(tab, from)

  tab.pointer_up()
  draw_frame(tab)
  expect not has_finger(tab, to)

  // The hunt goes on as it does in a twin whose finger never moved.
  twin.tickle_at(twin.colony.poses[id].at + vec2(9, 5))
  twin.stop_tickling()
  for _ in 0..12 {
    tab.click("Step")
    wait(50ms)
    run(edit twin, 1)
    expect is_showing(tab, twin, id)
  }
}
