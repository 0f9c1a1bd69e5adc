// Choosing a tool, pressing it and lifting it.
import shading { vec2 }
import test_tabs { BrowserTab, css, wait }
import ../testing/picture { draw_frame, has_finger }
import ../testing/tabs { open_quiet_web, point_at, press_with }

with test_tabs

test "a tool is chosen by its button or its key, and says how it's used" {
  set_time_limit(120s)
  tab = open_quiet_web()
  expect tab.texts(css("button[aria-pressed=true]")) == ["Moth"]
  expect tab.is_visible("Tap the silk to drop a moth. Scroll or pinch to look closer.")

  tab.press("4")
  expect tab.texts(css("button[aria-pressed=true]")) == ["Tickle"]
  expect tab.is_visible("Hold a strand to imitate prey, or stroke the silk to stir the spiders.")
}

test "a press keeps the tool that it began with, though another is chosen meanwhile" {
  set_time_limit(240s)
  tab = open_quiet_web()
  press_with(tab, "Tickle", vec2(320, 200))
  tab.press("2")
  tab.pointer_up()
  wait(200ms)
  expect tab.texts(css(".news")) == [""]

  // This one begins in the air, so only its drag can bring it to the silk.
  tab.click("New web")
  wait(100ms)
  press_with(tab, "Tickle", vec2(2, 398))
  tab.press("2")
  point_at(tab, vec2(320, 200))
  wait(1600ms)
  expect tab.is_visible("Rush!")

  tab.pointer_up()
  tab.pointer_down()
  tab.pointer_up()
  wait(200ms)
  expect tab.is_visible("A moth is falling.")
}

test "a pinch drops nothing" {
  set_time_limit(120s)
  tab = open_quiet_web()
  tab.finger_down(css("canvas"), 300.0, 200.0)
  tab.finger_down(css("canvas"), 340.0, 200.0, finger: 2)
  tab.finger_move(css("canvas"), 400.0, 200.0, finger: 2)
  tab.finger_up(finger: 2)
  tab.finger_up()
  wait(200ms)
  expect not tab.is_visible("A moth is falling.")

  tab.finger_down(css("canvas"), 300.0, 200.0)
  tab.finger_up()
  wait(200ms)
  expect tab.is_visible("A moth is falling.")
}

// The mouse moves to the middle of an element, with no button down, though the page heard no lift.
fn pass_over(tab: BrowserTab, target: Str) { tab.fire_event(css(target), "pointermove") }

test "a finger whose lift the page missed goes at the mouse's next move, and plucks no more" {
  set_time_limit(480s)
  tab = open_quiet_web()
  press_with(tab, "Tickle", vec2(200, 200))
  point_at(tab, vec2(225, 200))
  draw_frame(tab)
  expect has_finger(tab, vec2(225, 200))

  pass_over(tab, each("canvas", ".tools"))
  draw_frame(tab)
  expect not has_finger(tab, vec2(225, 200)) and not has_finger(tab, vec2(320, 200))
  tab.set_frame_rate(20)
  wait(5s)
  expect tab.is_visible("All is calm")
}

test "a press whose lift the page missed drops nothing, and the next one works as usual" {
  set_time_limit(240s)
  tab = open_quiet_web()
  press_with(tab, "Moth", vec2(320, 200))
  pass_over(tab, "canvas")
  tab.pointer_up()
  wait(200ms)
  expect not tab.is_visible("A moth is falling.")

  tab.pointer_down()
  tab.pointer_up()
  wait(200ms)
  expect tab.is_visible("A moth is falling.")
}

test "a finger that's held when a new web comes does nothing there, until it's pressed again" {
  set_time_limit(480s)
  tab = open_quiet_web()
  press_with(tab, "Tickle", vec2(320, 200))
  wait(300ms)
  expect tab.is_visible("Rush!")

  tab.press_in("New web", "enter")
  wait(100ms)
  point_at(tab, vec2(400, 200))
  draw_frame(tab)
  expect not has_finger(tab, vec2(400, 200)) and not has_finger(tab, vec2(320, 200))
  for _ in 0..40 {
    wait(50ms)
    expect tab.is_visible("All is calm")
  }

  tab.pointer_up()
  tab.pointer_down()
  wait(200ms)
  expect tab.is_visible("Rush!")

  draw_frame(tab)
  expect has_finger(tab, vec2(400, 200))
}
