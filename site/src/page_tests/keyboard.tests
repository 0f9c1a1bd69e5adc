// Playing with only a keyboard, by its ring.
import shading { Vec2, vec2 }
import test_tabs { BrowserTab, becomes_true, css, wait }
import ../hand
import ../testing/tabs { figures, open_page, open_quiet_web, point_at, ring_of, switches, tap_with }

with test_tabs

test "the ring shows only for the keyboard, and lets go of the silk when it loses the focus" {
  set_time_limit(240s)
  tab = open_quiet_web()
  tap_with(tab, "Tickle", vec2(2, 398))
  expect not tab.is_visible(css(".ring"))

  for key in ["tab", "shift+tab"] { tab.press(key) }
  expect ring_of(tab) == vec2(320, 200)

  tab.key_down("space")
  wait(200ms)
  expect tab.is_visible("Rush!")

  tab.press("tab")
  tab.set_frame_rate(20)
  wait(5s)
  expect tab.is_visible("All is calm") and not tab.is_visible(css(".ring"))
}

fn has_ring_at(tab: BrowserTab, pixel: Vec2) -> Bool { (ring_of(tab) - pixel).length() < 0.05 }

test "the ring stops at the edge, and keeps still for Alt, for Ctrl and while the mouse is down" {
  set_time_limit(240s)
  tab = open_quiet_web()
  tab.press_in(css("canvas"), "4")
  for _ in 0..25 { tab.press("d") }
  expect has_ring_at(tab, vec2(640, 200))

  for (key, x) in [("a", 624), ("shift+a", 608), ("alt+a", 608), ("ctrl+a", 608)] {
    tab.press(key)
    expect has_ring_at(tab, vec2(F32(x), 200))
  }

  point_at(tab, vec2(320, 200))
  tab.pointer_down()
  expect not tab.is_visible(css(".ring"))

  tab.press("a")
  tab.pointer_up()
  tab.press("w")
  expect has_ring_at(tab, vec2(608, 190))
}

test "an insect can be dropped with only a keyboard" {
  set_time_limit(240s)
  tab = open_page()
  for key in ["1", "tab", "space"] { tab.press(key) }
  tab.set_frame_rate(20)
  expect becomes_true(20s, () => tab.has_text(css(".news"), "The fly made"))
}

// Brings the pointer and the ring to a row by the same moves, since a blade cuts a little way round
// the end of each. A key moves the ring by ten pixels.
fn go_to_row(mouse: BrowserTab, keyboard: BrowserTab, edit row: Int, goal: Int) {
  point_at(mouse, vec2(240, F32(row * 10)))
  while row != goal {
    keyboard.press(if goal < row { "w" } else { "s" })
    row += if goal < row { -1 } else { 1 }
    point_at(mouse, vec2(240, F32(row * 10)))
  }
}

test "each tool does the same by the keyboard as by the pointer" {
  set_time_limit(480s)
  (mouse, keyboard) = (open_page(), open_page())
  var row = 20
  keyboard.press_in(css("canvas"), "d")
  for _ in 0..6 { keyboard.press("a") }

  // Cut goes last, since it leaves the pointer on the far side of the tools.
  for tool in hand.Tool.all.sorted_by(it => it == :cut) {
    for tab in [mouse, keyboard] {
      tab.set_frame_rate(20)
      tab.click(tool.label)
      tab.click("New web")
    }

    wait(100ms)
    keyboard.focus(css("canvas"))
    go_to_row(mouse, keyboard, edit row, if tool == :cut { 0 } else { 16 })
    mouse.pointer_down()
    keyboard.key_down("space")
    keyboard.key_repeat("space")
    if tool is :tickle | :cut {
      go_to_row(mouse, keyboard, edit row, if tool == :cut { 39 } else { 12 })
      wait(1500ms)
    }

    mouse.pointer_up()
    keyboard.key_up("space")

    // A cut shows in how few of the spiders a tickle beside it can rouse, and a choice in what
    // that spider feels of one.
    for tab in [mouse, keyboard] {
      if tool is not :cut | :follow { continue }
      tap_with(tab, "Tickle", vec2(if tool == :cut { 200 } else { 340 }, 200))
    }

    wait(1500ms)
    expect keyboard.texts(css(".census")) == mouse.texts(css(".census"))
    expect keyboard.texts(css(".followed")) == mouse.texts(css(".followed"))
    expect mouse.is_visible(css(".followed")) == (tool == :follow)
    expect 300 < figures(mouse)[0] + figures(mouse)[1] < if tool == :cut { 900 } else { 2001 }
  }
}

test "a keyboard can choose a spider, slow it, freeze it, step it and let it go" {
  set_time_limit(240s)
  tab = open_page()
  for key in ["6", "tab", "space"] { tab.press(key) }
  wait(50ms)
  for key in ["tab", "space", "tab", "enter"] { tab.press(key) }
  wait(50ms)
  expect switches(tab) == ["Slow", "Freeze"]

  frozen = figures(tab)
  for key in ["tab", "space"] { tab.press(key) }
  wait(50ms)
  expect figures(tab) != frozen

  for key in ["tab", "enter"] { tab.press(key) }
  expect not tab.is_visible(css(".followed"))

  // The focus isn't lost with the card.
  tab.press("1")
  expect tab.texts(css("button[aria-pressed=true]")) == ["Fly"]
}
