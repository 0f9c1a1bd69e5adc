// Where the title, the panel, the card, the hints and the tools go, in windows of every size.
import random
import shading { vec2 }
import test_tabs { BoundingBox, BrowserTab, becomes_true, css, wait }
import ../controls { hint }
import ../testing/sight { Sight }
import ../testing/tabs { is_showing, open_page, screen_of, tap_place, tap_with, zoom_out }
import ../world { World, run }

with test_tabs

// Fails unless every part of the page that's showing is wholly on the screen, and clear of the
// rest.
fn expect_tidy(tab: BrowserTab, width: Int, height: Int) {
  tab.resize(width, height)
  parts = tab.bounding_boxes(css("hgroup, .census, .hint, .followed, .tools"))
  for k, part in parts {
    expect 0.0 <= part.x <= F64(width) - part.width and 0.0 <= part.y <= F64(height) - part.height
    expect parts[..k].filter(other => other.overlaps(part)) == []
  }
}

test "in a small window, nothing overlaps a followed spider's card, and a phone keeps its hint" {
  set_time_limit(480s)
  tab = open_page()
  if each(false, true) {
    for key in ["6", "tab", "space"] { tab.press(key) }
  } else {
    tap_with(tab, "Follow", vec2(400, 200))
  }

  wait(50ms)
  for (width, height) in [(568, 300), (568, 320), (667, 300), (641, 400), (780, 390), (320, 568)] {
    expect_tidy(tab, width, height)
    expect tab.bounding_boxes(css("hgroup, .census, .followed, .tools")).size == 4
    if width is 780 | 320 { expect tab.is_visible(hint(:follow)) }
  }

  tab.resize(568, 300)
  tab.press("escape")
  expect tab.is_visible(hint(:follow))
}

// Most of the sizes that are drawn are near a limit, since that's where room runs out.
test "in any window of at least 568 by 300 or 320 by 568, everything fits and nothing overlaps" {
  set_time_limit(480s)
  tab = open_page()
  tab.set_frame_rate(20)
  for key in ["6", "tab", "space"] { tab.press(key) }

  // The panel is at its tallest while it tells of a catch.
  expect becomes_true(30s, () => tab.has_text(css(".news"), "portions"))

  // These are the tightest that style.css's rules leave, here with the longest hint.
  tab.press("3")
  for width in [568, 641, 839, 840] {
    for height in [300, 311, 336, 364, 421] {
      expect_tidy(tab, width, height)
      expect tab.is_visible(hint(:dragonfly)) == (width >= 840 or height >= 336)
    }
  }

  var rng = random.new(1)
  for has_card in [true, false] {
    if not has_card { tab.press("escape") }
    expect tab.is_visible(css(".followed")) == has_card
    for tool in 1..=6 {
      tab.press("{tool}")
      for (width, height) in [(568, 300), (320, 568)] {
        expect_tidy(tab, width, height)
        for _ in 0..if has_card { 10 } else { 2 } {
          expect_tidy(
            tab,
            width + rng.below(rng.below(900) + 1),
            height + rng.below(rng.below(300) + 1),
          )
        }
      }
    }
  }
}

test "on a phone, the topmost spider and the lowest are in plain sight, and so is every button" {
  set_time_limit(480s)
  tab = open_page()
  (width, height) = each((390, 780), (780, 390))
  tab.resize(width, height)
  tab.click("New web")
  wait(100ms)
  var twin = World(2, F32(width) / F32(height))
  run(edit twin, 6)
  tab.set_frame_rate(20)
  for (way, pans) in [(vec2(0, -1), 0), (vec2(0, 1), 4)] {
    ids = List.filled_by(2000, id => id)
    id = ids.max_by(id => twin.colony.poses[id].at.dot(way)) else panic("nobody")

    // The lowest is behind the card or the tools, until the view is panned down to it.
    zoom_out(tab)
    for _ in 0..pans { tab.press("down") }
    panned = vec2(0, screen_of(tab, twin).camera.size.y * F32(pans) / 10)
    tap_place(tab, "Follow", twin, twin.colony.poses[id].at - panned)
    wait(50ms)
    run(edit twin, if pans == 0 { 3 } else { 0 })
    tab.click("Step")
    run(edit twin, 1)
    wait(1500ms)
    sight = Sight.of(tab, twin)
    expect sight.has_ring(tab) and is_showing(tab, twin, id)

    (corner, side) = (sight.pixel_of(vec2(-3.4, -3.4)), F64(sight.scale * 6.8))
    marked = BoundingBox { x: F64(corner.x), y: F64(corner.y), width: side, height: side }
    parts = tab.bounding_boxes(css("hgroup, .census, .hint, .followed, .tools"))
    for k, part in parts {
      expect not part.overlaps(marked) and parts[..k].all(other => not other.overlaps(part))
    }

    buttons = tab.bounding_boxes(css("button"))
    expect buttons.size == 11
    for box in buttons {
      expect 0.0 <= box.x <= F64(width) - box.width and 0.0 <= box.y <= F64(height) - box.height
    }
  }
}

test "on a phone, each of the panel's phrases takes the same one line" {
  set_time_limit(480s)
  tab = open_page()
  tab.resize(320, 640)
  tab.set_frame_rate(20)
  line = tab.bounding_box(css(".phase"))
  trace_top = tab.bounding_box(css(".census svg")).y
  expect line.height < 25.0
  for words in ["Rush!", "Everybody holds still", "The hunters hold still", "All is calm"] {
    expect becomes_true(30s, () => tab.is_visible(words))
    expect tab.bounding_box(css(".phase")) == line and not tab.overflows_horizontally(css(".phase"))
    expect tab.bounding_box(css(".census svg")).y == trace_top
  }
}
