import random
import test_tabs { BoundingBox, BrowserTab, TestColor, becomes_true, css, wait }
import ./geometry
import ./rules/silk { Link }
import ./testing/picture {
  color_at, count_near, draw_frame, has_circle, has_finger, is_arrow, is_moth, is_outline, is_white,
}
import ./testing/tabs {
  follow, is_showing, is_silk_at_the_edge, open_page, open_quiet_web, point_at, press_with,
  screen_of, tap_place, tap_with, zoom_out,
}
import ./testing/worlds { loner_near, opening_twin }
import ./world { World, run }

with test_tabs

// The picture of a spider that the view has caught up with: where it is, and the pixels to a
// centimeter.
data Sight { middle: Vec2, scale: F32 }

fn Sight.of(tab: BrowserTab, twin: World) -> Sight {
  [canvas, header, followed, footer] = ["canvas", "header", ".followed", "footer"].map(
    it => tab.bounding_box(css(it))
  )[..] else panic("a part is missing")
  left = if canvas.width > canvas.height { followed.x + followed.width } else { 0.0 }
  Sight {
    middle: vec2(F32(left + canvas.width), F32(header.y + header.height + footer.y)) / 2,
    scale: 4 * screen_of(tab, twin).pixels_per_cm(),
  }
}

// `offset` is in centimeters from the spider.
fn Sight.pixel_of(self, offset: Vec2) -> Vec2 { @middle + offset * @scale }

fn Sight.has_ring(self, tab: BrowserTab, offset: Vec2 = vec2(0, 0)) -> Bool {
  draw_frame(tab)
  has_circle(tab, @pixel_of(offset), 3.4 * @scale, is_white)
}

// The opening hunt, frozen, with the view on one of its hunters.
fn follow_a_hunter(tab: BrowserTab, edit twin: World) -> Int {
  id = loner_near(twin, vec2(35, -10))
  follow(tab, twin, id)
  wait(50ms)
  run(edit twin, 3)
  tab.click("Freeze")
  tab.set_frame_rate(20)
  wait(1500ms)
  id
}

test "the view holds still under a blade, and glides back to the spider when that's lifted" {
  set_time_limit(480s)
  tab = open_page()
  var twin = opening_twin()
  id = follow_a_hunter(tab, edit twin)
  tab.click("Cut")
  wait(1s)
  (sight, start) = (Sight.of(tab, twin), twin.colony.poses[id].at)
  expect sight.has_ring(tab)

  tab.click("Freeze")
  press_with(tab, "Cut", sight.pixel_of(vec2(-6, 4)))
  wait(3s)
  run(edit twin, 180)
  tab.press_in("Freeze", "enter")
  gone = twin.colony.poses[id].at - start
  expect gone.length() > 3 and sight.has_ring(tab, offset: gone) and not sight.has_ring(tab)

  tab.pointer_up()
  twin.cut(start + vec2(-6, 4), start + vec2(-6, 4))
  wait(1s)
  expect sight.has_ring(tab) and not twin.sheet.gaps.is_empty()

  // The hunt goes on as it does in a twin that has just that one cut.
  tab.click("Freeze")
  wait(2s)
  run(edit twin, 120)
  tab.click("Freeze")
  wait(50ms)
  expect is_showing(tab, twin, id)
}

test "the wheel and a pinch keep to the spider, but a pan stops the gliding until the next choice" {
  set_time_limit(480s)
  tab = open_page()
  var twin = opening_twin()
  _ = follow_a_hunter(tab, edit twin)
  sight = Sight.of(tab, twin)

  // One finger moves a little after the other has left.
  tab.finger_down(css("canvas"), 400.0, 260.0)
  tab.finger_down(css("canvas"), 600.0, 260.0, finger: 2)
  tab.finger_move(css("canvas"), 550.0, 260.0, finger: 2)
  tab.finger_up(finger: 2)
  tab.finger_move(css("canvas"), 380.0, 250.0)
  tab.finger_up()
  expect Sight { ..sight, scale: sight.scale * 0.75 }.has_ring(tab)

  point_at(tab, vec2(600, 140))
  for _ in 0..3 { tab.scroll_by(css("canvas"), 0.0, -500.0) }
  closest = Sight { ..sight, scale: sight.scale * 1.25 }
  expect closest.has_ring(tab)

  tab.pointer_down()
  point_at(tab, vec2(560, 140))
  tab.pointer_up()
  wait(1s)
  expect Sight { ..closest, middle: sight.middle - vec2(40, 0) }.has_ring(tab)

  tap_with(tab, "Follow", sight.middle - vec2(40, 0))
  wait(1s)
  expect closest.has_ring(tab)
}

test "on a phone, the topmost spider and the lowest are in plain sight, and so is every button" {
  set_time_limit(480s)
  tab = open_page()
  (width, height) = each((390, 780), (780, 390))
  tab.resize(width, height)
  tab.click("New web")
  wait(100ms)
  var twin = World(2, F32(width) / F32(height))
  run(edit twin, 6)
  tab.set_frame_rate(20)
  for (way, pans) in [(vec2(0, -1), 0), (vec2(0, 1), 4)] {
    ids = List.filled_by(2000, id => id)
    id = ids.max_by(id => twin.colony.poses[id].at.dot(way)) else panic("nobody")

    // The lowest is behind the card or the tools, until the view is panned down to it.
    zoom_out(tab)
    for _ in 0..pans { tab.press("down") }
    panned = vec2(0, screen_of(tab, twin).camera.size.y * F32(pans) / 10)
    tap_place(tab, "Follow", twin, twin.colony.poses[id].at - panned)
    wait(50ms)
    run(edit twin, if pans == 0 { 3 } else { 0 })
    tab.click("Step")
    run(edit twin, 1)
    wait(1500ms)
    sight = Sight.of(tab, twin)
    expect sight.has_ring(tab) and is_showing(tab, twin, id)

    (corner, side) = (sight.pixel_of(vec2(-3.4, -3.4)), F64(sight.scale * 6.8))
    marked = BoundingBox { x: F64(corner.x), y: F64(corner.y), width: side, height: side }
    parts = tab.bounding_boxes(css("hgroup, .census, .hint, .followed, .tools"))
    for k, part in parts {
      expect not part.overlaps(marked) and parts[..k].all(other => not other.overlaps(part))
    }

    buttons = tab.bounding_boxes(css("button"))
    expect buttons.size == 11
    for box in buttons {
      expect 0.0 <= box.x <= F64(width) - box.width and 0.0 <= box.y <= F64(height) - box.height
    }
  }
}

// A place on a strand, `share` of the way along it and `aside` centimeters off it, from a spider.
fn beside(twin: World, id: Int, link: Link, share: F32, aside: F32) -> Vec2 {
  (start, end) = (twin.sheet.drape.spots[link.from], twin.sheet.drape.spots[link.to])
  start.mix(end, share)
    + (end - start).normalize_or_zero().perpendicular() * aside
    - twin.colony.poses[id].at
}

// Whether some strands are far enough apart for a blade to cut just one.
fn are_spread(twin: World, links: [Link]) -> Bool {
  spots = twin.sheet.drape.spots
  links.all(link => links.all(other => {
    blade = spots[link.from].mix(spots[link.to], 0.6)
    other == link or geometry.distance_to_line(blade, spots[other.from], spots[other.to]) > 0.8
  }))
}

// For each of a knot's strands, whether the picture has an outline round it, and an arrow on it.
fn marks_seen(tab: BrowserTab, twin: World, id: Int) -> List<(Bool, Bool)> {
  draw_frame(tab)
  sight = Sight.of(tab, twin)
  twin.sheet.web.links[twin.colony.spiders[id].place.link.to].map(link => {
    has_outline = [vec2(0.9, 0.17), vec2(0.9, -0.17)].all(
      it => is_outline(color_at(tab, sight.pixel_of(beside(twin, id, link, it.x, it.y))))
    )

    (
      has_outline,
      is_arrow(
        color_at(tab, sight.pixel_of(beside(twin, id, link, min(0.7, 400 / F32(link.length)), 0)))
      ),
    )
  })
}

test "while it's frozen, a cut shows at once and loses its marks, and a moth is seen waiting" {
  set_time_limit(480s)
  tab = open_page()
  tab.resize(1280, 800)
  var twin = opening_twin()
  _ = follow_a_hunter(tab, edit twin)
  for _ in 0..50 { tab.click("Step") }
  run(edit twin, 50)
  wait(50ms)

  id = twin.colony.spiders.find_where(spider => {
    tied = twin.sheet.web.links[spider.place.link.to]
    spider.place.is_at_knot()
      and spider.mood == :listening
      and spider.memory.feeling.clues.size == 2
      and tied.size == 5
      and are_spread(twin, tied)
      and 10 < twin.sheet.spot_of(spider.place).x < 70
      and twin.sheet.spot_of(spider.place).y.abs() < 27
  }) else panic("nobody")

  spider = twin.colony.spiders[id]
  (tied, clues) = (twin.sheet.web.links[spider.place.link.to], spider.memory.feeling.clues)
  zoom_out(tab)
  follow(tab, twin, id)
  tab.click("Cut")
  wait(1500ms)
  marks = tied.map(link => (true, clues.any(clue => clue.way.link == link)))
  expect is_showing(tab, twin, id) and marks_seen(tab, twin, id) == marks

  (sight, cut) = (Sight.of(tab, twin), clues[0].way.link)
  tap_with(tab, "Cut", sight.pixel_of(beside(twin, id, cut, 0.6, 0)))
  left = tied.map(link => (link != cut, link == clues[1].way.link))
  expect marks_seen(tab, twin, id) == left and is_showing(tab, twin, id)
  expect color_at(tab, sight.pixel_of(beside(twin, id, cut, 0.5, 0))).g + 30
    < color_at(tab, sight.pixel_of(beside(twin, id, cut, 0.8, 0))).g

  expect count_near(tab, vec2(500, 500), 10, is_moth) == 0
  tap_with(tab, "Moth", vec2(500, 500))
  draw_frame(tab)
  expect count_near(tab, vec2(500, 500), 10, is_moth) > 0
}

test "while it's frozen, the blue ring goes with the finger, which brushes nothing" {
  set_time_limit(480s)
  tab = open_page()
  var twin = opening_twin()
  id = follow_a_hunter(tab, edit twin)
  tab.click("Tickle")
  wait(1s)
  sight = Sight.of(tab, twin)
  (from, to) = (sight.pixel_of(vec2(9, 5)), sight.pixel_of(vec2(-11, 5)))
  press_with(tab, "Tickle", from)
  draw_frame(tab)
  expect has_finger(tab, from)

  point_at(tab, to)
  draw_frame(tab)
  expect has_finger(tab, to) and not has_finger(tab, from)

  tab.pointer_up()
  draw_frame(tab)
  expect not has_finger(tab, to)

  // The hunt goes on as it does in a twin whose finger never moved.
  twin.tickle_at(twin.colony.poses[id].at + vec2(9, 5))
  twin.stop_tickling()
  for _ in 0..12 {
    tab.click("Step")
    wait(50ms)
    run(edit twin, 1)
    expect is_showing(tab, twin, id)
  }
}

test "the keys zoom about the ring while Space holds Tickle, so the two rings stay together" {
  set_time_limit(480s)
  tab = open_quiet_web()
  tab.press_in(css("canvas"), "4")
  for _ in 0..8 { tab.press("d") }
  tab.key_down("space")
  for key in ["+", "right", "0"] {
    tab.press(key)
    draw_frame(tab)
    ring = tab.bounding_box(css(".ring"))
    expect (ring.x + ring.width / 2.0).round() == 448.0 and ring.y + ring.height / 2.0 == 200.0
    expect has_finger(tab, vec2(448, 200))
  }

  // The view is closer.
  tab.key_up("space")
  tab.set_frame_rate(20)
  expect becomes_true(6s, () => tab.is_visible("All is calm")) and is_silk_at_the_edge(tab)
}

test "the wheel leaves a held finger under the pointer, even where it can't zoom all the way out" {
  set_time_limit(480s)
  tab = open_quiet_web()
  point_at(tab, vec2(120, 200))
  for _ in 0..3 { tab.scroll_by(css("canvas"), 0.0, -500.0) }
  press_with(tab, "Tickle", vec2(520, 200))
  for _ in 0..6 { tab.scroll_by(css("canvas"), 0.0, 500.0) }
  draw_frame(tab)
  expect has_finger(tab, vec2(520, 200))
}

// The mouse moves to the middle of an element, with no button down, though the page heard no lift.
fn pass_over(tab: BrowserTab, target: Str) { tab.fire_event(css(target), "pointermove") }

test "a finger whose lift the page missed goes at the mouse's next move, and plucks no more" {
  set_time_limit(480s)
  tab = open_quiet_web()
  press_with(tab, "Tickle", vec2(200, 200))
  point_at(tab, vec2(225, 200))
  draw_frame(tab)
  expect has_finger(tab, vec2(225, 200))

  pass_over(tab, each("canvas", ".tools"))
  draw_frame(tab)
  expect not has_finger(tab, vec2(225, 200)) and not has_finger(tab, vec2(320, 200))
  tab.set_frame_rate(20)
  wait(5s)
  expect tab.is_visible("All is calm")
}

test "a press whose lift the page missed drops nothing, and the next one works as usual" {
  set_time_limit(240s)
  tab = open_quiet_web()
  press_with(tab, "Moth", vec2(320, 200))
  pass_over(tab, "canvas")
  tab.pointer_up()
  wait(200ms)
  expect not tab.is_visible("A moth is falling.")

  tab.pointer_down()
  tab.pointer_up()
  wait(200ms)
  expect tab.is_visible("A moth is falling.")
}

// Fails unless every part of the page that's showing is wholly on the screen, and clear of the
// rest.
fn expect_tidy(tab: BrowserTab, width: Int, height: Int) {
  tab.resize(width, height)
  parts = tab.bounding_boxes(css("hgroup, .census, .hint, .followed, .tools"))
  for k, part in parts {
    expect 0.0 <= part.x <= F64(width) - part.width and 0.0 <= part.y <= F64(height) - part.height
    expect parts[..k].filter(other => other.overlaps(part)) == []
  }
}

test "in a small window, nothing overlaps a followed spider's card, and a phone keeps its hint" {
  set_time_limit(480s)
  tab = open_page()
  if each(false, true) {
    for key in ["6", "tab", "space"] { tab.press(key) }
  } else {
    tap_with(tab, "Follow", vec2(400, 200))
  }

  wait(50ms)
  for (width, height) in [(568, 300), (568, 320), (667, 300), (641, 400), (780, 390), (320, 568)] {
    expect_tidy(tab, width, height)
    expect tab.bounding_boxes(css("hgroup, .census, .followed, .tools")).size == 4
    if width is 780 | 320 { expect tab.is_visible(hint(:follow)) }
  }

  tab.resize(568, 300)
  tab.press("escape")
  expect tab.is_visible(hint(:follow))
}

// Most of the sizes that are drawn are near a limit, since that's where room runs out.
test "in any window of at least 568 by 300 or 320 by 568, everything fits and nothing overlaps" {
  set_time_limit(480s)
  tab = open_page()
  tab.set_frame_rate(20)
  for key in ["6", "tab", "space"] { tab.press(key) }

  // The panel is at its tallest while it tells of a catch.
  expect becomes_true(30s, () => tab.has_text(css(".news"), "portions"))

  // These are the tightest that style.css's rules leave, here with the longest hint.
  tab.press("3")
  for width in [568, 641, 839, 840] {
    for height in [300, 311, 336, 364, 421] {
      expect_tidy(tab, width, height)
      expect tab.is_visible(hint(:dragonfly)) == (width >= 840 or height >= 336)
    }
  }

  var rng = random.new(1)
  for has_card in [true, false] {
    if not has_card { tab.press("escape") }
    expect tab.is_visible(css(".followed")) == has_card
    for tool in 1..=6 {
      tab.press("{tool}")
      for (width, height) in [(568, 300), (320, 568)] {
        expect_tidy(tab, width, height)
        for _ in 0..if has_card { 10 } else { 2 } {
          expect_tidy(
            tab,
            width + rng.below(rng.below(900) + 1),
            height + rng.below(rng.below(300) + 1),
          )
        }
      }
    }
  }
}
