// The outlines and the arrows on the strands that a followed spider touches.
import shading { Vec2, vec2 }
import test_tabs { BrowserTab, wait }
import ../geometry
import ../rules/silk { Link }
import ../testing/picture { color_at, count_near, draw_frame, is_arrow, is_moth, is_outline }
import ../testing/sight { Sight, follow_a_hunter }
import ../testing/tabs { follow, is_showing, open_page, tap_with, zoom_out }
import ../testing/worlds { opening_twin }
import ../world { World, run }

with test_tabs

// A place on a strand, `share` of the way along it and `aside` centimeters off it, from a spider.
fn beside(twin: World, id: Int, link: Link, share: F32, aside: F32) -> Vec2 {
  (start, end) = (twin.sheet.drape.spots[link.from], twin.sheet.drape.spots[link.to])
  start.mix(end, share)
    + (end - start).normalize_or_zero().perpendicular() * aside
    - twin.colony.poses[id].at
}

// Whether some strands are far enough apart for a blade to cut just one.
fn are_spread(twin: World, links: [Link]) -> Bool {
  spots = twin.sheet.drape.spots
  links.all(link => links.all(other => {
    blade = spots[link.from].mix(spots[link.to], 0.6)
    other == link or geometry.distance_to_line(blade, spots[other.from], spots[other.to]) > 0.8
  }))
}

// For each of a knot's strands, whether the picture has an outline round it, and an arrow on it.
fn marks_seen(tab: BrowserTab, twin: World, id: Int) -> List<(Bool, Bool)> {
  draw_frame(tab)
  sight = Sight.of(tab, twin)
  twin.sheet.web.links[twin.colony.spiders[id].place.link.to].map(link => {
    has_outline = [vec2(0.9, 0.17), vec2(0.9, -0.17)].all(
      it => is_outline(color_at(tab, sight.pixel_of(beside(twin, id, link, it.x, it.y))))
    )

    (
      has_outline,
      is_arrow(
        color_at(tab, sight.pixel_of(beside(twin, id, link, min(0.7, 400 / F32(link.length)), 0)))
      ),
    )
  })
}

test "while it's frozen, a cut shows at once and loses its marks, and a moth is seen waiting" {
  set_time_limit(480s)
  tab = open_page()
  tab.resize(1280, 800)
  var twin = opening_twin()
  _ = follow_a_hunter(tab, edit twin)
  for _ in 0..50 { tab.click("Step") }
  run(edit twin, 50)
  wait(50ms)

  id = twin.colony.spiders.find_where(spider => {
    tied = twin.sheet.web.links[spider.place.link.to]
    spider.place.is_at_knot()
      and spider.mood == :listening
      and spider.memory.feeling.clues.size == 2
      and tied.size == 5
      and are_spread(twin, tied)
      and 10 < twin.sheet.spot_of(spider.place).x < 70
      and twin.sheet.spot_of(spider.place).y.abs() < 27
  }) else panic("nobody")

  spider = twin.colony.spiders[id]
  (tied, clues) = (twin.sheet.web.links[spider.place.link.to], spider.memory.feeling.clues)
  zoom_out(tab)
  follow(tab, twin, id)
  tab.click("Cut")
  wait(1500ms)
  marks = tied.map(link => (true, clues.any(clue => clue.way.link == link)))
  expect is_showing(tab, twin, id) and marks_seen(tab, twin, id) == marks

  (sight, cut) = (Sight.of(tab, twin), clues[0].way.link)
  tap_with(tab, "Cut", sight.pixel_of(beside(twin, id, cut, 0.6, 0)))
  left = tied.map(link => (link != cut, link == clues[1].way.link))
  expect marks_seen(tab, twin, id) == left and is_showing(tab, twin, id)
  expect color_at(tab, sight.pixel_of(beside(twin, id, cut, 0.5, 0))).g + 30
    < color_at(tab, sight.pixel_of(beside(twin, id, cut, 0.8, 0))).g

  expect count_near(tab, vec2(500, 500), 10, is_moth) == 0
  tap_with(tab, "Moth", vec2(500, 500))
  draw_frame(tab)
  expect count_near(tab, vec2(500, 500), 10, is_moth) > 0
}
