import shading { Vec2, vec2 }
import test_tabs { BrowserTab, becomes_true, css, wait }
import ./app { open_page, open_quiet_web, press_with }
import ./look/lens
import ./reading { Reading }
import ./watch { spider_near }
import ./world { run }

with test_tabs

// Taps the pixel that shows a place in the world, while the view is all the way out.
pub fn tap_place(tab: BrowserTab, tool: Str, twin: World, at: Vec2) {
  box = tab.bounding_box(css("canvas"))
  window = vec2(F32(box.width), F32(box.height))
  camera = lens.fit(twin.sheet.size, window)
  pixel = (at - camera.top_left) / camera.size * window
  press_with(tab, tool, F64(pixel.x), F64(pixel.y))
  tab.pointer_up()
}

// The world that `open_page` leaves on the screen.
pub fn opening_twin() -> World {
  var twin = World.mid_hunt(1, 1.6)
  run(edit twin, 6)
  twin
}

// A spider near a place that has no other close by, so that a tap can't miss it.
pub fn loner_near(twin: World, at: Vec2) -> SpiderId {
  poses = twin.colony.poses
  List
      .filled_by(poses.size, id => id)
      .sorted_by(id => (poses[id].at - at).length())
      .first_where(id => poses.count(pose => (pose.at - poses[id].at).length() < 1.5) == 1)
    else panic("they're all in a heap")
}

pub fn follow(tab: BrowserTab, twin: World, id: SpiderId) {
  tap_place(tab, "Follow", twin, twin.colony.poses[id].at)
}

pub fn is_card_of(tab: BrowserTab, twin: World, id: SpiderId) -> Bool {
  reading = Reading.of(twin, id)
  tab.texts(css(".followed li, .followed p")) == [
    "Signal {reading.signal.with_commas()}",
    "Footsteps {reading.footsteps.with_commas()}",
    reading.belly_words(),
    reading.sentence(),
  ]
}

test "the card keeps up with its spider through a hunt, and nothing on it moves" {
  set_time_limit(480s)
  tab = open_page()
  var twin = opening_twin(), said = Set<Text>()
  id = loner_near(twin, vec2(30, 5))
  follow(tab, twin, id)
  tab.resize(320, 640)
  tab.set_frame_rate(20)
  wait(50ms)
  run(edit twin, 3)
  boxes = tab.bounding_boxes(css(".followed, .followed > *, .followed li, footer button"))
  for _ in 0..100 {
    wait(150ms)
    run(edit twin, 9)
    expect is_card_of(tab, twin, id)
    expect tab.bounding_boxes(css(".followed, .followed > *, .followed li, footer button")) == boxes
    expect not tab.overflows_horizontally(css(".followed"))
    said.add(Reading.of(twin, id).sentence())
  }

  expect said.size >= 7
  expect boxes.all(box => box.x >= 0.0 and box.x + box.width <= 320.0)
}

test "a spider stays chosen while other tools are used, until it's let go" {
  set_time_limit(240s)
  tab = open_quiet_web()
  for ending in ["escape", "Let go", "New web"] {
    tab.press("6")
    expect tab.texts(css("button[aria-pressed=true]")) == ["Follow"]
    tab.point_at(css("canvas"), 400.0, 200.0)
    tab.pointer_down()
    tab.pointer_up()
    press_with(tab, "Fly", 400.0, 200.0)
    tab.pointer_up()
    wait(100ms)
    expect tab.is_visible("Hungry") and tab.is_visible("A fly is falling.")

    if ending == "escape" { tab.press(ending) } else { tab.click(ending) }
    wait(50ms)
    expect not tab.is_visible(css(".followed"))
  }
}

test "a tap that's far from every spider changes nothing" {
  set_time_limit(240s)
  tab = open_page()
  var twin = opening_twin()
  tap_place(tab, "Follow", twin, vec2(86, -20))
  wait(50ms)
  run(edit twin, 3)
  expect not tab.is_visible(css(".followed"))

  id = loner_near(twin, vec2(20, 10))
  follow(tab, twin, id)
  tap_place(tab, "Follow", twin, vec2(86, -20))
  wait(200ms)
  run(edit twin, 12)
  expect is_card_of(tab, twin, id) and Reading.of(twin, id).signal > 0
}
