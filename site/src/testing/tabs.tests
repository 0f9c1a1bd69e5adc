// Opens the page, works it, and reads its words. A *twin* is a world that a test plays the same
// way as the page's own, so that it can ask where things are and what the page should say.
import shading { Vec2, vec2 }
import test_tabs { BrowserTab, css, open_blank_tab, wait }
import ../census { Census }
import ../look/lens
import ../reading { Reading }
import ../rules/larder { SpiderId }
import ../world { World }

// Drawing in software is slow, so the tab only draws when a test is about to look.
pub fn open_page() -> BrowserTab {
  tab = open_blank_tab()
  tab.add_gpu()
  tab.add_touch_screen()
  tab.resize(640, 400)
  tab.set_gpu_drawing(false)
  tab.visit("/")
  wait(100ms)
  tab
}

pub fn open_quiet_web() -> BrowserTab {
  tab = open_page()
  tab.click("New web")
  wait(100ms)
  tab
}

pub fn press_with(tab: BrowserTab, tool: Str, x: F64, y: F64) {
  tab.click(tool)
  tab.point_at(css("canvas"), x, y)
  tab.pointer_down()
}

// Taps the pixel that shows a place in the world, while the view is all the way out.
pub fn tap_place(tab: BrowserTab, tool: Str, twin: World, at: Vec2) {
  (x, y) = pixel_of(tab, twin, at)
  press_with(tab, tool, x, y)
  tab.pointer_up()
}

pub fn pixel_of(tab: BrowserTab, twin: World, at: Vec2) -> (F64, F64) {
  box = tab.bounding_box(css("canvas"))
  window = vec2(F32(box.width), F32(box.height))
  camera = lens.fit(twin.sheet.size, window)
  pixel = (at - camera.top_left) / camera.size * window
  (F64(pixel.x), F64(pixel.y))
}

pub fn follow(tab: BrowserTab, twin: World, id: SpiderId) {
  tap_place(tab, "Follow", twin, twin.colony.poses[id].at)
}

// Pans to stop the gliding, and then looks at the whole sheet.
pub fn zoom_out(tab: BrowserTab) {
  for key in ["left", "0"] { tab.press(key) }
}

// The left edge of the window has no silk, unless the view is close and away from that side.
pub fn is_silk_at_the_edge(tab: BrowserTab) -> Bool {
  press_with(tab, "Tickle", 2.0, 200.0)
  tab.pointer_up()
  wait(200ms)
  tab.is_visible("Rush!")
}

pub fn figures(tab: BrowserTab) -> List<Int> {
  tab.texts(css(".census li"))
    .map(text => text.cut(' ').0.replace(",", "").to_int() else panic("{text}"))
}

pub fn is_card_of(tab: BrowserTab, twin: World, id: SpiderId) -> Bool {
  reading = Reading.of(twin, id)
  tab.texts(css(".followed li, .followed p")) == [
    "Signal {reading.signal.with_commas()}",
    "Footsteps {reading.footsteps.with_commas()}",
    reading.belly_words(),
    reading.sentence(),
  ]
}

// Whether the card and the panel both show the twin's latest tick.
pub fn is_showing(tab: BrowserTab, twin: World, id: SpiderId) -> Bool {
  now = Census.of(twin)
  is_card_of(tab, twin, id) and figures(tab) == [Int(now.rushing), now.listening, now.fed]
}
