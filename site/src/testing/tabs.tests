// Opens the page, works it, and reads its words. A *twin* is a world that a test plays the same
// way as the page's own, so that it can ask where things are and what the page should say.
import shading { Vec2, vec2 }
import test_tabs { BrowserTab, css, open_blank_tab, wait }
import ../census { Census }
import ../reading { Reading }
import ../rules/larder { SpiderId }
import ../world { World }
import ./screen { Screen }

// Drawing in software is slow, so the tab only draws when a test is about to look.
pub fn open_page() -> BrowserTab {
  tab = open_blank_tab()
  tab.add_gpu()
  tab.add_touch_screen()
  tab.resize(640, 400)
  tab.set_gpu_drawing(false)
  tab.visit("/")
  wait(100ms)
  tab
}

pub fn open_quiet_web() -> BrowserTab {
  tab = open_page()
  tab.click("New web")
  wait(100ms)
  tab
}

// How the tab shows a twin's places, while the view is all the way out.
pub fn screen_of(tab: BrowserTab, twin: World) -> Screen {
  box = tab.bounding_box(css("canvas"))
  Screen.of(twin, vec2(F32(box.width), F32(box.height)))
}

pub fn point_at(tab: BrowserTab, pixel: Vec2) {
  tab.point_at(css("canvas"), F64(pixel.x), F64(pixel.y))
}

pub fn press_with(tab: BrowserTab, tool: Str, pixel: Vec2) {
  tab.click(tool)
  point_at(tab, pixel)
  tab.pointer_down()
}

pub fn tap_with(tab: BrowserTab, tool: Str, pixel: Vec2) {
  press_with(tab, tool, pixel)
  tab.pointer_up()
}

pub fn stroke_with(tab: BrowserTab, tool: Str, from: Vec2, to: Vec2) {
  press_with(tab, tool, from)
  point_at(tab, to)
  tab.pointer_up()
}

// Taps the pixel that shows a place in the world, while the view is all the way out.
pub fn tap_place(tab: BrowserTab, tool: Str, twin: World, place: Vec2) {
  tap_with(tab, tool, screen_of(tab, twin).pixel_of(place))
}

pub fn follow(tab: BrowserTab, twin: World, id: SpiderId) {
  tap_place(tab, "Follow", twin, twin.colony.poses[id].at)
}

// Pans to stop the gliding, and then looks at the whole sheet.
pub fn zoom_out(tab: BrowserTab) {
  for key in ["left", "0"] { tab.press(key) }
}

// The left edge of the window has no silk, unless the view is close and away from that side.
pub fn is_silk_at_the_edge(tab: BrowserTab) -> Bool {
  tap_with(tab, "Tickle", vec2(2, 200))
  wait(200ms)
  tab.is_visible("Rush!")
}

// The numbers of spiders that the panel says are running, listening and fed.
pub fn figures(tab: BrowserTab) -> List<Int> {
  tab.texts(css(".census li"))
    .map(text => text.cut(' ').0.replace(",", "").to_int() else panic("{text}"))
}

pub fn is_card_of(tab: BrowserTab, twin: World, id: SpiderId) -> Bool {
  reading = Reading.of(twin, id)
  tab.texts(css(".followed li, .followed p")) == [
    "Signal {reading.signal.with_commas()}",
    "Footsteps {reading.footsteps.with_commas()}",
    reading.belly_words(),
    reading.sentence(),
  ]
}

// Whether the card and the panel both show the twin's latest tick.
pub fn is_showing(tab: BrowserTab, twin: World, id: SpiderId) -> Bool {
  now = Census.of(twin)
  is_card_of(tab, twin, id) and figures(tab) == [Int(now.rushing), now.listening, now.fed]
}

// Those of Slow and Freeze that are on.
pub fn switches(tab: BrowserTab) -> List<Text> { tab.texts(css(".followed [aria-pressed=true]")) }

// The pixel at the middle of the keyboard's ring.
pub fn ring_of(tab: BrowserTab) -> Vec2 {
  box = tab.bounding_box(css(".ring"))
  vec2(F32(box.x + box.width / 2.0), F32(box.y + box.height / 2.0))
}
