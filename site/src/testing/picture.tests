// Looks for things in the picture, by their colors.
import shading { Vec2, direction, vec2 }
import test_tabs { BrowserTab, TestColor, css, wait }

pub fn draw_frame(tab: BrowserTab) {
  tab.set_gpu_drawing(true)
  wait(50ms)
  tab.set_gpu_drawing(false)
}

pub fn color_at(tab: BrowserTab, pixel: Vec2) -> TestColor {
  tab.color_at(css("canvas"), F64(pixel.x.floor()), F64(pixel.y.floor()))
}

// How many pixels of a 15 by 15 sample pass a test. The samples are `gap` pixels apart.
pub fn count_near(tab: BrowserTab, middle: Vec2, gap: F32, matches: fn(TestColor) -> Bool) -> Int {
  offsets = List.filled_by(225, k => vec2(F32(k % 15 - 7), F32(k / 15 - 7)) * gap)
  offsets.count(offset => matches(color_at(tab, middle + offset)))
}

// The same for a column of pixels, down the middle of the sheet.
pub fn count_down(tab: BrowserTab, x: F32, matches: fn(TestColor) -> Bool) -> Int {
  List.filled_by(200, k => color_at(tab, vec2(x, F32(100 + k)))).count(matches)
}

// Whether twelve pixels that are spaced evenly round a circle all pass a test.
pub fn has_circle(
  tab: BrowserTab,
  middle: Vec2,
  radius: F32,
  matches: fn(TestColor) -> Bool,
) -> Bool {
  ways = List.filled_by(12, k => direction(F32(k) * 0.5236))
  ways.all(way => matches(color_at(tab, middle + way * radius)))
}

// Whether the finger's blue ring is drawn round a pixel.
pub fn has_finger(tab: BrowserTab, middle: Vec2) -> Bool { has_circle(tab, middle, 9, is_finger) }

fn is_finger(color: TestColor) -> Bool { color.b > 220 and color.b > color.g + 30 }

pub fn is_silk(color: TestColor) -> Bool { color.b > 70 and color.b > color.r + 15 }

pub fn is_signal(color: TestColor) -> Bool {
  color.g > 130 and color.b > 130 and color.g > color.r + 30
}

pub fn is_lit_silk(color: TestColor) -> Bool { is_signal(color) and not is_finger(color) }

pub fn is_footsteps(color: TestColor) -> Bool { color.r > color.g + 15 and color.b > color.g + 15 }

pub fn is_glint(color: TestColor) -> Bool { color.r > 120 and color.g > 120 and color.b > 120 }

pub fn is_leaf(color: TestColor) -> Bool {
  color.g > 25 and color.g >= color.b - 6 and color.r < 25
}

pub fn is_spider(color: TestColor) -> Bool { color.r > 60 and color.r > color.b * 3 / 2 }

pub fn is_rushing(color: TestColor) -> Bool { color.r > 220 and color.r > color.b + 60 }

pub fn is_moth(color: TestColor) -> Bool {
  color.g > 140 and color.g > color.b + 20 and color.g > color.r
}

pub fn is_blue_body(color: TestColor) -> Bool {
  color.b > 150 and color.b > color.g + 30 and color.g > color.r + 30
}

pub fn is_bundle(color: TestColor) -> Bool { color.r > 150 and color.g > 150 and color.b > color.r }

pub fn is_food(color: TestColor) -> Bool {
  color.g > 150 and color.g > color.r and color.g > color.b + 50
}

pub fn is_spark(color: TestColor) -> Bool { color.g > 200 and color.g > color.b + 15 }

pub fn is_white(color: TestColor) -> Bool { color.r > 150 and color.g > 150 and color.b > 150 }

pub fn is_outline(color: TestColor) -> Bool { is_white(color) and (color.r - color.b).abs() < 25 }

pub fn is_arrow(color: TestColor) -> Bool { color.g > 220 and color.b > 220 and color.r < 215 }
