// Looks for things in the picture, by their colors.
import test_tabs { BrowserTab, TestColor, css, wait }

pub fn draw_frame(tab: BrowserTab) {
  tab.set_gpu_drawing(true)
  wait(50ms)
  tab.set_gpu_drawing(false)
}

// How many pixels of a 15 by 15 sample pass a test. The samples are `gap` pixels apart.
pub fn count_near(
  tab: BrowserTab,
  x: F64,
  y: F64,
  gap: F64,
  matches: fn(TestColor) -> Bool,
) -> Int {
  var count = 0
  for k in 0..225 {
    color = tab.color_at(css("canvas"), x + F64(k % 15 - 7) * gap, y + F64(k / 15 - 7) * gap)
    if matches(color) { count += 1 }
  }

  count
}

// The same for a column of pixels, down the middle of the sheet.
pub fn count_down(tab: BrowserTab, x: F64, matches: fn(TestColor) -> Bool) -> Int {
  List.filled_by(200, k => tab.color_at(css("canvas"), x, F64(100 + k))).count(matches)
}

// Whether the finger's blue ring is drawn round a pixel.
pub fn has_finger(tab: BrowserTab, x: F64, y: F64) -> Bool {
  List.filled_by(12, k => F64(k) * 0.5236).all(angle => {
    is_finger(
      tab.color_at(css("canvas"), (x + angle.cos() * 9.0).floor(), (y + angle.sin() * 9.0).floor())
    )
  })
}

pub fn is_finger(color: TestColor) -> Bool { color.b > 220 and color.b > color.g + 30 }

pub fn is_silk(color: TestColor) -> Bool { color.b > 70 and color.b > color.r + 15 }

pub fn is_signal(color: TestColor) -> Bool {
  color.g > 130 and color.b > 130 and color.g > color.r + 30
}

pub fn is_lit_silk(color: TestColor) -> Bool { is_signal(color) and not is_finger(color) }

pub fn is_footsteps(color: TestColor) -> Bool { color.r > color.g + 15 and color.b > color.g + 15 }

pub fn is_glint(color: TestColor) -> Bool { color.r > 120 and color.g > 120 and color.b > 120 }

pub fn is_leaf(color: TestColor) -> Bool {
  color.g > 25 and color.g >= color.b - 6 and color.r < 25
}

pub fn is_spider(color: TestColor) -> Bool { color.r > 60 and color.r > color.b * 3 / 2 }

pub fn is_rushing(color: TestColor) -> Bool { color.r > 220 and color.r > color.b + 60 }

pub fn is_moth(color: TestColor) -> Bool {
  color.g > 140 and color.g > color.b + 20 and color.g > color.r
}

pub fn is_blue_body(color: TestColor) -> Bool {
  color.b > 150 and color.b > color.g + 30 and color.g > color.r + 30
}

pub fn is_bundle(color: TestColor) -> Bool { color.r > 150 and color.g > 150 and color.b > color.r }

pub fn is_food(color: TestColor) -> Bool {
  color.g > 150 and color.g > color.r and color.g > color.b + 50
}

pub fn is_spark(color: TestColor) -> Bool { color.g > 200 and color.g > color.b + 15 }

pub fn is_white(color: TestColor) -> Bool { color.r > 150 and color.g > 150 and color.b > 150 }

pub fn is_outline(color: TestColor) -> Bool { is_white(color) and (color.r - color.b).abs() < 25 }

pub fn is_arrow(color: TestColor) -> Bool { color.g > 220 and color.b > 220 and color.r < 215 }
