// Finds the spider that's being followed, in the picture.
import shading { Vec2, vec2 }
import test_tabs { BrowserTab, css, wait }
import ../world { World, run }
import ./picture { draw_frame, has_circle, is_white }
import ./tabs { follow, screen_of }
import ./worlds { loner_near }

// The picture of a spider that the view has caught up with: where it is, and the pixels to a
// centimeter.
pub data Sight { middle: Vec2, scale: F32 }

pub fn Sight.of(tab: BrowserTab, twin: World) -> Sight {
  [canvas, header, followed, footer] = ["canvas", "header", ".followed", "footer"].map(
    it => tab.bounding_box(css(it))
  )[..] else panic("a part is missing")
  left = if canvas.width > canvas.height { followed.x + followed.width } else { 0.0 }
  Sight {
    middle: vec2(F32(left + canvas.width), F32(header.y + header.height + footer.y)) / 2,
    scale: 4 * screen_of(tab, twin).pixels_per_cm(),
  }
}

// `offset` is in centimeters from the spider.
pub fn Sight.pixel_of(self, offset: Vec2) -> Vec2 { @middle + offset * @scale }

pub fn Sight.has_ring(self, tab: BrowserTab, offset: Vec2 = vec2(0, 0)) -> Bool {
  draw_frame(tab)
  has_circle(tab, @pixel_of(offset), 3.4 * @scale, is_white)
}

// The opening hunt, frozen, with the view on one of its hunters.
pub fn follow_a_hunter(tab: BrowserTab, edit twin: World) -> Int {
  id = loner_near(twin, vec2(35, -10))
  follow(tab, twin, id)
  wait(50ms)
  run(edit twin, 3)
  tab.click("Freeze")
  tab.set_frame_rate(20)
  wait(1500ms)
  id
}
