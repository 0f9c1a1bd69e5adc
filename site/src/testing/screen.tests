// Goes between places in the world, in centimeters, and the pixels that show them.
import shading { Camera2d, Vec2, vec2 }
import ../look/lens
import ../world { World }

pub const usual_window = vec2(640, 400)

pub data Screen { camera: Camera2d, window: Vec2 }

// How a world is seen while the view is all the way out.
pub fn Screen.of(world: World, window: Vec2 = usual_window) -> Screen {
  Screen { camera: lens.fit(world.sheet.size, window), window }
}

pub fn Screen.place_at(self, pixel: Vec2) -> Vec2 {
  @camera.top_left + pixel / @window * @camera.size
}

pub fn Screen.pixel_of(self, place: Vec2) -> Vec2 {
  (place - @camera.top_left) / @camera.size * @window
}

pub fn Screen.pixels_per_cm(self) -> F32 { @window.y / @camera.size.y }
