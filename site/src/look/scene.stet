// Draws the world from back to front, and then lets its bright parts glow.
import browser
import graphics { Frame, Texture }
import shading { Camera2d, Rgb, black, direction, exp, saturate, transparent, vec2 }
import ../marks { marks_of }
import ../pose { Pose }
import ../rules/larder { SpiderId }
import ../world { World, ticks_per_second }
import ./dew
import ./finger
import ./forest
import ./insects
import ./lens { Lens }
import ./portions
import ./spiders
import ./spotlight
import ./threads
import ./twigs

// Shaders count time in F32s, which would grow coarse if it didn't start again now and then.
const ticks_per_hour = ticks_per_second * 3600

pub fn draw(
  world: World,
  poses: [Pose],
  followed: SpiderId?,
  camera: Camera2d,
  canvas: HTMLCanvasElement,
) {
  var frame = Frame(canvas)
  time = F32(world.ticks % ticks_per_hour) / ticks_per_second
  lens = Lens { camera, pixel: camera.size.y / F32(frame.height), time }
  page_pixel = camera.size.y / F32(max(Window.size().1, 1))

  backdrop = frame.render_to_texture(
    max(frame.width / 4, 1),
    max(frame.height / 4, 1),
    transparent,
    (edit pass) => forest.draw(edit pass, camera.size, time),
  )

  scene = frame.render_to_texture(frame.width, frame.height, transparent, (edit pass) => {
    pass.camera = camera
    pass.fill(pixel => pixel.sample(backdrop, pixel.uv).rgb())
    twigs.draw(edit pass, world.sheet.drape, lens)
    threads.draw(edit pass, world.sheet, lens)
    dew.draw(edit pass, world.sheet, lens)
    insects.draw(edit pass, world.insects, lens)
    spiders.draw(edit pass, poses, lens)
    portions.draw(edit pass, world, lens)
    if followed is some(id) {
      marks = marks_of(world.colony.spiders[id], world.sheet.web)
      spotlight.draw(edit pass, poses[id], marks, world.sheet, lens)
    }

    if world.tickle is some(tickle) { finger.draw(edit pass, tickle.at, page_pixel, lens) }
  })

  near_glow = blur(edit frame, blur(edit frame, scene, 2, floor: 0.45), 4)
  var far_glow = near_glow
  for shrink in [8, 16, 8] { far_glow = blur(edit frame, far_glow, shrink) }
  frame.render_to_screen(black, (edit pass) => pass.fill(pixel => {
    glow = pixel.sample(near_glow, pixel.uv) * 0.2 + pixel.sample(far_glow, pixel.uv) * 0.3
    develop((pixel.sample(scene, pixel.uv) + glow).rgb())
  }))
}

// A soft copy of a picture, which is `shrink` times smaller than the frame. Light that's dimmer
// than `floor` is left out.
fn blur(edit frame: Frame, picture: Texture, shrink: Size, floor: F32 = 0) -> Texture {
  (width, height) = (max(frame.width / shrink, 1), max(frame.height / shrink, 1))
  texel = vec2(1 / F32(width), 1 / F32(height))
  frame.render_to_texture(width, height, transparent, (edit pass) => pass.fill(pixel => {
    var sum = black
    for k in 0..6 {
      light = pixel.sample(picture, pixel.uv + direction(F32(k) * 1.047 + 0.3) * texel).rgb()
      sum += light * saturate(1 - floor / (light.r + light.g + light.b + 0.0001))
    }

    sum / 6
  }))
}

// Lets very bright light spill into the other channels and fade to white, as it does on film.
fn develop(light: Rgb) -> Rgb {
  spill = (light.r + light.g + light.b).powi(2) * 0.012
  light.map(amount => 1 - exp((amount + spill) * -1.25))
}
