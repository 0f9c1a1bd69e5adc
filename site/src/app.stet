// The page: it passes input to the world, steps it 60 times a second, and draws it on each frame.
import browser
import gpu
import graphics
import shading { Vec2, vec2 }
import ./look/lens
import ./look/scene
import ./world { World, ticks_per_second }

var screen: HTMLCanvasElement? = none
var has_gpu: Bool? = none

// Where the pointer is held down, from (0, 0) to (1, 1) across the window.
var finger: Vec2? = none

fn press(event: PointerEvent) {
  @finger = vec2(F32(event.x / max(event.width, 1.0)), F32(event.y / max(event.height, 1.0)))
}

// A browser may take its GPU away, as after a long sleep, and then have none for a while.
task find_gpu {
  loop {
    @has_gpu = await gpu.start()
    if @has_gpu == true {
      await gpu.lost()
      @has_gpu = none
    }

    await sleep(2s)
  }
}

// The world lives on the CPU, so it only pauses while there's no GPU to draw it.
task play {
  run while @screen is some(canvas)

  var last_frame = await Window.next_frame(), unspent = 0.25
  shape = measure(canvas)
  var world = World(1, (shape.x / shape.y).clamp(0.4, 2.5))
  loop {
    now = await Window.next_frame()
    elapsed = (now - replace(edit last_frame, now)) / 1000.0
    if @has_gpu != true { continue }

    camera = lens.fit(world.sheet.size, measure(canvas))
    match @finger {
      some(at) => world.tickle_at(camera.top_left + at * camera.size)
      none => world.stop_tickling()
    }

    // Ticks are all the same length. A hidden tab gets no frames, so the gap is limited.
    unspent = min(unspent + elapsed * ticks_per_second, 6.25)
    while unspent >= 1.0 {
      world.step()
      unspent -= 1.0
    }

    scene.draw(world, camera, canvas)
  }
}

// Gives the canvas a pixel for each of the screen's, and returns its size.
fn measure(canvas: HTMLCanvasElement) -> Vec2 {
  graphics.resize_to_display(canvas)
  vec2(F32(max(canvas.width, 1)), F32(max(canvas.height, 1)))
}

view Page() {
  <main>
    <canvas
      role="img"
      aria-label="A sheet of spider silk at night"
      on.mount={@screen = element}
      on.pointerdown={press(event)}
      on.pointermove={if @finger is not none { press(event) }}
      on.pointerup={@finger = none}
      on.pointercancel={@finger = none}
    ></canvas>
    if @has_gpu == false { <p>"This page needs WebGPU."</p> }
  </main>
}
