// The page: it passes input to the world, steps it when a tick is due, and draws it on each frame.
import browser
import gpu
import graphics
import shading { Vec2, vec2 }
import widgets/tooltips
import ./card
import ./colony
import ./controls
import ./grip
import ./hand { Hand }
import ./insect
import ./look/scene
import ./pacer { Pacer }
import ./panel
import ./pose { Pose }
import ./rules/larder
import ./rules/silk
import ./rules/vibration
import ./sheet
import ./spider
import ./tickle
import ./watch
import ./world { World }

// Each rule's claims are on the way in that's listed here, and nothing on the page goes round it.
claim never uses vibration.Vibration.pluck except [tickle.pluck, tickle.brush, insect.Insect.kick]
claim never uses vibration.Vibration.tread except [colony.Colony.step]
claim never uses tickle.pluck except [World.tickle_at, tickle.keep_tickling]
claim never uses tickle.brush except [tickle.keep_tickling]
claim never uses silk.Web.set_whole except [sheet.Sheet.cut, sheet.Sheet.mend]
claim never uses sheet.Sheet.cut except [World.cut, insect.Insect.tear_free]
claim never uses sheet.Sheet.step except [World.step]
claim never uses colony.Colony.step except [World.step]
claim never uses spider.Spider.act except [colony.Colony.move]
claim never uses spider.Spider.take_hold except [grip.Grip.gather]
claim never uses larder.Larder.share except [insect.Insect.be_shared]
claim never uses insect.Insect.be_shared except [insect.Insect.step]

// Only the viewer's hand and the ticks change the world, so watching it can't.
claim never uses World.drop except [Hand.make, World.step, World.mid_hunt]
claim never uses World.cut except [Hand.make]
claim never uses World.tickle_at except [Hand.make]
claim never uses World.stop_tickling except [Hand.make]

var screen: HTMLCanvasElement? = none
var has_gpu: Bool? = none

// A browser may take its GPU away, as after a long sleep, and then have none for a while.
task find_gpu {
  loop {
    @has_gpu = await gpu.start()
    if @has_gpu == true {
      await gpu.lost()
      @has_gpu = none
    }

    await sleep(2s)
  }
}

// The world lives on the CPU, so it only pauses while there's no GPU to draw it.
task play {
  run while @screen is some(canvas)
  restart on controls.web_number

  var last_frame = await Window.next_frame(), pacer = Pacer()
  var world = spin_world(controls.web_number, measure(canvas)), hand = Hand()
  panel.clear()
  card.let_go()
  controls.show_sheet(world.sheet.size)
  loop {
    now = await Window.next_frame()
    elapsed = (now - replace(edit last_frame, now)) / 1000.0
    for gesture in controls.take_gestures() {
      if hand.choice(gesture) is some(at) { choose(at, pacer.poses(world), world) }
      hand.make(gesture, edit world)
    }

    if @has_gpu != true { continue }

    for _ in 0..card.take_steps() + pacer.ticks_due(elapsed, card.pace) {
      pacer.remember(world)
      world.step()
      panel.observe(world)
      card.observe(world)
    }

    if card.pace != :full { panel.catch_up(world) }
    (poses, followed) = (pacer.poses(world), card.watched?.spider)
    controls.glide(followed.map(id => poses[id].at), elapsed)
    scene.draw(world, poses, followed, controls.camera(measure(canvas)), canvas)
  }
}

fn choose(at: Vec2, poses: [Pose], world: World) {
  chosen = watch.spider_near(at, poses) else return
  card.choose(chosen, world)
  controls.start_glide(poses[chosen].at)
}

// The sheet is spun to the shape of the window. Only the first one comes with prey.
fn spin_world(number: Int, window: Vec2) -> World {
  aspect = (window.x / window.y).clamp(0.45, 2.4)
  if number == 1 { World.mid_hunt(number, aspect) } else { World(number, aspect) }
}

// Gives the canvas a pixel for each of the screen's, and returns its size.
fn measure(canvas: HTMLCanvasElement) -> Vec2 {
  graphics.resize_to_display(canvas)
  vec2(F32(max(canvas.width, 1)), F32(max(canvas.height, 1)))
}

view Page() {
  // A tooltip takes Escape as it goes down, so this listens for it to come up.
  <main
    class="dark"
    on.keydown={controls.press_key(event)}
    on.keyup.escape={card.let_go()}
    on.pointermove={controls.check_buttons(event)}
  >
    <canvas
      role="application"
      tabindex="0"
      aria-label="Thousands of spiders on a sheet of silk at night"
      on.mount={@screen = element}
      on.pointerdown={controls.press(event)}
      on.pointermove={controls.move(event)}
      on.pointerup={controls.lift(event)}
      on.pointercancel={controls.cancel(event)}
      on.wheel={controls.turn_wheel(event)}
      on.keydown={controls.work_ring(event)}
      on.keyup={controls.lift_key(event)}
      on.blur={controls.put_ring_away()}
    ></canvas>
    if @has_gpu == false {
      <p class="notice">"This page needs WebGPU."</p>
    } else {
      <panel.Panel/>
      <controls.Toolbar/>
    }
    <tooltips.Tooltips/>
  </main>
}
