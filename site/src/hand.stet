// Turns the viewer's presses and drags into things that happen on the web.
import shading { Vec2 }
import ./world { World }

pub table Tool | label: Str {
  fly          | "Fly"
  moth         | "Moth"
  dragonfly    | "Dragonfly"
  tickle       | "Tickle"
  cut          | "Cut"
  follow       | "Follow"
}

// Places are in the world's centimeters. A `tap` comes just before the `lift` of a press that
// went nowhere, so only then is it known not to be the start of a drag or a pinch.
pub type Gesture = press(Tool, Vec2) | drag(Vec2) | tap(Vec2) | lift

// `held` is the tool that's being pressed to the web, and `at` is where it was last.
pub type Hand { held: Tool? = none, at: Vec2 = Vec2.zero() }

pub fn Hand.new() -> Hand { Hand {} }

// Where a gesture asks for a spider to be followed, if it does.
pub fn Hand.choice(self, gesture: Gesture) -> Vec2? {
  if @held == :follow and gesture is :tap(at) { at } else { none }
}

pub fn Hand.make(edit self, gesture: Gesture, edit world: World) {
  // A press does the work of the tool that it began with, and of no other.
  claim if old @held != :cut { world.sheet.web == old world.sheet.web }
  claim old @held is some(:fly | :moth | :dragonfly) or identical(world.insects, old world.insects)

  // Choosing a spider doesn't disturb it, or anything else.
  claim if gesture is :press(:follow, _)
      or (old @held == :follow and gesture is :drag(_) | :tap(_)) {
    identical(world, old world)
  }

  match gesture {
    :press(tool, at) => {
      (@held, @at) = (tool, at)
      if tool == :tickle { world.tickle_at(at) }
    }
    :drag(at) => {
      if @held == :tickle { world.tickle_at(at) }
      if @held == :cut { world.cut(@at, at) }
      @at = at
    }
    :tap(at) => if @held is some(tool) { tap(tool, at, edit world) }
    :lift => {
      @held = none
      world.stop_tickling()
    }
  }
}

fn tap(tool: Tool, at: Vec2, edit world: World) {
  match tool {
    :fly => world.drop(:fly, at)
    :moth => world.drop(:moth, at)
    :dragonfly => world.drop(:dragonfly, at)
    :tickle | :follow => {}
    :cut => world.cut(at, at)
  }
}
