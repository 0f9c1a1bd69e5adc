import shading { vec2 }
import ./geometry { distance_to_line }
import ./hand { Hand }
import ./world { World }

// The page, without the browser. `mouse` is in pixels.
data Desk {
  input: Input,
  world: World,
  hand: Hand = Hand(),
  tool: Tool = :cut,
  window: Vec2 = vec2(640, 400),
  mouse: Vec2 = vec2(0, 0),
}

fn desk_for(take world: World, tool: Tool) -> Desk {
  var input = Input()
  input.show_sheet(world.sheet.size)
  Desk { input, world, tool }
}

fn Desk.event(self) -> PointerEvent {
  (width, height) = (F64(@window.x), F64(@window.y))
  PointerEvent { x: F64(@mouse.x), y: F64(@mouse.y), width, height, id: 1 }
}

fn Desk.point_at(edit self, x: F32, y: F32) {
  @mouse = vec2(x, y)
  @input.move(@event())
}

fn Desk.press(edit self) { @input.press(@event(), @tool) }

fn Desk.lift(edit self) { @input.lift(@event()) }

fn Desk.scroll(edit self, dy: F64) {
  event = PointerEvent { ..@event(), dy }
  @input.move_view(gestures.wheel(event, always_zooms: true), event.width, event.height)
}

fn Desk.key_down(edit self, key: Str) {
  event = KeyEvent { key, target_is_self: true }
  @input.work_ring(event, @tool, @window)
  if gestures.key(event, 1.0, 1.0) is some(motion) { @input.move_view(motion, 1.0, 1.0) }
}

fn Desk.key_up(edit self, key: Str) { @input.lift_key(KeyEvent { key }, @window) }

fn Desk.place_at(self, pixel: Vec2) -> Vec2 {
  seen = @input.camera(@window)
  seen.top_left + pixel / @window * seen.size
}

// Passes the gestures on to the world, and returns them.
fn Desk.catch_up(edit self) -> List<Gesture> {
  made = @input.take_gestures()
  for gesture in made { @hand.make(gesture, edit @world) }
  made
}

// Whether some silk has been cut, and all of it was within a blade's reach of one line.
fn Desk.has_cut_only(edit self, from: Vec2, to: Vec2) -> Bool {
  _ = @catch_up()
  sheet = @world.sheet
  along = List.filled_by(101, k => from.mix(to, F32(k) / 100))
  not sheet.gaps.is_empty() and sheet.gaps.all(gap => {
    strand = sheet.web.strands[gap.strand]
    (start, end) = (sheet.drape.spots[strand.start], sheet.drape.spots[strand.end])
    along.any(at => distance_to_line(at, start, end) < 0.71)
  })
}

test "zooming out with Cut held cuts only along the move that follows" {
  var desk = desk_for(World(2, 1.6), :cut)
  desk.point_at(120, 200)
  for _ in 0..3 { desk.scroll(-500.0) }
  desk.point_at(520, 200)
  desk.press()
  for _ in 0..6 { desk.scroll(500.0) }
  desk.point_at(520, 215)
  desk.lift()
  (from, to) = (desk.place_at(vec2(520, 200)), desk.place_at(vec2(520, 215)))
  expect desk.has_cut_only(from, to) and (to - from).length() < 5
}

test "the arrows and 0 do nothing while Space holds Cut, and pan again afterward" {
  var desk = desk_for(World(2, 1.6), :cut)
  desk.key_down("+")
  seen = desk.input.camera(desk.window)
  for key in [" ", "ArrowRight", "ArrowRight", "0", "s"] {
    desk.key_down(key)
    expect desk.input.camera(desk.window) == seen
  }

  desk.key_up(" ")
  expect desk.has_cut_only(desk.place_at(vec2(320, 200)), desk.place_at(vec2(320, 210)))

  desk.key_down("ArrowRight")
  expect desk.input.camera(desk.window).top_left.x > seen.top_left.x + 5
}
