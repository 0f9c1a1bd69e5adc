import shading { vec2 }
import ./geometry { distance_to_line }
import ./hand { Hand }
import ./world { World }

// The page, without the browser. `mouse` is in pixels.
data Desk {
  input: Input,
  world: World,
  hand: Hand = Hand(),
  tool: Tool = :cut,
  window: Vec2 = vec2(640, 400),
  mouse: Vec2 = vec2(0, 0),
}

fn desk_for(take world: World, tool: Tool) -> Desk {
  var input = Input()
  input.show_sheet(world.sheet.size)
  Desk { input, world, tool }
}

fn Desk.event(self) -> PointerEvent {
  (width, height) = (F64(@window.x), F64(@window.y))
  PointerEvent { x: F64(@mouse.x), y: F64(@mouse.y), width, height, id: 1 }
}

fn Desk.point_at(edit self, x: F32, y: F32) {
  @mouse = vec2(x, y)
  @input.move(@event())
}

fn Desk.press(edit self) { @input.press(@event(), @tool) }

fn Desk.lift(edit self) { @input.lift(@event()) }

fn Desk.scroll(edit self, dy: F64) {
  event = PointerEvent { ..@event(), dy }
  @input.move_view(gestures.wheel(event, always_zooms: true), event.width, event.height)
}

fn Desk.key_down(edit self, key: Str) {
  event = KeyEvent { key, target_is_self: true }
  @input.work_ring(event, @tool, @window)
  if gestures.key(event, 1.0, 1.0) is some(motion) { @input.move_view(motion, 1.0, 1.0) }
}

fn Desk.key_up(edit self, key: Str) { @input.lift_key(KeyEvent { key }, @window) }

fn Desk.place_at(self, pixel: Vec2) -> Vec2 {
  seen = @input.camera(@window)
  seen.top_left + pixel / @window * seen.size
}

// Passes the gestures on to the world, and returns them.
fn Desk.catch_up(edit self) -> List<Gesture> {
  made = @input.take_gestures()
  for gesture in made { @hand.make(gesture, edit @world) }
  made
}

// Whether some silk has been cut, and all of it was within a blade's reach of one line.
fn Desk.has_cut_only(edit self, from: Vec2, to: Vec2) -> Bool {
  _ = @catch_up()
  sheet = @world.sheet
  along = List.filled_by(101, k => from.mix(to, F32(k) / 100))
  not sheet.gaps.is_empty() and sheet.gaps.all(gap => {
    strand = sheet.web.strands[gap.strand]
    (start, end) = (sheet.drape.spots[strand.start], sheet.drape.spots[strand.end])
    along.any(at => distance_to_line(at, start, end) < 0.71)
  })
}

test "zooming out with Cut held cuts only along the move that follows" {
  var desk = desk_for(World(2, 1.6), :cut)
  desk.point_at(120, 200)
  for _ in 0..3 { desk.scroll(-500.0) }
  desk.point_at(520, 200)
  desk.press()
  for _ in 0..6 { desk.scroll(500.0) }
  desk.point_at(520, 215)
  desk.lift()
  (from, to) = (desk.place_at(vec2(520, 200)), desk.place_at(vec2(520, 215)))
  expect desk.has_cut_only(from, to) and (to - from).length() < 5
}

test "the arrows and 0 do nothing while Space holds Cut, and pan again afterward" {
  var desk = desk_for(World(2, 1.6), :cut)
  desk.key_down("+")
  seen = desk.input.camera(desk.window)
  for key in [" ", "ArrowRight", "ArrowRight", "0", "s"] {
    desk.key_down(key)
    expect desk.input.camera(desk.window) == seen
  }

  desk.key_up(" ")
  expect desk.has_cut_only(desk.place_at(vec2(320, 200)), desk.place_at(vec2(320, 210)))

  desk.key_down("ArrowRight")
  expect desk.input.camera(desk.window).top_left.x > seen.top_left.x + 5
}

type Key = plus | minus | zero | left | down | w | d

table Key.text(self) -> Str {
  :plus  => "+"
  :minus => "-"
  :zero  => "0"
  :left  => "ArrowLeft"
  :down  => "ArrowDown"
  :w     => "w"
  :d     => "d"
}

// A pointer that's down can leave the window. A `glide` is one frame of following a spider.
type Act =
  | choose(Tool)
  | point_at(x: i8, y: i8)
  | nudge
  | click
  | space
  | scroll(is_in: Bool)
  | key(Key)
  | follow(x: i8, y: i8)
  | glide(x: i8, y: i8)
  | settle
  | resize(is_wide: Bool)

// A press of Cut or Tickle, which was last at a pixel of a window, and so at a place in the world.
data Touch { at: Vec2, pixel: Vec2, window: Vec2 }

// Someone at the desk, who knows what they're really pressing.
data Viewer {
  desk: Desk,
  is_mouse_down: Bool = false,
  is_space_down: Bool = false,
  stroke: Touch? = none,
}

fn Viewer.act(edit self, act: Act) {
  edit desk = @desk
  match act {
    :choose(tool) => desk.tool = tool
    :point_at(x, y) => desk.point_at(320 + F32(x) * 3, 200 + F32(y) * 2)
    :nudge => desk.point_at(desk.mouse.x + 2, desk.mouse.y)
    :click => {
      if @is_mouse_down { desk.lift() } else { desk.press() }
      @is_mouse_down = not @is_mouse_down
    }
    :space => {
      if @is_space_down { desk.key_up(" ") } else { desk.key_down(" ") }
      @is_space_down = not @is_space_down
    }
    :scroll(is_in) => desk.scroll(if is_in { -500.0 } else { 500.0 })
    :key(key) => desk.key_down(key.text())
    :follow(x, y) => desk.input.start_glide(vec2(F32(x), F32(y)) / 8, desk.window)
    :glide(x, y) =>
      desk.input.glide_after(vec2(F32(x), F32(y)) / 8, vec2(0.7, 0.5), 0.2, desk.window)
    :settle => desk.input.settle(0.05)
    :resize(is_wide) => desk.window = if is_wide { vec2(640, 400) } else { vec2(400, 640) }
  }

  for gesture in @desk.catch_up() { @note(gesture) }
}

fn is_near(one: Vec2, other: Vec2) -> Bool { (one - other).length() < 0.01 }

fn Viewer.note(edit self, gesture: Gesture) {
  pixel = if @is_mouse_down { @desk.mouse } else { @desk.input.ring * @desk.window }
  match gesture {
    :press(tool, at) => {
      expect is_near(at, @desk.place_at(pixel))
      @stroke = if tool is :cut | :tickle {
        Touch { at, pixel, window: @desk.window }
      } else {
        none
      }
    }
    :drag(at) => if @stroke is some(last) {
      // The line that's stroked in the world is the one that was drawn on the screen.
      expect is_near(last.at, @desk.place_at(last.pixel)) and is_near(at, @desk.place_at(pixel))
      @stroke = Touch { at, pixel, window: @desk.window }
    }
    :tap(_) => {}
    :lift => @stroke = none
  }
}

test "whatever moves the view, a pressed tool keeps its silk, and goes only where it's stroked" (
  first: List<Act>,
  then: List<Act>,
) {
  set_time_limit(120s)
  var viewer = Viewer { desk: desk_for(World(1, 1.6, area: 600), :cut) }
  for act in first + [Act.choose(each(:cut, :tickle)), each(Act.click, Act.space)] + then {
    viewer.act(act)
    if viewer.stroke is some(stroke) and stroke.window == viewer.desk.window {
      expect is_near(viewer.desk.place_at(stroke.pixel), stroke.at)
    }
  }
}
